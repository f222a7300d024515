# Notes

## Rules that must always hold
1. I only trip when a rope that I can see is touching my body, and a rope never goes through me.
2. The turners change pace gradually, and only from jumps that I've already made or because they're tired.
3. Every trick takes just the number of ticks that the screen states.
4. My points are banked by a clean exit and by nothing else, and a trip never costs me what's banked.
5. There's never more room near a turner than there is nearer the middle.
6. At the start of every go, every spot has a way in and out. The middle has a way out however tired the turners get.
7. After Ctrl-Z, the ropes don't move again until I press a key to resume.
8. From the start of a go, or from an on-time jump, until I jump early or late, the pace changes only when the turners are too tired to keep it up.
9. A key pressed with its mark on the line never trips me before its move ends, during the count too, unless I replace it with another. Every safe moment has its mark.
10. Nothing that I do in practice changes my bank, my best, which go I'm on, or the energy that the turners bring to the next one.
11. The count after a pause takes no ticks. The ropes, the turners and my points are the same at its end as when I paused, and it adds nothing to a routine's timing.
12. Practice always starts where some key will be safe.

## Other rules
These are the ones that neither SPEC.md nor README.md gives.

### Trips
- A rope trips only where it shares a dot with the body in all three dimensions. In one view alone, it may be passing in front or behind. In each tick the body moves first and then the ropes, both a dot at a time. At a trip they stop at the touch, which is drawn in red.
- A trip on a move's last tick is a trip during that move. The move doesn't score or finish, and its key wasn't safe.
- The colors for the run in and the run out are advice. Any way through that touches no rope counts.

### Keys and points
- Outside the ropes, only side hops and the run in are allowed. Enter means the run out from the moment that the run in begins, and its lane is named for what it would do now.
- Of two kept keys, the later counts. A key is refused if it's too early to be kept, if its move isn't allowed where I'll land or would end past the last spot, or during the run out. A refusal shows a notice until the 46th tick after it, and doesn't cancel a kept key.
- A handspring that fits over just one rope earns its full worth. A side hop is the same trick whichever way it goes, and a trick that scored nothing doesn't break a repeat.
- The lanes show now and the next 47 ticks, supposing that no other key is pressed. Their passes suppose that the pace holds, and never hide a mark. A go that has ended has no marks, and nor has a side hop outside the ropes, which jumps none.

### The turners
- The pace stays between 60 and 110. The turners aim for the average that the last three jumps called for, rounded down.
- An early or late jump calls for the time since the one before, plus a third of its lateness. For a go's first jump, that time is the one between two passes. After an on-time jump, they remember three that each called for the pace that they have just after that pass.
- Each pass while I'm in or running in costs them energy, and more at a fast pace. Waiting outside costs none. With none left, their top pace is 70.

### Verdicts and practice
- A verdict counts from when I pressed the key, even if it was kept, to the nearest tick at which it was safe, had it been my only key since the move before began, or since the go did. A tie counts as early.
- Practice starts with the move that it goes back to under way, and no key kept. A side hop outside the ropes counts as a move, here and for a verdict.

### Pausing
- A terminal smaller than 80 by 24 pauses the game. On a larger one, it's centered and not scaled.
- N does nothing on the pause screen. The key that resumes starts no move, and is never held. Keys that were typed behind a Ctrl-Z, before the shell came back, are dropped.
- A run in that's only kept hasn't begun, so it gets no count. The count takes the place of the line of advice alone, and is just as long in practice. The next tick comes a whole tick after it.
- Whatever pauses the game pauses the count, which then starts again from 3. A held key survives that, and leaving practice drops it. A key with no mark shows no notice during the count.
