# Notes

## Rules that must always hold
1. I only trip when a rope that I can see is touching my body, and a rope never goes through me.
2. The turners change pace gradually, and only from jumps that I've already made or because they're tired.
3. Every trick takes just the number of ticks that the screen states.
4. My points are banked by a clean exit and by nothing else, and a trip never costs me what's banked.
5. There's never more room near a turner than there is nearer the middle.
6. At the start of every go, every spot has a way in and out. The middle has a way out however tired the turners get.
7. After Ctrl-Z, the ropes don't move again until I press a key to resume.
8. From the start of a go, or from an on-time jump, until I jump early or late, the pace changes only when the turners are too tired to keep it up.
9. A key pressed with its mark on the line never trips me before its move ends, during the count too, unless I replace it with another. Every safe moment has its mark.
10. Nothing that I do in practice changes my bank, my best, which go I'm on, or the energy that the turners bring to the next one.
11. The count after a pause takes no ticks. The ropes, the turners and my points are the same at its end as when I paused, and it adds nothing to a routine's timing.
12. Practice always starts where some key will be safe.

## Other rules
- A rope trips only where it shares a dot with the body in all three dimensions. In one view alone, it may be passing in front or behind. In each tick the body moves first and then the ropes, both a dot at a time. At a trip they stop at the touch, which is drawn in red.
- A trick scores only if a rope passed under it, and only once it has ended. The spot where it lands sets the multiplier.
- A handspring that fits over just one rope, as it can at a slow pace, earns its full worth.
- A side hop counts as the same trick whichever way it goes. A trick that scored nothing doesn't break a repeat.
- A key in the last 5 ticks of a move is kept, and starts its move as that one ends. Of two such keys, the later counts. At the end of the run in, Enter means the run out.
- A key is refused if it's earlier than that, if its move isn't allowed where the jumper will land, or during the run out. A refusal shows a notice, and doesn't cancel a key that was kept.
- Outside the ropes, only side hops and the run in are allowed. A handspring or a side hop that would end past the last spot is refused.
- A key is safe at a tick if, with no other key from now on, pressing it then starts its move or is kept, that move jumps a rope, and nothing trips me before it ends. What follows doesn't matter. A side hop outside the ropes jumps none, so it has no marks.
- The lanes show now and the next 47 ticks, and look past the move under way and any kept key. The Enter lane is named for what Enter would do now. The passes in them suppose that the pace holds, and never hide a mark. A go that has ended has no marks.
- The verdict is for the first move that I began after the point that R goes back to, even if it finished. The move that R has under way doesn't count, and if I began no other, there's no verdict.
- A verdict counts from when I pressed the key, even if it was kept, to the nearest tick at which it was safe, had it been my only key since the move before began, or since the go did. A tie counts as early. If the key was safe, it says "Your handspring left no way on.", naming the move.
- A trip on a move's last tick is a trip during that move. The move doesn't score or finish, and its key wasn't safe.
- A finished move leaves a way on if, from its start, some key is safe at some tick. A mark doesn't promise one, even in the middle.
- Practice goes back to when the latest finished move that leaves a way on began, with that move under way and no key kept, or to the go's start if there's none. A side hop outside the ropes counts as a move, here and for a verdict.
- R works only after a trip, in a real go or in practice. N leaves practice at once, even during the count, and does what it would have done right after the real trip. N does nothing on the pause screen, or while a real go is being played or counted in.
- The colors for the run in and the run out are advice. Any way through that touches no rope counts.
- Every go starts at a pace of 80, and the pace stays between 60 and 110. The turners aim for the average that the last three jumps called for, rounded down. An early or late jump calls for the time since the one before, plus a third of its lateness. For a go's first jump, that time is taken to be the turners' beat, which is the time between two passes at their present pace.
- After any on-time jump, whatever its rhythm, the turners remember three jumps that each called for the pace that they have just after that pass.
- Each pass with the jumper in costs the turners energy, and more at a fast pace. Waiting outside costs none. With none left, their top pace is 70.
- Between goes, the turners get back two thirds of the energy that they're missing.
- Nothing is saved, so the best score lasts until the program quits.
- Enter or P resumes a paused game from the tick where it stopped, and starts no move. Keys that were typed behind a Ctrl-Z, before the shell came back, are dropped.
- Resuming has a count from the start of the run in until a trip or a clean exit, whatever paused the game. A run in that's only kept hasn't started. The count is "Ready in 3", 2 and 1, for half a second each, in practice too, and the next tick comes a whole tick after it.
- During the count, only the line of advice is different, so PRACTICE stays, and so does a notice from before the pause. A key that was kept is still kept. Whatever pauses the game pauses the count, which then starts again from 3.
- During the count, a key whose mark is on the line is held, and the count names its move: "Ready in 3, then hop". When the count ends, it acts as if pressed at the tick where I paused. Of two such keys, the later counts. Any other move key does nothing, and shows no notice. Enter is no exception, but the key that resumes is never held. A held key survives another pause, and leaving practice drops it.
- A terminal smaller than 80 by 24 pauses the game. On a larger one, it's centered and not scaled.
