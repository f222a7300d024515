# Notes

## Open questions
- Should the turners still settle on a rhythm that's steady but isn't their own? Less than a tick off their beat, only lateness steers them, so they overshoot. A hop every 22 ticks, which is a pace of 82, has them swing between 78 and 86 about every 17 passes, and its leaps between 3 early and 2 late.

## Rules that must always hold
1. I only trip when a rope that I can see is touching my body, and a rope never goes through me.
2. The turners change pace gradually, and only from jumps that I've already made or because they're tired.
3. Every trick takes just the number of ticks that the screen states.
4. My points are banked by a clean exit and by nothing else, and a trip never costs me what's banked.
5. There's never more room near a turner than there is nearer the middle.
6. At the start of every go, every spot has a way in and out. The middle has a way out however tired the turners get.
7. After Ctrl-Z, the ropes don't move again until I press a key to resume.
8. While every leap of a go is on time and I jump every rope, the pace changes only when the turners are too tired to keep it up.

## Other rules
- A rope trips only where it shares a dot with the body in all three dimensions. In one view alone, it may be passing in front or behind. In each tick the body moves first and then the ropes, both a dot at a time. At a trip they stop at the touch, which is drawn in red.
- A trick scores only if a rope passed under it, and only once it has ended. The spot where it lands sets the multiplier.
- A handspring that fits over just one rope, as it can at a slow pace, earns its full worth.
- A side hop counts as the same trick whichever way it goes. A trick that scored nothing doesn't break a repeat.
- A key in the last 5 ticks of a move is kept, and starts its move as that one ends. Of two such keys, the later counts. At the end of the run in, Enter means the run out.
- A key is refused if it's earlier than that, if its move isn't allowed where the jumper will land, or during the run out. A refusal shows a notice, and doesn't cancel a key that was kept.
- Outside the ropes, only side hops and the run in are allowed. A handspring or a side hop that would end past the last spot is refused.
- The colors for the run in and the run out are advice. Any way through that touches no rope counts.
- Every go starts at a pace of 80, and the pace stays between 60 and 110. The turners aim for the average that the last three jumps called for, rounded down. A jump calls for the time since the one before, plus a third of its lateness. If that time is less than one tick off the turners' beat, which is the time between two passes at their present pace, it's taken to be just their beat. So is that of a go's first jump.
- Each pass with the jumper in costs the turners energy, and more at a fast pace. Waiting outside costs none. With none left, their top pace is 70.
- Between goes, the turners get back two thirds of the energy that they're missing.
- Nothing is saved, so the best score lasts until the program quits.
- Enter or P resumes a paused game from the tick where it stopped, and starts no move. Keys that were typed behind a Ctrl-Z, before the shell came back, are dropped.
- A terminal smaller than 80 by 24 pauses the game. On a larger one, it's centered and not scaled.
