# Notes

## Open questions
- SPEC.md doesn't say when a game ends. Here it's three goes, each ended by a trip or a clean exit.
- SPEC.md doesn't ask for anything to be saved, so the best score lasts until the program quits.

## Rules that must always hold
1. I only trip when a rope that I can see is touching my body, and a rope never goes through me.
2. The turners change pace gradually, and only from jumps that I've already made or because they're tired.
3. Every trick takes just the number of ticks that the screen states.
4. My points are banked by a clean exit and by nothing else, and a trip never costs me what's banked.
5. There's never more room near a turner than there is nearer the middle.
6. At the start of every go, every spot has a way in and out. The middle has a way out however tired the turners get.
