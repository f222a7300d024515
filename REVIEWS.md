# Reviews

## 2027-01-09, at 97e288c

**No bug found.** There are three things below for the owner to decide.

### What I tried
- The built program on a terminal: a doubled Enter and move keys during the count, Ctrl-Z during it followed by `bg` and `fg`, shrinking to 79 columns and to 1 by 1 and growing again, junk bytes, and no terminal at all. After 30 seconds it had kept time to the tick, even with a key held down.
- About 140,000 random moves, each pressed on a mark. None tripped before it ended.
- About 240,000 marked moves, from every spot and with the turners hurried or slowed, to see whether any key could follow. That found the first item below.
- A way in and out at every spot, for every energy that a rest can leave. There always was one.
- The number of safe ticks at each spot, for hops, turns and the runs in and out, from fresh turners to worn out. It never grew toward a turner.
- Routines of 2,500 and 3,000 moves. The points and the timing screen were right, and the marks took under 5 ms to work out.

### For the owner to decide
1. **A marked move can leave no way on, even in the middle, and practice then can't get past it.** In a new game, press ← at ticks 0 and 15, Enter at 55, Space at 88, 111, 135, 159, 184, 209, 235, 261, 287 and 315, and H at 331, where its mark is on the line. The handspring lands in the middle at tick 371, at a pace of 64, and the orange rope catches me at 372 with 190 points lost. No key at any tick avoids that. R goes back to tick 331 with the handspring already under way, so practice trips at 372 every time, and only N gets me out.

   It happened after just 3 of the random moves, but after about 1 in 150 when I kept hurrying or slowing the turners. It also happens with worn-out turners, and after a turn at an x2 spot at a pace of 102. I never saw it after a key pressed on its dot. NOTES.md says that what follows a safe move doesn't matter, and practice goes back just where it says, so I haven't called it a bug. But is rule 6, that the middle has a way out, meant to cover this? And should R go back further when no key can help?
2. **A pause near the end of a mark leaves one tick to use it.** This is the open question in NOTES.md. Press → at tick 0, Enter at 50 and Space at 83, pause at 110, and resume. All through the count, the hop's mark is on the line and the screen says "Press a key while its mark is on the line." Space 10 ms before the count ends does nothing, and I'm caught standing at tick 112. That's what the ticket asks for, but should that hint show while keys do nothing?
3. **The top row has no room for three scores of six digits.** With 100,080 banked and as much at stake, it reads `at stake 100080  banked 100080  best 10008pace 70`, so the best loses a digit. That took two unbroken routines of 36 minutes each, so I doubt that a player will see it.
