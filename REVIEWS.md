# Reviews

## 2027-01-09, at 97e288c

**No bug found.** There are three things below for the owner to decide.

### What I tried
- The built program on a terminal: a doubled Enter and move keys during the count, Ctrl-Z during it followed by `bg` and `fg`, shrinking to 79 columns and to 1 by 1 and growing again, junk bytes, and no terminal at all. After 30 seconds it had kept time to the tick, even with a key held down.
- About 140,000 random moves, each pressed on a mark. None tripped before it ended.
- About 240,000 marked moves, from every spot and with the turners hurried or slowed, to see whether any key could follow. That found the first item below.
- A way in and out at every spot, for every energy that a rest can leave. There always was one.
- The number of safe ticks at each spot, for hops, turns and the runs in and out, from fresh turners to worn out. It never grew toward a turner.
- Routines of 2,500 and 3,000 moves. The points and the timing screen were right, and the marks took under 5 ms to work out.

### For the owner to decide
1. **A marked move can leave no way on, even in the middle, and practice then can't get past it.** In a new game, press ← at ticks 0 and 15, Enter at 55, Space at 88, 111, 135, 159, 184, 209, 235, 261, 287 and 315, and H at 331, where its mark is on the line. The handspring lands in the middle at tick 371, at a pace of 64, and the orange rope catches me at 372 with 190 points lost. No key at any tick avoids that. R goes back to tick 331 with the handspring already under way, so practice trips at 372 every time, and only N gets me out.

   It happened after just 3 of the random moves, but after about 1 in 150 when I kept hurrying or slowing the turners. It also happens with worn-out turners, and after a turn at an x2 spot at a pace of 102. I never saw it after a key pressed on its dot. NOTES.md says that what follows a safe move doesn't matter, and practice goes back just where it says, so I haven't called it a bug. But is rule 6, that the middle has a way out, meant to cover this? And should R go back further when no key can help?
2. **A pause near the end of a mark leaves one tick to use it.** This is the open question in NOTES.md. Press → at tick 0, Enter at 50 and Space at 83, pause at 110, and resume. All through the count, the hop's mark is on the line and the screen says "Press a key while its mark is on the line." Space 10 ms before the count ends does nothing, and I'm caught standing at tick 112. That's what the ticket asks for, but should that hint show while keys do nothing?
3. **The top row has no room for three scores of six digits.** With 100,080 banked and as much at stake, it reads `at stake 100080  banked 100080  best 10008pace 70`, so the best loses a digit. That took two unbroken routines of 36 minutes each, so I doubt that a player will see it.

## 2027-01-09, at 0f71538

**No bug found.** I looked where the review above didn't: at keys that are off their marks, at how the turners settle, and at odd terminals. There are two more things for the owner to decide.

### What I tried
- About 120,000 mistimed moves that tripped, and 23,000 passes that didn't, at four starting energies. Every rope that was cleared went under the body, and each trick was credited with just the ropes that it cleared.
- The run in at every tick of a turn of the ropes, and the hop, a side hop, the turn and the handspring at each tick around two passes, each followed by R. That found the first item below.
- The room for side hops and handsprings at every spot, over both ropes, at four energies and paces from 60 to 110. With tired turners, a handspring across the middle can have about a tick less leeway than one to or from an x2 spot. That's because it's a little off the middle at both ends, so I don't think that it breaks rule 5.
- Hops that are always early or always late, steady rhythms of 17 to 30 ticks, and 1 to 10 hops off time followed by 30 on time. The pace always settled during those 30, apart from tiring, but see the second item.
- The built program with no color, with other values of TERM, at sizes up to 2000 by 1000, and with a paste, Ctrl-S or a resize in the middle of a routine. Also scrolling and pausing the timing screen, four signals that end it, closing the terminal, and Ctrl-Z doubled or under a wrapper script. Its memory stayed under 4 MB through 80 seconds of waiting and 40 trips.
- A stop from outside, as by `kill -TSTP`, doesn't pause the game, so the ropes turn at once after `fg`. Rule 7 promises that only for Ctrl-Z.

### For the owner to decide
1. **A hop that's much too early gets no verdict, and practice can't get past it.** In a new game, press Enter at tick 5, and Space at any tick from 25 to 30, which is the end of the run in. The hop's marks are for 34 to 43. It jumps no rope and ends at 44, and at 45 the screen says only "The blue rope caught you standing." R goes back to tick 30 with that hop already under way. The lanes are empty, every key at every tick trips at 45, and R never goes back further. Space at 31, a tick less early, gets "Your hop was 3 ticks early." and goes back to the run in.

   The same happens with Space at 52 after a good hop at 38, and practice is stuck after Enter at 41 as the first key of a game. It's the dead end of the first item in the review above, but that one was rare, and this is a beginner's ordinary mistake. It follows the rules in NOTES.md, so I haven't called it a bug. Should a move that jumped no rope get the verdict for the trip that follows it, and should R go back to before it?
2. **Hops on the dot don't hold a pace that I've hurried the turners to.** The help says that a handspring fits best at 90, and README.md says "Jump on time, and they hold their pace." Press Enter at tick 5, and Space at 35, 58 and 80, each 3 ticks early. Then press it on its dot, at 104, 124, 145, 166, 189, 210, 232 and 254. Those eight hops are all on time, and their paces are 89, 86, 83, 81, 84, 82, 82 and 80, with energy to spare.

   That's just what the rule for rhythm in NOTES.md gives, and rule 8 covers only a go that's on time from its start. But a player who hurries the turners for a handspring loses that pace again by playing well. Should an on-time jump hold the pace, or should README.md say that it takes several?
