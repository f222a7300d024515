# Between Two Ropes

A game of double Dutch for the terminal. Run into two ropes that turn opposite ways, fit tricks between their passes, and run out again to bank the points. A trip loses what's at stake. A game is three goes.

    stet build
    tmp/main

It needs a terminal of at least 80 by 24, with a font that has braille characters. It reads and writes no files.

The top row has room for three scores of up to seven digits each, with the pace and the energy. Longer ones can push the end of the energy bar off the screen.

## Playing

| Key | Move | Ticks | Points |
|-|-|-:|-:|
| Enter | Run in over the orange rope, or out over the blue one | 25 | |
| Space | Hop | 14 | 10 |
| ← → | Side hop to the next spot, inside the ropes or before you go in | 15 | 20 |
| T | Turn, to face the other way | 21 | 30 |
| H | Handspring, two spots forward and usually over two passes | 40 | 80 |

After a trip, R starts practice. N starts the next go, P pauses and shows the rules, and Q quits. Ctrl-Z pauses too, and gives you your shell until you type `fg`. There are 30 ticks in a second.

If you pause once you've begun to run in, and before the go ends, you're counted back in. The game stands still where it stopped, with "Ready in 3", 2 and 1 for half a second each. If you press a key whose mark is on the line, it's held, as in "Ready in 3, then hop", and acts when the count ends. Of two such keys the later counts, and any other move key does nothing.

Below the two views, each key has a lane. The line is now, and each column to its right is a tick later. The marks slide left, and you press while one is on the line:

    Space hop         14     10   │       ┃          ▆▆▆▆●▆▆▆▆▆ ┃

A block means that the key is safe then: its move will jump a rope, and nothing will trip you before it ends. A dot means that its first leap will be on time too. The lanes look past the move under way, and any key that's waiting for it to end. The thick bars are the ropes' passes.

- Jump early to hurry the turners, or late to slow them. Jump on time, and they hold their pace. Their pace is in passes a minute, and a handspring fits best at 90.
- As they tire, they slow down and the ropes leave less room.
- There's less room near the turners too, so a trick that lands there earns two or four times as much. The same trick twice running earns half.
- A clean exit shows how early or late each leap was. The up and down arrows scroll a long routine.

## After a trip

A mark promises only its own move, which can land where no key will save you. So R goes back to the start of your latest finished move that leaves a way on, meaning that some key will be safe, or else to the start of the go.

The verdict is for the first move that you began after that one, if there was one, even if it finished. You're told how far your key was from the nearest safe moment, as in "Your handspring was 4 ticks early.", or that no moment was safe. If the key was safe, it's "Your handspring left no way on."

After R, you play on at half speed. A trip in practice gets its verdict, and R goes back again. A clean exit shows its timing in full-speed seconds, and what it would have banked. Nothing in practice counts. N leaves it whenever it isn't paused, for your next go, or for a new game after the third.

## What's proved

These hold for every tick and every key of a game, apart from the gaps that are listed after them.

- **Trips.** You trip only at a dot that both a rope and your body fill, in its present pose or on its way there from the last one. After a tick with no trip, no rope is touching you, and your body met none on its way. Pressing a key can't trip you by itself.
- **The turners' pace** changes only at a pass, which is when a rope reaches the bottom. It then moves by 1 to 3 toward the average that your last three jumps called for, rounded down, or toward their top pace if that's lower. The ropes turn by just that pace in each tick, or by less if a trip stops them.
- **What steers and tires them.** A jump counts just when a rope passes during your leap, between the ropes or running in. An early jump never calls for a slower pace, nor a late one for a faster, unless your rhythm does. After one that's on time, which is when the rope passes halfway through your leap, all three that they remember call for the pace that they have just after that pass. They tire only at a pass while you're in or running in.
- **Good timing.** From the start of a go, or from any jump that's on time, until you jump early or late, the pace changes only by falling to the turners' top pace.
- **Ticks.** A move starts only from a key, and ends on exactly its last tick unless a trip stops it. No key cuts it short, and it never ends past the last spot. A key in a move's last 5 ticks is kept if its move can follow, and refused if not. The last key that was kept starts its move on landing, once, and a refused key changes nothing in the go.
- **Scoring.** Points are put at stake only as a move ends, and only if a rope passed during its leap. It earns its worth times the multiplier where it lands, or half of that if it repeats the last trick that scored.
- **Banking.** Outside practice, a run out that ends with no trip banks all of the routine's points, and nothing else adds to the bank. The bank never goes down until a new game, after the third go. The best only ever rises to what's banked.
- **Marks** are never out of date: they come from playing ahead from the go as it is now. A key has a mark just if, played ahead, it isn't refused, nothing trips you, and the last move to finish jumped a rope. A go that has ended has no marks.
- **Practice** starts only after a trip. Nothing that you do in it changes the bank, which go it is, or the energy that the turners bring to the next go.
- **Pausing and the count.** While a go that's under way is paused or being counted in, nothing in it changes unless you leave practice: not the ropes, the turners, the points, its clock, a kept key or the notice. Resuming starts the count from 3 just if you're running in or between the ropes, and the go hasn't ended.
- **A held key.** A move's key is held just if it has a mark, and it has that mark for as long as it waits. It acts only as the count ends, once, and does to the go what it would have done at the pause.
- **A new go** starts with nothing at stake, no notice, no count, no held key, a pace of 80 and no jumps remembered. Within a game, the turners keep a third of their tiredness.
- **Clearance.** The circle that the ropes sweep shrinks all the way from the middle to each turner.

Those proofs rely on these, which are only tested:

- Which dots the ropes and the body fill, in each pose and on the way between two.
- Measuring how early or late a leap was, and your rhythm.
- Which moves are allowed where, and that the game and the marks are given the move for the key that you pressed.
- That the marks play ahead to just the end of the key's own move. So it's tested, and not proved, that a key pressed on its mark never trips you.

## What's only tested

- **That a rope never goes through the body,** which needs the stages of both to be small enough. On every tick of every move, from every spot and at three energies, a rope is put where the skeleton crosses the ropes' circle, and swung past where it rests on it. Each has to trip.
- **That the screen draws those same dots:** all of them from the side, and those level with the jumper from the end. The dots that a rope can touch are compared with those that are drawn, for every pose and stage at one spot. Also that the ropes' dots follow their circle.
- **That the screen's numbers are true.** Each key's move takes the ticks in its lane, 30 ticks take a second however many keys are pressed, and the timing screen's seconds are a clock's. The top row is read back for every mix of scores from one to seven digits.
- **The lanes.** In random goes, every mark and every gap is compared with what happens when the key is pressed. Which marks are dots, and drawing them, are tested too. On the screen, each key works up to the last instant that its mark is on the line.
- **Verdicts,** and which move gets one, against trying the key at every tick, and **where practice goes back to,** against trying every key at every tick after each move. Some key is always found to be safe from there. Also that it runs at 15 ticks a second, even after a pause, and that N leaves it for the go that would have followed the trip.
- **The ways in and out.** Every spot is tried at the start of a go, over the range of energy that a rest can leave. The way out from the middle is tried after a well-timed hop, facing either way, over the whole range of energy and pace. Both ranges are sampled. Other moves aren't covered: at a slow pace, a marked handspring can land in the middle with the next rope too close to jump.
- **That the game comes back from Ctrl-Z paused,** and stays just as it was until Enter or P. That's tried on a fake terminal at random moments, and test/suspend.stet does it in the built program, under a shell.
- **That the count lasts a second and a half,** to the millisecond, changes only the line of advice, and is followed by a whole tick. Also that P, Ctrl-Z and a small terminal pause it, and that N leaves practice during it. A routine that's paused at random moments ends just as it does with no pause.
- **That a held key survives another pause,** that the count names its move, and that the key that resumes is never held. Random keys during the count, at a random tick, leave the game just as the last one with a mark would have with no pause.
- The exact pace that an early or late leap calls for, that the turners settle to within 2 of a steady rhythm, how much a pass tires the turners, and their top pace.
- Where a move lands and which way it then faces, the body's poses, that it's off the ground just during a leap, and that it doesn't shift until a move's first tick.
- The tables of worth and multipliers, the timing screen, which keys pause, and that N does nothing during a real go. test/run.stet plays a go and starts practice in the built program.

That a key doesn't make the ropes stutter was measured by hand. Working out the marks again takes about 14 ms of a tick's 33, and finding whether a finished move leaves a way on takes about 6.

That every dot falls inside its picture is checked at run time, and tested for every move from every spot and for the ropes at every angle. The proofs cover calls that return, and don't rule out a panic.
