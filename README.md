# Between Two Ropes

A game of double Dutch for the terminal. Run into two ropes that turn opposite ways, fit tricks between their passes, and run out again to bank the points. A trip loses what's at stake. A game is three goes.

    stet build
    tmp/main

It needs a terminal of at least 80 by 24, with a font that has braille characters. It reads and writes no files.

## Playing

| Key | Move | Ticks | Points |
|-|-|-:|-:|
| Enter | Run in over the orange rope, or out over the blue one | 25 | |
| Space | Hop | 14 | 10 |
| ← → | Side hop to the next spot, inside the ropes or before you go in | 15 | 20 |
| T | Turn, to face the other way | 21 | 30 |
| H | Handspring, two spots forward and over two passes | 40 | 80 |

N starts the next go, P pauses and shows the rules, and Q quits. There are 30 ticks in a second.

Below the two views, each move has a lane with a column for each tick. The raised part is when you'd be in the air, and the ropes' passes slide toward you. Press the key when a pass is in the middle of the raised part:

    Space hop         14     10   │▁▆▆▆▆▆┃▆▆▆▆▆▁▁

- Jump early to hurry the turners, or late to slow them. Their pace is in passes a minute, and a handspring fits best at 90.
- As they tire, they slow down and the ropes leave less room.
- There's less room near the turners too, so a trick that lands there earns two or four times as much. The same trick twice running earns half.
- A clean exit shows how early or late each leap was. The up and down arrows scroll a long routine.

## What's proved

- **Trips.** A trip is always at a dot that both a rope and the body fill. After a tick with no trip, no rope is touching the body. A key press can't cause a trip by itself.
- **The turners.** Their pace changes only at a pass, and by at most 3. They aim faster only if a jump that they remember called for it, and slower only if one called for that or they're too tired.
- **Ticks.** A move goes on one tick at a time, and ends on exactly its stated last tick unless a trip stops it. No key cuts it short, and it never ends past the last spot.
- **Banking.** The tick that finishes a run out without a trip banks all of the routine's points, and nothing else changes the bank. It never goes down during a game, and the next go starts with nothing at stake.
- **Clearance.** The circle that the ropes sweep shrinks all the way from the middle to each turner.

## What's only tested

- That the screen draws those same dots in both views, and that a rope can't slip past the feet between one tick and the next.
- Which jumps the turners remember, the pace that each one calls for, and how they tire.
- That every spot has a way in and out at the start of a go, and the middle has a way out however tired the turners are.
- The body's poses, what each trick is worth, the lanes, the timing screen and the keys. test/run.stet plays a go in the built program.

That every dot falls inside its picture is checked at run time, and tested for every move from every spot.
