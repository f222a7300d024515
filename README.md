# Between Two Ropes

This is a game of double Dutch for the terminal, and it's all about timing. You run into two ropes that turn opposite ways, fit tricks between their passes, and run out again. Each trick puts more points at stake. A clean exit banks them and a trip loses them, so you have to choose when to leave. A game is three goes, and the aim is to bank as much as you can.

    stet build
    tmp/main

It needs a terminal of at least 80 by 24, with a font that has braille characters. It reads and writes no files, so your best score lasts until you quit.

## Your first go

The screen shows the ropes from the side and from the end. Below them, each key has a lane:

    Space hop         14     10   │       ┃          ▆▆▆▆●▆▆▆▆▆ ┃

The thin line is now, and each column to its right is one tick later. There are 30 ticks in a second. The marks slide left, and you press a key while one of its marks is on the line. A block means that the key is safe then: its move will jump a rope, and nothing will trip you before it ends. A dot means that its first leap will be on time too. The thick bars are the passes, when a rope reaches the ground.

1. The game opens on its rules. Press **Enter** to leave them.
2. Watch the Enter lane, and press **Enter** while a mark is on the line. You run in. There's no hurry, since these marks come back every second and a half.
3. Press **Space** as soon as its marks reach the line, about a second later. You hop, and have 10 points at stake.
4. Press **T** as soon as its marks reach the line. You turn, and have 40 at stake.
5. Press **Enter** as soon as its marks reach the line. You run out, and the screen says "Clean exit! 40 points banked."

Any mark will do for each key. If you trip, press R to practice at half speed, or N for your next go.

## Playing

| Key | Move | Ticks | Points |
|-|-|-:|-:|
| Enter | Run in over the orange rope, or out over the blue one | 25 | |
| Space | Hop | 14 | 10 |
| ← → | Side hop to the next spot, inside the ropes or before you go in | 15 | 20 |
| T | Turn, to face the other way | 21 | 30 |
| H | Handspring, two spots forward and usually over two passes | 40 | 80 |

N starts the next go once this one has ended, P pauses and shows the rules, and Q quits.

- A trick scores as it ends, if a rope passed under it. There's less room near the turners, so one that lands there earns two or four times as much. The same trick twice running earns half.
- You can press a key in the last 5 ticks of a move. It's kept, and its own move starts as you land. The lanes look past the move under way and any kept key.
- Jump early to hurry the turners, or late to slow them. Jump on time, so that the rope passes halfway through your leap, and they hold their pace. The pace is in passes a minute. It starts at 80, and a handspring fits best at 90.
- As the turners tire, they slow down and the ropes leave less room. They get back two thirds of their lost energy between goes.
- A clean exit shows how early or late each leap was. The up and down arrows scroll a long routine.

### Pausing

Enter or P resumes the game from the tick where it stopped. Ctrl-Z pauses too, and gives you your shell until you type `fg`.

If you pause once you've begun to run in, and before the go ends, you're counted back in. The game stands still, with "Ready in 3", 2 and 1 for half a second each. If you press a key whose mark is on the line, it's held, as in "Ready in 3, then hop", and acts when the count ends. Of two such keys the later counts, and any other move key does nothing.

### After a trip

A mark promises only its own move, which can land where no key will save you. So R goes back to the start of your latest finished move that leaves a way on, meaning that some key will be safe, or else to the start of the go.

You get a verdict on the first move that you began after that one, if there was one, even if it finished. It says how far your key was from the nearest safe moment, as in "Your handspring was 4 ticks early.", or that no moment was safe. If the key was safe, it's "Your handspring left no way on."

After R, you play on at half speed. A trip in practice gets its verdict, and R goes back again. A clean exit shows its timing in full-speed seconds, and what it would have banked. Nothing in practice counts. N leaves it whenever it isn't paused, for your next go, or for a new game after the third.

[NOTES.md](NOTES.md) has the rules that must always hold, and the finer points.

## What's proved, and what's only tested

A proof covers every tick and every key, and a test covers only the cases that it tries. The proofs are about calls that return, so they don't rule out a crash.

**Trips.** It's proved that you trip only where a rope and your body share a dot, and that a tick with no trip leaves no rope touching you. It's also proved that the ropes' circle shrinks toward each turner. Which dots the ropes and the body fill, and that the screen draws them, are only tested. So is the rule that a rope never slips through you, which is tried on every tick of every move from every spot, at three energies.

**The turners.** It's proved that their pace changes only at a pass, by at most 3, toward what your last three jumps called for or what their energy allows. From the start of a go or an on-time jump until you jump early or late, only tiredness changes it. Measuring your timing, the exact pace that it calls for and how fast they tire are only tested.

**Moves and points.** It's proved that a move starts only from a key, and takes just its ticks unless you trip. Its points follow the rules above, and only a clean exit outside practice banks them. The bank never goes down during a game. What each trick and spot is worth, which key asks for which move, where a move is allowed and where it lands are only tested.

**Marks.** It's proved that the marks are never out of date, and that a key has one just if playing it ahead jumps a rope with no trip. That this looks ahead to just the end of the key's own move is only tested, and so is which marks are dots. So it isn't proved that a key on its mark never trips you, but in random goes every mark and gap is compared with pressing the key.

**Practice.** It's proved that practice starts only after a trip, and can't change the bank, which go it is or the energy for the next one. The verdicts, where R goes back to and that some key is safe from there are only tested, against trying every key at every tick.

**Pausing.** It's proved that a go stands still while it's paused or counted in, unless you leave practice. A held key keeps its mark, and acts once, as the count ends, just as it would have at the pause. Which keys pause, that Ctrl-Z comes back paused, the count's length and that a held key survives another pause are only tested.

**The ways in and out** are only tested, on a sample of energies and paces. Every spot is tried at the start of a go, and the way out from the middle is tried after a well-timed hop. Other moves aren't covered, and a marked handspring can land in the middle with the next rope too close to jump.

**The screen and the clock** are only tested. That includes the first go above, the lanes, the timing screen, and that a second has 30 ticks, or 15 in practice. The top row has room for three scores of seven digits, and longer ones can push the energy bar off the screen. That every dot falls inside its picture is checked as it's drawn.

**Speed** was only measured by hand. Working out the marks after a key takes about 14 ms of a tick's 33, and finding whether a move leaves a way on takes about 6.

To run all the checks, use `stet prove --thorough` and then `stet test --thorough --scripts`.
