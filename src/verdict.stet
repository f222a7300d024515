// What went wrong with a move that tripped, or left no way on.
import ./forecast { mark, reach }
import ./moves { Move }
import ./ropes { full_turn }
import ./routine { Routine }

// `late` is how many ticks after the nearest safe moment the key was pressed, if there was one.
// It's negative if the key was early, and 0 if it was safe.
pub data Verdict { move: Move, late: Int? }

// A jumper can wait outside for any time, but the ropes only repeat themselves. This takes whole
// repeats off a long wait, so that judging it takes no longer than a short one.
fn shortened(wait: Int, pace: Int) -> Int {
  repeat = full_turn / full_turn.gcd(pace)
  wait - max(wait - 2 * reach, 0) / repeat * repeat
}

// Judges a key that was pressed at the tick `pressed_at`, as if it were the only one since `start`.
pub fn judge(start: Routine, move: Move, pressed_at: Int) -> Verdict {
  wait = shortened(pressed_at - start.clock, start.turners.pace)
  var moments = List<Routine>(), routine = copy start
  while routine.outcome is :playing and moments.size <= wait + reach {
    moments.push(routine)
    routine.tick()
  }

  for distance in 0..=reach {
    // A tie counts as early.
    for late in [-distance, distance] {
      moment = moments.get(wait - late) else continue
      if mark(moment, move) is not :blank { return Verdict { move, late } }
    }
  }

  Verdict { move, late: none }
}

pub fn Verdict.in_words(self) -> Text {
  late = @late else return "No moment was safe for that {@move.title}."
  if late == 0 { return "Your {@move.title} left no way on." }
  side = if late < 0 { "early" } else { "late" }
  "Your {@move.title} was {late.abs().with_noun("tick", "ticks")} {side}."
}
