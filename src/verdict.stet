// What went wrong with a move that tripped, or left no way on.
import ./forecast { mark, search_ticks }
import ./moves { Move }
import ./ropes { full_turn }
import ./routine { Routine }

pub type Fault =
  | early(Int)      // the key was this many ticks before the nearest safe moment
  | late(Int)       // or this many after it
  | no_safe_moment  // it had no mark at any tick
  | no_way_on       // it was safe, but no key could follow it

pub data Verdict { move: Move, fault: Fault }

// A jumper can wait outside for any time, but the ropes only repeat themselves. This takes whole
// repeats off a long wait, so that judging it takes no longer than a short one.
fn shortened(wait: Int, pace: Int) -> Int {
  repeat = full_turn / full_turn.gcd(pace)
  wait - max(wait - 2 * search_ticks, 0) / repeat * repeat
}

// No key is safe before the first of `moments`, or after the last.
fn is_safe_at(moments: [Routine], at: Int, move: Move) -> Bool {
  moments.get(at) is some(moment) and mark(moment, move) is not :blank
}

// Judges a key that was pressed at the tick `pressed_at`, as if it were the only one since `start`.
pub fn judge(start: Routine, move: Move, pressed_at: Int) -> Verdict {
  wait = shortened(pressed_at - start.clock, start.turners.pace)
  var moments = List<Routine>(), routine = copy start
  while routine.outcome is :playing and moments.size <= wait + search_ticks {
    moments.push(routine)
    routine.tick()
  }

  if is_safe_at(moments, wait, move) { return Verdict { move, fault: :no_way_on } }
  for distance in 1..=search_ticks {
    // A tie counts as early.
    if is_safe_at(moments, wait + distance, move) {
      return Verdict { move, fault: :early(distance) }
    }

    if is_safe_at(moments, wait - distance, move) {
      return Verdict { move, fault: :late(distance) }
    }
  }

  Verdict { move, fault: :no_safe_moment }
}

pub fn Verdict.in_words(self) -> Text {
  title = @move.title
  match @fault {
    :early(ticks) => "Your {title} was {ticks.with_noun("tick", "ticks")} early."
    :late(ticks) => "Your {title} was {ticks.with_noun("tick", "ticks")} late."
    :no_safe_moment => "No moment was safe for that {title}."
    :no_way_on => "Your {title} left no way on."
  }
}
