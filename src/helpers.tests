// A player with good timing, for the tests.
import ./moves { Move, air_ticks }
import ./ropes { Rope, half_turn }
import ./routine { Routine }

pub fn wait(edit routine: Routine, ticks: Int) {
  for _ in 0..ticks { routine.tick() }
}

// Starts a move now, and waits until it ends or trips.
pub fn perform(edit routine: Routine, move: Move) {
  routine.press(move)
  wait(edit routine, move.ticks)
}

// Whether starting `move` now would put its first leap `late` ticks after a pass, or later. The
// way in is over the orange rope, and the way out over the blue one.
pub fn is_time_for(routine: Routine, move: Move, late: Int = 0) -> Bool {
  pace = routine.turners.pace
  angle = routine.turners.swing().angle
  lead = (move.takeoff + air_ticks / 2 - late) * pace
  if move is :run_in {
    return (angle + lead + half_turn).floor_mod(2 * half_turn) < pace
  }

  if move is :run_out { return (angle + lead).floor_mod(2 * half_turn) < pace }
  routine.turners.angle_to_pass() <= lead
}

// Waits for the moment for a move, and does it.
pub fn perform_in_time(edit routine: Routine, move: Move, late: Int = 0) {
  while routine.outcome is :playing and not is_time_for(routine, move, late) { routine.tick() }
  perform(edit routine, move)
}

// Side hops to `spot` and runs in there.
pub fn enter_at(edit routine: Routine, spot: Int) {
  for _ in 0..spot.abs() {
    perform(edit routine, if spot < 0 { :hop_left } else { :hop_right })
  }

  perform_in_time(edit routine, :run_in)
}

pub fn next_rope(routine: Routine) -> Rope {
  if routine.turners.swing().angle < half_turn { :orange } else { :blue }
}

// Runs out over the next blue rope.
pub fn leave(edit routine: Routine) {
  if next_rope(routine) is :orange { perform_in_time(edit routine, :hop) }
  perform_in_time(edit routine, :run_out)
}
