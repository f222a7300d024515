// What the jumper can do, and how long each move takes.

// Every leap is in the air for this many ticks.
pub const air_ticks = 12

// A move leaves the ground `takeoff` ticks after its key is pressed, and the jumper's lowest point
// rises `height` dots.
pub table Move | title: Str   | ticks: Int | takeoff: Int | height: Int {
  run_in       | "run in"     | 25         | 12           | 10
  run_out      | "run out"    | 25         | 1            | 10
  hop          | "hop"        | 14         | 1            | 11
  hop_left     | "side hop"   | 15         | 2            | 10
  hop_right    | "side hop"   | 15         | 2            | 10
  turn         | "turn"       | 21         | 5            | 10
  handspring   | "handspring" | 40         | 4            | 10
}

// A handspring is two leaps, from feet to hands and from hands to feet, this many ticks apart.
pub const handspring_gap = 20

// The ticks at which the move leaves the ground.
pub fn Move.takeoffs(self) -> List<Int> {
  if self is :handspring { [@takeoff, @takeoff + handspring_gap] } else { [@takeoff] }
}

// How long the jumper has been off the ground, `elapsed` ticks into the move. It's none while
// they're on it.
pub fn Move.time_aloft(self, elapsed: Int) -> Int? {
  takeoff = try @takeoffs().first_where(at => at < elapsed < at + air_ticks)
  elapsed - takeoff
}

test "every move has landed before it ends" {
  move = each(Move.all)
  expect move.takeoffs().all(at => at + air_ticks < move.ticks)
}

expect [4, 5, 15, 16, 25].map(at => Move.handspring.time_aloft(at)) == [none, 1, 11, none, 1]
