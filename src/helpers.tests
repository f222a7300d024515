// A player with good timing, and jumpers and turners in any state, for the tests.
import ./forecast { mark }
import ./game { Game }
import ./jumper { Jumper }
import ./moves { Move, air_ticks }
import ./ropes { Rope, half_turn }
import ./routine { Routine }
import ./turners { Energy, Turners }
import ./verdict { Verdict }

pub fn wait(edit routine: Routine, ticks: Int) {
  for _ in 0..ticks { routine.tick() }
}

// Starts a move now, and waits until it ends or trips.
pub fn perform(edit routine: Routine, move: Move) {
  routine.press(move)
  wait(edit routine, move.ticks)
}

// Whether starting `move` now would put its first leap `late` ticks after a pass, or later. The
// way in is over the orange rope, and the way out over the blue one.
fn is_time_for(routine: Routine, move: Move, late: Int = 0) -> Bool {
  pace = routine.turners.pace
  angle = routine.turners.swing().angle
  lead = (move.takeoff + air_ticks / 2 - late) * pace
  if move is :run_in {
    return (angle + lead + half_turn).floor_mod(2 * half_turn) < pace
  }

  if move is :run_out { return (angle + lead).floor_mod(2 * half_turn) < pace }
  routine.turners.angle_to_pass() <= lead
}

// The next tick at which it's time for `move`, or the one at which the go ends before that.
pub fn tick_for(take routine: Routine, move: Move, late: Int = 0) -> Int {
  while routine.outcome is :playing and not is_time_for(routine, move, late) { routine.tick() }
  routine.clock
}

// Waits for the moment for a move, which has to come before the go ends.
pub fn wait_for(edit routine: Routine, move: Move, late: Int = 0) {
  wait(edit routine, tick_for(routine, move, late) - routine.clock)
  expect routine.outcome is :playing
}

// Waits for the moment for a move, and does it, unless a trip comes first.
pub fn perform_in_time(edit routine: Routine, move: Move, late: Int = 0) {
  wait(edit routine, tick_for(routine, move, late) - routine.clock)
  perform(edit routine, move)
}

// The side hops that lead from the middle to `spot`.
pub fn side_hops_to(spot: Int) -> List<Move> {
  List.filled(spot.abs(), if spot < 0 { Move.hop_left } else { Move.hop_right })
}

// Side hops to `spot` and runs in there.
pub fn enter_at(edit routine: Routine, spot: Int) {
  for move in side_hops_to(spot) { perform(edit routine, move) }
  perform_in_time(edit routine, :run_in)
}

pub fn next_rope(routine: Routine) -> Rope {
  if routine.turners.swing().angle < half_turn { :orange } else { :blue }
}

// Runs out over the next blue rope.
pub fn leave(edit routine: Routine) {
  if next_rope(routine) is :orange { perform_in_time(edit routine, :hop) }
  perform_in_time(edit routine, :run_out)
}

// Lets the move under way end, with no ropes to trip on. Returns how many ticks that took.
pub fn finish_move(edit jumper: Jumper) -> Int {
  var ticks = 1
  while jumper.tick() is none { ticks += 1 }
  ticks
}

// The jumper after each of `moves` in turn, with no ropes to trip on.
pub fn after_moves(take jumper: Jumper, moves: [Move]) -> Jumper {
  for move in moves {
    jumper.start(move)
    _ = finish_move(edit jumper)
  }

  jumper
}

// Every way to stand at `spot`, which is outside the ropes or inside them, facing either way.
pub fn stances_at(spot: Int) -> List<Jumper> {
  outside = after_moves(Jumper.new(), side_hops_to(spot))
  inside = after_moves(outside, [:run_in])
  [outside, inside, after_moves(inside, [:turn])]
}

// Turners who have settled at `pace`, or as near to it as their energy allows.
pub fn settled_turners(energy: Energy, pace: Int) -> Turners {
  var turners = Turners.new(energy)

  // Passes are 30 ticks apart at the slowest pace, and a little over 16 at the fastest.
  (longest_beat, shortest_beat) = (30, 16)

  // Their last three jumps are made quicker, a third of a tick of one jump at a time, until they
  // call for it. Each is early, since one that's on time would call for no change. `total` is the
  // beats that all three call for, in thirds of a tick.
  for total in reverse 3 * 3 * shortest_beat..=3 * 3 * longest_beat {
    for jump in 0..3 {
      thirds = (total + jump) / 3
      turners.watch_jump(gap: thirds / 3 + 1, late: thirds % 3 - 3)
    }

    if turners.target_pace() >= pace { break }
  }

  while turners.pace != turners.target_pace() { _ = turners.turn(half_turn / 2, has_jumper: false) }
  turners
}

// The same turners, once they've turned the ropes on to `angle` with nobody in them.
pub fn turned_to(take turners: Turners, angle: Int) -> Turners {
  loop {
    left = (angle - turners.swing().angle).floor_mod(2 * half_turn)
    if left == 0 { return turners }
    _ = turners.turn(min(left, half_turn - 1), has_jumper: false)
  }
}

// Lets the go run on to `tick`, or until it ends.
pub fn play_until(edit game: Game, tick: Int) {
  while game.routine.outcome is :playing and game.routine.clock < tick { game.tick() }
}

// Presses each move's key at its tick, and stops at the last.
pub fn press_at(edit game: Game, keys: [(Int, Move)]) {
  for (tick, move) in keys {
    play_until(edit game, tick)
    game.press(move)
  }
}

// The opening is a side hop to spot 1 and an on-time run in, which ends at tick 75.
pub const opening_keys: List<(Int, Move)> = [(0, :hop_right), (50, :run_in)]

// A new game in which the jumper has just started the opening's run in.
pub fn opening() -> Game {
  var game = Game.new()
  press_at(edit game, opening_keys)
  game
}

// Waits for the moment for each move, and does it.
pub fn play_in_time(edit game: Game, moves: [Move]) {
  for move in moves {
    play_until(edit game, tick_for(game.routine, move))
    game.press(move)
    for _ in 0..move.ticks { game.tick() }
  }
}

// The opening, and then 90 hops that are all on time.
pub fn worn_out() -> Game {
  var game = opening()
  play_until(edit game, 75)
  play_in_time(edit game, List.filled(90, Move.hop))
  game
}

// Tries the key at every tick from `start` to well after it was pressed.
pub fn judge_slowly(take start: Routine, move: Move, pressed_at: Int) -> Verdict {
  var lates = List<Int>()
  while start.outcome is :playing and start.clock < pressed_at + 150 {
    if mark(start, move) is not :blank { lates.push(pressed_at - start.clock) }
    start.tick()
  }

  nearest = lates.min_by(late => (late.abs(), late))
    else return Verdict { move, fault: :no_safe_moment }

  if nearest == 0 { return Verdict { move, fault: :no_way_on } }
  Verdict { move, fault: if nearest < 0 { :early(-nearest) } else { :late(nearest) } }
}
