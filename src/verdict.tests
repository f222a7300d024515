import ./game { Game }
import ./helpers { judge_slowly, opening, play_until, press_at, worn_out }

// Presses the keys, lets the jumper trip, and returns the verdict.
fn words_after(take game: Game, keys: [(Int, Move)]) -> Text? {
  press_at(edit game, keys)
  play_until(edit game, game.routine.clock + 100)
  expect game.routine.outcome is :tripped(_)
  game.history.verdict.map(verdict => verdict.in_words())
}

test "a run in is judged from the start of the go" {
  expect words_after(Game.new(), [(0, :run_in)]) == "Your run in was 1 tick early."
  expect words_after(Game.new(), [(12, :run_in)]) == "Your run in was 2 ticks late."
}

test "a tie counts as early" {
  expect words_after(Game.new(), [(27, :run_in)]) == "Your run in was 17 ticks late."
  expect words_after(Game.new(), [(28, :run_in)]) == "Your run in was 18 ticks early."
}

test "a kept key is judged from when it was last pressed, whatever it replaced" {
  early = "Your handspring was 11 ticks early."
  expect words_after(opening(), [(72, :handspring)]) == early
  expect words_after(opening(), [(70, each(Move.turn, :handspring)), (72, :handspring)]) == early
}

test "a key that's refused, or kept for the next move, doesn't change the verdict" {
  var game = opening()
  press_at(edit game, [(72, :handspring)])
  game.tick()
  expect game.press(:run_in) fails :already_inside
  expect words_after(game, []) == "Your handspring was 11 ticks early."
  expect words_after(opening(), [(77, :hop), (88, :turn)]) == "Your hop was 2 ticks early."
}

test "a handspring toward the turner can be early or late" {
  expect words_after(opening(), [(83, :hop), (102, :handspring)])
    == "Your handspring was 4 ticks early."
  expect words_after(opening(), [(83, :hop), (108, :handspring)])
    == "Your handspring was 1 tick late."
}

test "standing still after a good hop has no verdict" {
  var game = opening()
  press_at(edit game, [(83, :hop)])
  play_until(edit game, 200)
  expect game.routine.outcome is :tripped(_) and game.routine.clock == 112
  expect game.history.verdict is none
}

test "with worn-out turners, no moment is safe for a handspring toward them" {
  var game = worn_out()
  var tried = 0
  while game.routine.outcome is :playing {
    expect words_after(game, [(game.routine.clock, :handspring)])
      == "No moment was safe for that handspring."
    tried += 1
    game.tick()
  }

  expect tried > 10
}

test "a long wait outside is judged like a short one" {
  start = Game.new().routine
  for pressed_at in [101, 146, 163, 164, 165, 166, 180, 252, 400] {
    expect judge(start, :run_in, pressed_at) == judge_slowly(start, :run_in, pressed_at)
  }

  // That's a year of whole turns, and 12 ticks.
  expect judge(start, :run_in, 45 * 21_024_000 + 12).fault == :late(2)
}

test "whatever trips, the verdict counts to the nearest safe tick since the move before began" (
  side_hops: u8,
  timings: List<(Move, u8)>,
  last: Move,
  delay: u8,
) {
  set_time_limit(120s)
  var game = Game.new(), start = game.routine
  safe_moves = List.filled(side_hops % 4, (Move.hop_left, u8(0))) + [(Move.run_in, side_hops)]
  for (move, timing) in safe_moves + timings.first_items(4) {
    var trial = copy game
    play_until(edit trial, helpers.tick_for(trial.routine, move, late: Int(timing) % 7 - 3))
    trial.press(move) catch _ { continue }
    began = trial.routine
    play_until(edit trial, began.clock + move.ticks - 5)
    if forecast.after_waiting(trial.routine, 5).outcome is not :playing { continue }
    if not forecast.leaves_way_on(began, move) { continue }
    (game, start) = (trial, began)
    if move is not :run_out and timing % 2 == 1 { break }
    play_until(edit game, began.clock + move.ticks)
  }

  pressed_at = game.routine.clock + Int(delay) % 20
  play_until(edit game, pressed_at)
  if game.routine.outcome is not :playing { return }
  game.press(last) catch _ { return }
  play_until(
    edit game,
    max(pressed_at, start.clock + (start.jumper.move?.ticks else 0)) + last.ticks,
  )
  if game.routine.outcome is :tripped(_) {
    expect game.history.verdict == judge_slowly(start, last, pressed_at)
  }
}
