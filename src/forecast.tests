import ./game { Game }
import ./helpers { opening, play_until, press_at, worn_out }

// The ticks of the go for which `move` has a mark, and those of them that are on time.
fn marked(game: Game, move: Move) -> (List<Int>, List<Int>) {
  var safe = List<Int>(), on_time = List<Int>()
  for ahead in 0..=ticks_ahead {
    found = game.forecast.mark(move, ahead)
    if found is not :blank { safe.push(game.routine.clock + ahead) }
    if found is :on_time { on_time.push(game.routine.clock + ahead) }
  }

  (safe, on_time)
}

fn ticks(first: Int, last: Int) -> List<Int> { List.filled_by(last - first + 1, at => first + at) }

fn marked_moves(game: Game) -> List<Move> {
  Move.all.filter(move => not marked(game, move).0.is_empty())
}

test "at the start of a game, only the run in has marks" {
  game = Game.new()
  expect marked(game, :run_in) == (ticks(1, 10) + [46, 47], [5])
  expect marked_moves(game) == [:run_in]
}

test "the marks look past the run in, and include keys that would be kept" {
  var game = opening()
  play_until(edit game, 60)
  expect marked(game, :run_out) == (ticks(78, 88), [83])
  expect marked(game, :hop) == (ticks(79, 88), [83])
  expect marked(game, :hop_left) == (ticks(78, 87), [82])
  expect marked(game, :hop_right) == (ticks(78, 87), [82])
  expect marked(game, :turn) == (ticks(70, 84), [79])
  expect marked(game, :handspring) == (ticks(83, 85), [])
  expect marked(game, :run_in) == ([], [])
}

test "after a hop, a handspring toward the turner has two marks, and the run out has none" {
  var game = opening()
  press_at(edit game, [(83, :hop)])
  expect marked(game, :handspring).0 == [106, 107]
  expect marked(game, :run_out).0.is_empty() and marked(game, :run_in).0.is_empty()
}

test "the marks look past a kept key, and still show when it can be replaced" {
  var game = opening()
  press_at(edit game, [(72, :turn)])

  // The kept turn takes from tick 75 to 96, so the marks that were in between have gone.
  expect marked(game, :turn).0.first_items(4) == [72, 73, 74, 98]
  expect marked(game, :hop).0.first() is some(tick) and tick > 96
  expect_true_marks(game)
}

test "worn-out turners leave room for a hop, and none for a handspring toward them" {
  game = worn_out()
  expect game.routine.turners.pace == 70 and game.routine.turners.energy == 0
  expect marked_moves(game).has(:hop) and not marked_moves(game).has(:handspring)
}

test "a go that has ended has no marks" {
  var game = opening()
  if each(false, true) { press_at(edit game, [(83, :run_out)]) }
  play_until(edit game, 200)
  expect game.routine.outcome is not :playing and marked_moves(game).is_empty()
}

// What a player would find by pressing the key, and watching the jumper and the ropes.
fn mark_by_watching(take routine: Routine, move: Move) -> Mark {
  if routine.outcome is not :playing { return :blank }
  routine.press(move) catch _ { return :blank }
  while routine.outcome is :playing and routine.jumper.elapsed > 0 { routine.tick() }

  // These are the move's own ticks in which a rope passed under the jumper.
  var jumped = List<Int>()
  for elapsed in 1..=move.ticks {
    rope = helpers.next_rope(routine)
    routine.tick()
    if routine.outcome is :tripped(_) { return :blank }
    is_under = routine.is_jumping() and move.time_aloft(elapsed) is not none
    if is_under and helpers.next_rope(routine) != rope { jumped.push(elapsed) }
  }

  if jumped.is_empty() { :blank } else if jumped.has(move.takeoff + 6) { :on_time } else { :safe }
}

fn expect_true_marks(game: Game) {
  var later = copy game.routine
  for ahead in 0..=ticks_ahead {
    for move in Move.all {
      expect game.forecast.mark(move, ahead) == mark_by_watching(later, move)
    }

    later.tick()
  }
}

test "whatever is pressed, the marks are just the safe moments" (spot: u8, keys: List<(Move, u8)>) {
  set_time_limit(120s)
  var game = Game.new()
  for _ in 0..spot % 4 { helpers.play_in_time(edit game, [:hop_right]) }
  for (move, choice) in [(Move.run_in, spot / 4)] + keys.first_items(8) {
    // Most keys are pressed on one of their marks, so that the go gets somewhere.
    (safe, _) = marked(game, move)
    anywhere = game.routine.clock + Int(choice) / 8
    play_until(
      edit game,
      if safe.is_empty() or choice % 8 == 7 { anywhere } else { safe[choice % safe.size] },
    )
    game.press(move) catch _ {}
    game.tick()
    expect_true_marks(game)
    game.next_go()
  }
}

// Presses the first move's key on each of its next run of marks, and goes on from each in the same
// way. Returns the points of every go that this leads to.
fn points_on_marks(take routine: Routine, moves: [Move]) -> List<Int> {
  move = moves.first() else {
    ended = after_waiting(routine, 2 * Move.run_out.ticks)
    expect ended.outcome is :clean
    return [ended.points()]
  }

  // The move before has to begin, or this key would replace it.
  while routine.jumper.elapsed > 0 and routine.outcome is :playing { routine.tick() }
  while routine.outcome is :playing and mark(routine, move) is :blank { routine.tick() }
  expect routine.outcome is :playing

  var points = List<Int>()
  while mark(routine, move) is not :blank {
    points.append(points_on_marks(routine.after_press(move), moves[1..]))
    routine.tick()
  }

  points
}

test "the README's first go banks 40 points, whichever of its marks each key is pressed on" {
  set_time_limit(120s)
  points = points_on_marks(Game.new().routine, [:run_in, :hop, :turn, :run_out])
  expect points.size > 1000 and points.all(banked => banked == 40)
}
