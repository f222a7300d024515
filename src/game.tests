import ./helpers {
  enter_at, opening, perform_in_time, play_in_time, play_until, press_at, tick_for,
}

fn Game.stand(edit self) {
  for _ in 0..60 { @tick() }
}

test "points are banked once, on the last tick of a clean exit" {
  var game = Game.new()
  play_in_time(edit game, [:run_in, :hop, :turn])
  play_until(edit game, tick_for(game.routine, :run_out))
  game.press(:run_out)
  for _ in 1..Move.run_out.ticks { game.tick() }
  expect game.routine.points() == 40 and game.banked == 0
  game.tick()
  expect game.banked == 40
  game.stand()
  expect game.banked == 40
}

test "a trip loses this go's points and no others, and the third go is the last" {
  var game = Game.new()
  play_in_time(edit game, [:run_in, :hop, :turn, :run_out])
  game.next_go()
  play_in_time(edit game, [:run_in, :handspring])
  game.stand()
  expect game.routine.outcome is :tripped(_) and game.routine.points() == 160
  expect game.banked == 40 and not game.is_over()
  game.next_go()
  play_in_time(edit game, [:run_in, :hop, :hop, :run_out])
  expect game.banked == 55 and game.is_over()
  game.next_go()
  expect game.go == 3 and game.is_over()
}

test "the turners start the next go at the usual pace, with a third of their tiredness" {
  var game = Game.new()
  play_in_time(edit game, [:run_in])
  for _ in 0..20 { play_in_time(edit game, [:hop]) }
  game.stand()
  expect game.routine.turners.energy == 727
  game.next_go()
  expect game.routine.turners.energy == 909 and game.routine.turners.pace == 80
}

test "a go can't be abandoned for a new one" {
  var game = Game.new()
  play_in_time(edit game, [:run_in, :hop])
  game.next_go()
  expect game.go == 1 and game.routine.jumper.is_inside
}

test "after a rest, however tired the turners were, every spot has a way in and out" {
  set_time_limit(120s)
  spot = each(-3..=3)
  for energy in 0..=full_energy by 10 {
    var routine = Routine.new(Turners.new(after_rest(energy)))
    enter_at(edit routine, spot)
    perform_in_time(edit routine, :run_out)
    expect routine.outcome is :clean
  }
}

// The opening, a hop, and a handspring that trips at tick 134.
fn tripped() -> Game {
  var game = opening()
  press_at(edit game, [(83, :hop), (102, :handspring)])
  game.stand()
  expect game.routine.clock == 134 and game.routine.turners.energy == 961
  game
}

test "practice goes back to where the last finished move began, if it leaves a way on" {
  var game = tripped(), earlier = opening()
  press_at(edit earlier, [(83, :hop)])
  game.practice()
  expect game.is_practice()
    and game.routine == earlier.routine
    and game.forecast == earlier.forecast
  expect game.routine.points() == 0 and game.routine.turners.energy == 987
  expect game.history.verdict is none
}

test "practice goes back to the go's start if no move had finished" {
  var game = Game.new()
  game.press(:run_in)
  game.stand()
  game.practice()
  expect game.is_practice() and game.routine == Game.new().routine
}

test "a side hop outside the ropes is a move to go back to, and the key kept behind it is dropped" {
  var game = Game.new(), earlier = Game.new()
  press_at(edit earlier, [(3, :hop_left)])
  press_at(edit game, [(3, :hop_left), (16, :run_in)])
  game.stand()
  game.practice()
  expect game.is_practice() and game.routine == earlier.routine
}

test "a kept move began as the one before it ended, and one that trips on its last tick is undone" {
  (key, checkpoint) = each(((72, Move.turn), (75, Move.turn)), ((76, Move.hop), (50, Move.run_in)))
  var game = opening()
  press_at(edit game, [key])
  game.stand()
  game.practice()
  expect game.routine.clock == checkpoint.0 and game.routine.jumper.move == checkpoint.1
  expect game.routine.jumper.elapsed == 0
}

test "a trip in practice gets its verdict, and goes back by the same rule" {
  var game = tripped()
  game.practice()
  press_at(edit game, [(108, :handspring)])
  play_until(edit game, 200)
  expect game.history.verdict?.fault == :late(1)
  game.practice()
  expect game.routine.clock == 83
  press_at(edit game, [(106, :handspring)])
  play_until(edit game, 200)
  expect game.routine.outcome is :tripped(_) and game.history.verdict is none
  game.practice()
  expect game.routine.clock == 106 and game.routine.points() == 10
}

test "a key that's kept in practice is judged and undone as it is in a real go" {
  var real = opening(), game = tripped()
  game.practice()
  press_at(edit real, [(83, :hop), (94, :handspring)])
  press_at(edit game, [(94, :handspring)])
  real.stand()
  game.stand()
  expect game.history.verdict?.fault == :early(12) and game.history == real.history
  game.practice()
  expect game.routine.clock == 83 and game.routine.jumper.elapsed == 0
}

test "practice starts only after a trip" {
  var game = if each(false, true) { tripped() } else { opening() }
  game.practice()
  if not game.is_practice() { press_at(edit game, [(83, :hop)]) }
  for keys in [[(106, Move.handspring), (152, Move.hop)], [(175, Move.run_out), (200, Move.hop)]] {
    press_at(edit game, keys)
    before = copy game
    game.practice()
    expect game == before
  }

  expect game.routine.outcome is :clean and game.routine.points() == 370
  expect game.banked == if game.is_practice() { 0 } else { 370 }
}

test "whatever is done in practice, the next go is the one that would have followed the trip" (
  steps: List<(Move, u8)>,
) {
  set_time_limit(120s)
  var game = tripped(), expected = copy game
  expected.next_go()
  game.practice()
  for (move, choice) in steps.first_items(8) {
    while game.routine.outcome is :playing
        and choice % 8 != 7
        and game.forecast.mark(move, 0) is :blank {
      game.tick()
    }

    game.press(move) catch _ {}
    play_until(edit game, game.routine.clock + move.ticks - Int(choice) % 7)
    if choice < 200 { game.practice() }
    expect game.banked == 0 and game.go == 1
  }

  game.next_go()
  expect game == expected and game.routine.turners.energy == 987
}
