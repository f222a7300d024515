import ./helpers { enter_at, is_time_for, perform_in_time }

fn Game.play(edit self, moves: [Move]) { helpers.play_in_time(edit self, moves) }

fn Game.stand(edit self) {
  for _ in 0..60 { @tick() }
}

test "points are banked once, on the last tick of a clean exit" {
  var game = Game.new()
  game.play([:run_in, :hop, :turn])
  while not is_time_for(game.routine, :run_out) { game.tick() }
  game.press(:run_out)
  for _ in 1..Move.run_out.ticks { game.tick() }
  expect game.routine.points() == 40 and game.banked == 0
  game.tick()
  expect game.banked == 40
  game.stand()
  expect game.banked == 40
}

test "a trip loses this go's points and no others, and the third go is the last" {
  var game = Game.new()
  game.play([:run_in, :hop, :turn, :run_out])
  game.next_go()
  game.play([:run_in, :handspring])
  game.stand()
  expect game.routine.outcome is :tripped(_) and game.routine.points() == 160
  expect game.banked == 40 and not game.is_over()
  game.next_go()
  game.play([:run_in, :hop, :hop, :run_out])
  expect game.banked == 55 and game.is_over()
  game.next_go()
  expect game.go == 3 and game.is_over()
}

test "the turners start the next go at the usual pace, with a third of their tiredness" {
  var game = Game.new()
  game.play([:run_in])
  for _ in 0..20 { game.play([:hop]) }
  game.stand()
  expect game.routine.turners.energy == 727
  game.next_go()
  expect game.routine.turners.energy == 909 and game.routine.turners.pace == 80
}

test "a go can't be abandoned for a new one" {
  var game = Game.new()
  game.play([:run_in, :hop])
  game.next_go()
  expect game.go == 1 and game.routine.jumper.is_inside
}

test "after a rest, however tired the turners were, every spot has a way in and out" {
  set_time_limit(120s)
  spot = each(-3..=3)
  for energy in 0..=full_energy by 10 {
    var routine = Routine.new(Turners.new(after_rest(energy)))
    enter_at(edit routine, spot)
    perform_in_time(edit routine, :run_out)
    expect routine.outcome is :clean
  }
}
