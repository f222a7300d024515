// What the screen says after a trip, where R goes back to, and playing on from there.
import ./helpers { opening_keys }
import ./moves { Move }
import ./player { Player, after_early_handspring }

// Presses the keys in a new game, and waits for the trip at `tick`.
fn tripped_at(tick: Int, keys: [(Int, Move)]) -> Player {
  var player = Player.new()
  player.press_at(keys)
  player.wait_until(tick - 1)
  expect not player.shows(["caught you"])
  player.wait(1)
  expect player.shows(["caught you"])
  player
}

// Presses R, and expects to be back at `tick`, with `move` just begun.
fn Player.expect_practice(edit self, tick: Int, move: Move?) {
  @press("r")
  routine = @app.game.routine
  expect @shows(["PRACTICE"]) and routine.clock == tick
  expect routine.jumper.move == move and routine.jumper.elapsed == 0
}

// ---- The verdict, and where R goes back to ----

test "a trip during a move shows its verdict, until the next go" {
  var player = after_early_handspring()
  expect player.app.game.routine.clock == 134 and player.shows(["10 points lost."])
  expect player.shows(["Your handspring was 4 ticks early."])
  player.press("n")
  expect not player.shows(["Your handspring"])
}

test "a hop by the turner is caught on the way up if it's late, and on the way down if it's early" {
  (hop, trip, way, side) = each((86, 89, "up", "late"), (81, 92, "down", "early"))
  keys: List<(Int, Move)> = [(0, :hop_right), (15, :hop_right), (30, :hop_right), (50, :run_in)]
  var player = tripped_at(trip, keys + [(hop, :hop)])
  expect player.shows(["The blue rope caught you on the way {way}.", "Your hop was 1 tick {side}."])
}

test "a jumper can be caught running in, or running out" {
  var player = tripped_at(39, [(35, :run_in)])
  expect player.shows(["The blue rope caught you running in.", "Your run in was 11 ticks early."])
  player = tripped_at(82, [(5, :run_in), (38, :hop), (61, :run_out)])
  expect player.shows(["The blue rope caught you running out. 10 points lost."])
  expect player.shows(["No moment was safe for that run out."])
}

test "a trip on a move's last tick is during it, and one on the next tick is while standing" {
  (tick, how, early) = each((76, "after you landed", 3), (75, "standing", 4))
  var player = Player.new()
  player.press_at(opening_keys + [(tick, :hop)])
  player.wait(20)
  expect player.app.game.routine.clock == 90 and player.shows(["caught you {how}."])
  expect player.shows(["Your hop was {early} ticks early."])
}

test "R goes back to before a hop that was too early to jump a rope" {
  hops: List<(Int, Move)> = each([(30, :hop)], [(25, :hop)], [(30, :hop), (42, :hop)])
  var player = tripped_at(45, [(5, :run_in)] + hops)
  player.expect_practice(5, :run_in)
  expect player.marks(:hop) == List.filled_by(10, at => 34 + at)
}

test "a hop that jumped no rope gets the verdict for the trip after it, in practice too" {
  (tick, early) = each((30, 4), (25, 9))
  var player = tripped_at(45, [(5, :run_in), (tick, :hop)])
  words = ["The blue rope caught you standing.", "Your hop was {early} ticks early."]
  expect player.shows(words)
  player.press("r")
  player.press_at([(tick, :hop)])
  player.wait_until(45)
  expect player.shows(["PRACTICE"]) and player.shows(words)
}

test "the verdict is for the first move after where R goes, even if a later one trips" {
  var player = tripped_at(45, [(5, :run_in), (30, :hop), (42, :hop)])
  expect player.shows(["caught you before you took off.", "Your hop was 4 ticks early."])
}

test "a second hop that jumped no rope gets the verdict, and R goes back past it" {
  var player = tripped_at(67, [(5, :run_in), (38, :hop), (52, :hop)])
  expect player.shows(["caught you standing.", "Your hop was 5 ticks early."])
  player.expect_practice(38, :hop)
}

test "a run in that jumped no rope gets the verdict, and R goes back past it" {
  var player = tripped_at(67, [(41, :run_in)])
  expect player.shows(["caught you standing.", "Your run in was 5 ticks early."])
  player.expect_practice(0, none)
}

test "a good hop gets no verdict, and R doesn't go back past it" {
  var player = tripped_at(112, opening_keys + [(83, :hop)])
  expect player.shows(["caught you standing."])
  expect player.screen().lines()[15].trim() == "P pause and help  Q quit"
  player.expect_practice(83, :hop)
}

test "the verdict says so if a marked handspring left no way on, and R goes back past it" {
  // Late hops slow the turners, and then the handspring lands just before a rope.
  hops = [88, 111, 135, 159, 184, 209, 235, 261, 287, 315].map(tick => (tick, Move.hop))
  var player = Player.new()
  player.press_at([(0, Move.hop_left), (15, :hop_left), (55, :run_in)] + hops)
  player.wait_until(331)
  expect player.is_marked(:handspring)
  player.press("h")
  player.wait(41)
  expect player.app.game.routine.clock == 372
  expect player.shows(["The orange rope caught you standing. 190 points lost."])
  expect player.shows(["Your handspring left no way on."])

  player.expect_practice(315, :hop)
  expect player.shows(["at stake 100 "])
  player.press_at([(338, :run_out)])
  player.wait_until(362)
  expect not player.shows(["Clean exit!"])
  player.wait(1)
  expect player.shows(["Clean exit! That would have banked 110 points."])
}

// ---- Playing in practice ----

test "R after a trip starts practice, whose first tick is a fifteenth of a second later" {
  var player = after_early_handspring()
  expect player.shows(["Press R to practice, or N for your next go."])
  expect not player.shows(["PRACTICE"])
  player.press(each("r", "R"))
  expect player.shows(["PRACTICE", "half speed", "at stake 0", "go 1/3"])
  expect player.app.game.routine.clock == 83 and not player.shows(["Your handspring"])
  expect player.ticks_in(66) == 0 and player.ticks_in(1) == 1
}

test "practice says what to do, and that it banks nothing" {
  var player = Player.new()
  player.press_at([(5, :run_in), (38, :hop)])
  player.wait(30)
  player.press("r")
  expect player.shows([
    "PRACTICE  Jump every rope, and run out over the blue one.",
    "Press a key while its mark is on the line.",
    "This is half speed, and banks nothing. Press N for your next go.",
  ])
}

test "a trip in practice shows its verdict, and R goes back again" {
  var player = after_early_handspring()
  player.press("r")
  first = player.screen()
  player.press_at([(108, :handspring), (109, :turn)])
  player.wait(20)
  expect player.shows(["PRACTICE", "Your handspring was 1 tick late.", "Press R to practice"])

  // The notice for the T that was refused doesn't come back with it.
  player.press("r")
  expect player.screen() == first
}

test "the same early hop in practice goes back to the same place, which has a clean exit" {
  var player = tripped_at(45, [(5, :run_in), (30, :hop)])
  player.press("r")
  first = player.screen()
  player.press_at([(30, :hop)])
  player.wait_until(45)
  expect player.shows(["PRACTICE  The blue rope caught you standing."])
  player.press("r")
  expect player.screen() == first
  player.press_at([(38, :hop), (61, :hop), (85, :run_out)])
  player.wait_until(109)
  expect not player.shows(["Clean exit!"])
  player.wait(1)
  expect player.shows(["Clean exit! That would have banked 15 points."])
}

test "a clean exit in practice shows its timing and banks nothing, and N goes on at full speed" {
  var player = after_early_handspring()
  player.press("r")
  player.press_at([(106, :handspring)])
  expect player.ticks_in(2000) == 30
  player.press_at([(152, :hop), (175, :run_out)])
  player.wait(25)
  expect player.app.game.routine.clock == 200
  expect player.shows(["PRACTICE", "would have banked 370 points", "banked 0", "best 0"])
  expect player.shows(["6 ropes jumped in 5.0s", "Press N for your next go."])
  before = player.screen()
  player.press("r")
  expect player.screen() == before
  player.press("n")
  expect player.shows(["go 2/3"]) and not player.shows(["PRACTICE"])
  expect player.app.game.routine.turners.energy == 987 and player.ticks_in(1000) == 30
}

test "N at any moment in practice does what it would have done after the trip" {
  var player = after_early_handspring(), expected = Player.at(player.app)
  expected.press("n")
  player.press("r")
  player.wait(each(0, 20, 40))
  player.press("n")
  expect player.app.game == expected.app.game and player.app.game.go == 2
}
