import extra/tui
import ./helpers
import ./player { Player }

test "the ropes turn, seen from the side and the end" {
  var player = Player.new()
  before = player.screen()
  expect before.contains("from the side") and before.contains("from the end")
  player.wait(3)
  expect player.screen() != before
}

test "the screen shows the playground as it is after each tick, up to the trip" {
  var player = Player.new()
  player.play([("\r", :run_in)])
  for _ in 0..25 {
    player.wait(1)
    var frame = tui.Frame.new((80, 24))
    scene.draw(edit frame, 1, player.app.game.routine)
    expect player.screen().lines()[1..14] == frame.text().lines()[1..14]
  }

  expect player.app.game.routine.outcome is :tripped(_)
}

test "each key starts its move" {
  (key, move) = each(
    (" ", Move.hop),
    ("\x1b[D", Move.hop_left),
    ("\x1b[C", Move.hop_right),
    ("t", Move.turn),
    ("H", Move.handspring),
    ("\r", Move.run_out),
  )

  var player = Player.new()
  player.play([("\r", :run_in)])
  player.press(key)
  expect player.app.game.routine.jumper.move == move
}

test "the ropes pass 80 times a minute at a pace of 80, however many keys are pressed" {
  keys = each("", "t", "n")
  var player = Player.new()
  expect player.screen().contains("pace 80")
  var passes = 0
  for _ in 0..305 {
    rope = helpers.next_rope(player.app.game.routine)
    player.press(keys)
    player.wait_ms(10)
    if helpers.next_rope(player.app.game.routine) != rope { passes += 1 }
  }

  // That's 3.05 seconds, which is 91 ticks.
  expect passes == 4 and player.app.game.routine.turners.swing().angle == 91 * 80 % 3600
}

test "each move takes the ticks that its lane states, before it starts and while it's under way" {
  (key, label, move) = each(
    ("\r", "Enter", Move.run_in),
    (" ", "Space", Move.hop),
    ("\x1b[D", "←", Move.hop_left),
    ("\x1b[C", "→", Move.hop_right),
    ("t", "T", Move.turn),
    ("h", "H", Move.handspring),
    ("\r", "Enter", Move.run_out),
  )

  var player = Player.new()
  if move is not :run_in { player.play([("\r", :run_in)]) }
  player.wait_for(move)
  stated = player.stated_ticks(label)
  player.press(key)
  for _ in 0..stated {
    expect player.app.game.routine.jumper.move == move and player.stated_ticks(label) == stated
    player.wait(1)
  }

  expect player.app.game.routine.jumper.move is none
  expect player.app.game.routine.outcome is not :tripped(_)
}

test "the timing screen's seconds are those of a clock" {
  var player = Player.new(), ms = 0
  for (key, move) in [
    ("\r", Move.run_in),
    (" ", Move.hop),
    ("t", Move.turn),
    ("\r", Move.run_out),
  ] {
    tick = helpers.tick_for(player.app.game.routine, move)
    while player.app.game.routine.clock < tick {
      player.wait_ms(1)
      if move is not :run_in { ms += 1 }
    }

    player.press(key)
    while player.app.game.routine.jumper.move is not none and ms < 10_000 {
      player.wait_ms(1)
      ms += 1
    }
  }

  expect player.screen().contains("4 ropes jumped in {(F64(ms) / 1000.0).to_fixed(1)}s")
}

test "Enter in the last ticks of the run in starts the run out" {
  var player = Player.new()
  player.wait_for(:run_in, late: 3)
  player.press("\r")
  player.wait(Move.run_in.ticks - 1)
  player.press("\r")
  player.wait(1)
  expect player.app.game.routine.jumper.move == :run_out
}

// Presses `keys` in the last ticks of a side hop to the last spot, and lets the jumper land.
fn land_by_turner(keys: Str) -> Player {
  var player = Player.new()
  player.play([("\x1b[C", :hop_right), ("\x1b[C", :hop_right), ("\r", :run_in)])
  player.wait_for(:hop_right)
  player.press("\x1b[C")
  player.wait(Move.hop_right.ticks - 2)
  player.press(keys)
  player.wait(2)
  player
}

test "a key in a move's last ticks says why it's refused, if there's no room where that lands" {
  var player = land_by_turner(each("h", "\x1b[C"))
  expect player.app.game.routine.jumper.move is none
  expect player.screen().contains("you're too near the turner")
}

test "a key that's refused doesn't cancel one that was kept" {
  player = land_by_turner("th")
  expect player.app.game.routine.jumper.move == :turn
}

test "of two keys that are kept, the later counts" {
  player = land_by_turner("t ")
  expect player.app.game.routine.jumper.move == :hop
}

test "a game goes from a clean exit through two trips to a new game, which keeps the best score" {
  var player = Player.new()
  player.play([("\r", :run_in), (" ", :hop), ("t", :turn)])
  expect player.screen().contains("at stake 40") and player.screen().contains("banked 0")
  player.play([("\r", :run_out)])
  expect player.screen().contains("Clean exit! 40 points banked.")
  for go in 2..=3 {
    player.press("n")
    player.play([("\r", :run_in), (" ", :hop)])
    player.wait(30)
    expect player.screen().contains("go {go}/3") and player.screen().contains("banked 40")
    expect player.screen().contains("The orange rope caught you standing. 10 points lost.")
  }

  expect player.screen().contains("Game over, with 40 points.")
  player.press("n")
  expect ["go 1/3", "banked 0", "best 40"].all(text => player.screen().contains(text))
}

test "N does nothing until a go has ended, even in the last one" {
  var player = Player.new()
  for _ in 0..3 {
    for step in [("\r", Move.run_in), (" ", Move.hop), ("t", Move.turn), ("\r", Move.run_out)] {
      before = player.screen()
      player.press("n")
      expect player.screen() == before
      player.play([step])
    }

    expect player.screen().contains("Clean exit! 40 points banked.")
    player.press("n")
  }

  expect player.app.best == 120
}

test "a clean exit shows the routine's timing, which scrolls if it's long" {
  var player = Player.new()
  player.play([("\r", :run_in), ("t", :turn)])
  for _ in 0..25 { player.play([(" ", :hop)]) }
  player.play([("\r", :run_out)])
  expect player.screen().contains("28 ropes jumped in")
  expect player.screen().contains("turn           21  ·····●·····  on time")
  expect not player.screen().contains("run out")
  player.press("\x1b[F")
  expect player.screen().contains("run out")
}

test "the game opens on the rules, which fit the screen" {
  var player = Player.at(App.new())
  expect player.screen().contains("Enter plays") and not player.screen().contains("…")
  expect player.screen().contains("handspring, two spots forward and usually over two passes")
  expect ["a mark is on the line", "R goes"].all(text => player.screen().contains(text))
  expect player.screen().contains("Q quits. A jumper who pauses is counted back in.")
  player.press("\r")
  expect player.screen().contains("from the side") and player.app.game.routine.jumper.move is none
  expect not player.screen().contains("Ready in")
}

test "a pause or a small terminal stops the ropes until the player carries on" {
  var player = Player.new()
  player.play([("\r", :run_in)])
  before = player.screen()
  size = each((80, 24), (79, 24), (80, 23))
  if size == (80, 24) { player.press("p") } else { player.session.resize(size) }
  player.wait(60)
  expect player.screen().contains("at least 80 by 24") == (size != (80, 24))
  player.session.resize((80, 24))
  player.wait(60)
  player.press("p")
  player.expect_count(before)
}

test "a larger terminal shows the same screen, in its middle" {
  var player = Player.new()
  small = player.screen()
  player.session.resize((100, 30))
  large = player.screen()
  for row, line in small.lines() {
    expect large.lines()[row + 3].trim_end() == "{" ".repeat(10)}{line}".trim_end()
  }
}

test "the top row shows the turners' pace, its trend and their energy, and what's at stake" {
  (late, trend) = each((-3, "↑"), (3, "↓"))
  var player = Player.new()
  player.play([("\r", :run_in)])
  for _ in 0..2 {
    player.wait_for(:hop, late)
    player.press(" ")
    player.wait(Move.hop.ticks)
  }

  expect player.screen().contains("at stake 15 ")
  expect player.screen().contains("pace {player.app.game.routine.turners.pace}{trend}")
  expect player.screen().contains("energy ██████████")
  for _ in 0..16 { player.play([(" ", :hop)]) }
  expect player.screen().contains("energy ████████░░")
  player.wait(40)
  expect player.screen().contains("at stake 0 ")
}

test "a key that's refused says why, for a moment" {
  var player = Player.new()
  player.press("h")
  expect player.screen().contains("Press Enter to run in")
  player.wait(notice_ticks + 1)
  expect not player.screen().contains("Press Enter to run in")
}

test "a new go doesn't open with the reason for a key that was refused in the last one" {
  var player = land_by_turner("")
  player.press("h")
  player.wait(25)
  expect player.screen().contains("rope caught you")
  player.press("n")
  expect player.screen().contains("go 2/3") and not player.screen().contains("too near the turner")
}

test "any keys can be pressed on a screen of any size" (choices: List<u8>, columns: u8, rows: u8) {
  var player = Player.new()
  player.play([("\r", :run_in)])
  for choice in choices.first_items(20) {
    player.press(["\r", " ", "\x1b[C", "\x1b[D", "t", "h", "n", "p", "r"][choice % 9])
    player.wait(Int(choice) / 8)
    expect player.app.best >= player.app.game.banked
  }

  player.session.resize((Int(columns), Int(rows)))
  player.press("q")
  expect player.session.has_quit()
}

const lane_keys: List<Str> = ["\r", " ", "\x1b[D", "\x1b[C", "t", "h"]
const lane_moves: List<Move> = [:run_out, :hop, :hop_left, :hop_right, :turn, :handspring]

test "a key gets its move done even at the last instant that its mark is on the line" {
  lane = each(0..6)
  var player = Player.new()
  player.play([("\r", :run_in)])
  while not player.is_marked(lane) { player.wait(1) }
  while player.app.game.forecast.mark(lane_moves[lane], 1) is not :blank { player.wait(1) }
  expect player.is_marked(lane)
  player.session.advance(tick_time - 1ms)
  player.press(lane_keys[lane])
  player.wait(lane_moves[lane].ticks)
  expect player.app.game.routine.steps.map(step => step.move) == [:run_in, lane_moves[lane]]
}

// The opening, a hop, and a handspring that's too early.
fn after_early_handspring() -> Player {
  var player = Player.new()
  player.press_at([(0, "\x1b[C"), (50, "\r"), (83, " "), (102, "h")])
  player.wait(40)
  player
}

test "a trip during a move shows its verdict, until the next go" {
  var player = after_early_handspring()
  expect player.app.game.routine.clock == 134 and player.screen().contains("10 points lost.")
  expect player.screen().contains("Your handspring was 4 ticks early.")
  player.press("n")
  expect not player.screen().contains("Your handspring")
}

test "a trip on a move's last tick is during it, and one on the next tick is while standing" {
  (tick, how, early) = each((76, "after you landed", 3), (75, "standing", 4))
  var player = Player.new()
  player.press_at([(0, "\x1b[C"), (50, "\r"), (tick, " ")])
  player.wait(20)
  expect player.app.game.routine.clock == 90 and player.screen().contains("caught you {how}.")
  expect player.screen().contains("Your hop was {early} ticks early.")
}

test "R after a trip starts practice, whose first tick is a fifteenth of a second later" {
  var player = after_early_handspring()
  expect player.shows(["Press R to practice, or N for your next go."])
  expect not player.shows(["PRACTICE"])
  player.press(each("r", "R"))
  expect player.shows(["PRACTICE", "half speed", "at stake 0", "go 1/3"])
  expect player.app.game.routine.clock == 83 and not player.shows(["Your handspring"])
  expect player.ticks_in(66) == 0 and player.ticks_in(1) == 1
}

test "a clean exit in practice shows its timing and banks nothing, and N goes on at full speed" {
  var player = after_early_handspring()
  player.press("r")
  player.press_at([(106, "h")])
  expect player.ticks_in(2000) == 30
  player.press_at([(152, " "), (175, "\r")])
  player.wait(25)
  expect player.app.game.routine.clock == 200
  expect player.shows(["PRACTICE", "would have banked 370 points", "banked 0", "best 0"])
  expect player.shows(["6 ropes jumped in 5.0s", "Press N for your next go."])
  before = player.screen()
  player.press("r")
  expect player.screen() == before
  player.press("n")
  expect player.shows(["go 2/3"]) and not player.shows(["PRACTICE"])
  expect player.app.game.routine.turners.energy == 987 and player.ticks_in(1000) == 30
}

test "N at any moment in practice does what it would have done after the trip" {
  var player = after_early_handspring(), expected = copy player.app
  expected.carry_on()
  player.press("r")
  player.wait(each(0, 20, 40))
  player.press("n")
  expect player.app.game == expected.game and player.app.game.go == 2
}

test "a trip in practice shows its verdict, and R goes back again" {
  var player = after_early_handspring()
  player.press("r")
  first = player.screen()
  player.press_at([(108, "h"), (109, "t")])
  player.wait(20)
  expect player.shows(["PRACTICE", "Your handspring was 1 tick late.", "Press R to practice"])

  // The notice for the T that was refused doesn't come back with it.
  player.press("r")
  expect player.screen() == first
}

// Expects the whole count from now, over `stood`, which is the screen from before the pause. `keys`
// are pressed at the first and the last instant of each number, which has `then` after it.
fn Player.expect_numbers(edit self, stood: Str, keys: Str, then: Str) {
  game = copy @app.game
  label = if game.is_practice() { " PRACTICE  " } else { " " }
  for number in [3, 2, 1] {
    var expected = stood.lines().map(line => Text(line))
    expected[14] = "{label}Ready in {number}{then}"
    for time in [499ms, 1ms] {
      @press(keys)
      expect @screen().lines().join("\n") == expected.join("\n") and @app.game == game
      @session.advance(time)
    }
  }
}

// Expects a count that holds no key, and then just the screen from before the pause.
fn Player.expect_count(edit self, stood: Str, keys: Str = "") {
  game = copy @app.game
  @expect_numbers(stood, keys, then: "")
  expect @screen() == stood and @app.game == game
}

// Expects a count that names `move`, and then just the game that its key would have made.
fn Player.expect_held(edit self, stood: Str, move: Move, keys: Str = "") {
  var expected = copy @app.game
  expected.press(move)
  @expect_numbers(stood, keys, then: ", then {move.title}")
  expect not @shows(["Ready in"]) and @app.game == expected
}

// The hop has just started, and ends at tick 97.
fn after_opening() -> Player {
  var player = Player.new()
  player.press_at([(0, "\x1b[C"), (50, "\r"), (83, " ")])
  player
}

test "a jumper who resumes is counted in, and play then goes on from the same tick" {
  var player = after_opening()
  stood = player.pause_at(97)
  expect player.shows(["Ready in 3", "at stake 10 "]) and not player.shows(["Jump every rope"])
  expect player.app.game.routine.clock == 97 and player.app.game.routine.turners.energy == 974
  hop_lane = player.screen().lines()[19].char_list()
  for tick in 97..=120 {
    expect (hop_lane[31 + tick - 97] is '▆' | '●') == (102 <= tick <= 110)
  }

  player.expect_count(stood)
  expect player.shows(["Jump every rope"])
  expect player.ticks_in(499) == 14 and not player.shows(["caught you"])
  expect player.ticks_in(1) == 1 and player.shows(["The orange rope caught you standing."])
}

test "keys with no mark do nothing during the count, which adds nothing to the routine's timing" {
  var player = after_opening(), unpaused = after_opening()
  stood = player.pause_at(97)
  player.expect_count(stood, keys: each("\r h", "\x1b[D\x1b[Ctr"))
  player.wait(1)
  expect player.app.game.routine.jumper.move is none and player.app.notice.is_empty()

  rest: List<(Int, Str)> = [(106, "h"), (152, " "), (175, "\r")]
  player.press_at(rest)
  player.wait(25)
  expect player.app.game.routine.clock == 200 and player.shows(["Clean exit! 370 points banked."])
  unpaused.press_at(rest)
  unpaused.wait(25)
  expect player.screen() == unpaused.screen()
}

test "a doubled Enter doesn't run the jumper out if it has no mark" {
  var player = after_opening()
  player.wait(14)
  stood = player.screen()
  player.press("p\r\r")
  player.expect_count(stood)
}

test "a key that was kept before the pause starts its move after the count" {
  var player = Player.new()
  player.press_at([(0, "\x1b[C"), (50, "\r"), (72, "t")])
  stood = player.pause_at(73)
  player.expect_count(stood, keys: each("", " "))
  player.wait(1)
  expect player.app.game.routine.jumper.move == :run_in
  player.wait(1)
  expect player.app.game.routine.clock == 75 and player.app.game.routine.jumper.move == :turn
  player.wait(20)
  expect player.shows(["at stake 0 "])
  player.wait(1)
  expect player.app.game.routine.clock == 96 and player.shows(["at stake 30 "])
}

test "a mark that's on the line during the count is good for a whole tick after it" {
  var player = after_opening()
  stood = player.pause_at(110)
  player.expect_count(stood)
  expect player.is_marked(1) and player.ticks_in(33) == 0
  player.press(" ")
  player.wait(Move.hop.ticks)
  expect player.app.game.routine.outcome is :playing and player.shows(["at stake 15 "])
}

test "a notice from before the pause stays through the count" {
  var player = after_opening()
  player.press("t")
  stood = player.pause_at(85)
  expect stood.contains("Too soon")
  player.expect_count(stood)
}

test "there's a count from the first moment of the run in to the last of the run out" {
  var player = Player.new()
  for (tick, key) in [(0, "\x1b[C"), (50, "\r"), (83, " "), (106, "h"), (152, " "), (175, "\r")] {
    player.press_at([(tick, key)])
    if tick >= 50 { player.expect_count(player.pause_at(tick)) }
  }

  player.expect_count(player.pause_at(199))
  player.wait(1)
  expect player.shows(["Clean exit! 370 points banked.", "6 ropes jumped in 5.0s"])
}

test "there's no count before the run in has begun, even if its key is kept" {
  (keys, tick) = each(("", 20), ("\r", 12))
  var player = Player.new()
  player.press_at([(0, "\x1b[C"), (12, keys)])
  stood = player.pause_at(tick)
  expect player.screen() == stood and player.ticks_in(33) == 0 and player.ticks_in(1) == 1
}

test "there's no count after a trip or a clean exit" {
  (tick, ending) = each((102, "caught you"), (106, "Clean exit!"))
  var player = after_opening()
  player.press_at([(tick, "h"), (152, " "), (175, "\r")])
  stood = player.pause_at(200)
  expect stood.contains(ending) and player.screen() == stood
  player.press("n")
  expect player.shows(["go 2/3"])
}

test "the count is just as long in practice, which then goes on at half speed" {
  var player = after_early_handspring()
  player.press("r")
  stood = player.pause_at(90)
  expect player.shows(["PRACTICE  Ready in 3"])
  player.expect_count(stood, keys: "r")
  expect player.ticks_in(66) == 0 and player.ticks_in(1) == 1 and player.ticks_in(1000) == 15
}

test "P or a small terminal pauses the count, and resuming starts it again from 3" {
  (ms, number) = each((0, 3), (499, 3), (700, 2), (1200, 1), (1499, 1))
  var player = after_opening()
  stood = player.pause_at(97)
  player.wait_ms(ms)
  expect player.shows(["Ready in {number}"])
  shrinks = each(false, true)
  if shrinks { player.session.resize((79, 24)) } else { player.press("p") }
  player.wait(60)
  player.session.resize((80, 24))
  player.wait(60)
  expect player.shows(["Enter plays"]) and not player.shows(["Ready in"])
  player.press(if shrinks { "\r" } else { "p" })
  expect player.app.game.routine.clock == 97
  player.expect_count(stood)
}

test "the count starts again even if the keys to pause and resume arrive together" {
  var player = after_opening()
  stood = player.pause_at(97)
  player.wait_ms(each(300, 1200))
  player.press(each("pp", "P\r"))
  player.expect_count(stood)
}

test "N does nothing during the count of a real go, and Q quits" {
  var player = after_opening()
  player.expect_count(player.pause_at(97), keys: "n")
  _ = player.pause_at(97)
  player.press("q")
  expect player.session.has_quit()
}

test "N during the count in practice starts the next go at once, at full speed" {
  var player = after_early_handspring()
  player.press("r")
  _ = player.pause_at(90)
  player.wait_ms(each(0, 700, 1499))
  expect player.shows(["PRACTICE  Ready in"])
  player.press("n")
  expect player.shows(["go 2/3", "Choose a spot"]) and not player.shows(["PRACTICE"])
  expect player.app.game.routine.turners.energy == 987
  expect player.ticks_in(33) == 0 and player.ticks_in(1) == 1 and player.ticks_in(1000) == 30
}

test "N does nothing on the pause screen, even in practice" {
  var player = after_early_handspring()
  player.press(each("p", "rp"))
  stood = copy player.app
  player.press("n")
  expect player.app == stood and player.shows(["Enter plays"])
}

test "however a routine is paused and resumed, it ends as it would have with no pause" (
  pauses: List<(u8, u8)>,
) {
  set_time_limit(120s)
  var player = after_opening(), unpaused = Player.at(player.app)
  for (tick, key) in [(106, "h"), (152, " "), (175, "\r"), (200, "")] {
    for (moment, choice) in pauses.first_items(3) {
      // Each pause is broken into by another, somewhere in its count.
      stood = player.pause_at(min(player.app.game.routine.clock + Int(moment) / 8, tick - 1))
      player.wait(Int(choice) / 6)
      player.press("pp")
      lane = choice % 6
      player.expect_count(stood, keys: if player.is_marked(lane) { "" } else { lane_keys[lane] })
    }

    player.press_at([(tick, key)])
    unpaused.press_at([(tick, key)])
  }

  expect player.app == unpaused.app and player.shows(["Clean exit! 370 points banked."])
}

// Presses the keys in a new game, and waits for the trip at `tick`.
fn tripped_at(tick: Int, keys: [(Int, Str)]) -> Player {
  var player = Player.new()
  player.press_at(keys)
  player.wait(tick - 1 - player.app.game.routine.clock)
  expect not player.shows(["caught you"])
  player.wait(1)
  expect player.shows(["caught you"])
  player
}

// Presses R, and expects to be back at `tick`, with `move` just begun.
fn Player.expect_practice(edit self, tick: Int, move: Move?) {
  @press("r")
  routine = @app.game.routine
  expect @shows(["PRACTICE"]) and routine.clock == tick
  expect routine.jumper.move == move and routine.jumper.elapsed == 0
}

test "R goes back to before a hop that was too early to jump a rope" {
  hops: List<(Int, Str)> = each([(30, " ")], [(25, " ")], [(30, " "), (42, " ")])
  var player = tripped_at(45, [(5, "\r")] + hops)
  player.expect_practice(5, :run_in)
  expect player.hop_marks() == List.filled_by(10, at => 34 + at)
}

test "the same early hop in practice goes back to the same place, which has a clean exit" {
  var player = tripped_at(45, [(5, "\r"), (30, " ")])
  player.press("r")
  first = player.screen()
  player.press_at([(30, " "), (45, "")])
  expect player.shows(["PRACTICE  The blue rope caught you standing."])
  player.press("r")
  expect player.screen() == first
  player.press_at([(38, " "), (61, " "), (85, "\r"), (109, "")])
  expect not player.shows(["Clean exit!"])
  player.wait(1)
  expect player.shows(["Clean exit! That would have banked 15 points."])
}

test "R goes back past a second hop or a run in that jumped no rope, but not past a good hop" {
  var player = tripped_at(67, [(5, "\r"), (38, " "), (52, " ")])
  player.expect_practice(38, :hop)
  player = tripped_at(67, [(41, "\r")])
  player.expect_practice(0, none)
  player = tripped_at(112, [(0, "\x1b[C"), (50, "\r"), (83, " ")])
  player.expect_practice(83, :hop)
}

// Late hops slow the turners, and then a marked handspring lands just before a rope.
fn after_dead_end_handspring() -> Player {
  hops = [88, 111, 135, 159, 184, 209, 235, 261, 287, 315].map(tick => (tick, " "))
  var player = Player.new()
  player.press_at([(0, "\x1b[D"), (15, "\x1b[D"), (55, "\r")] + hops + [(331, "")])
  expect player.is_marked(5)
  player.press("h")
  player.wait(41)
  expect player.app.game.routine.clock == 372
  expect player.shows(["The orange rope caught you standing. 190 points lost."])
  player
}

test "R goes back to before a marked handspring that left no way on" {
  var player = after_dead_end_handspring()
  player.expect_practice(315, :hop)
  expect player.shows(["at stake 100 "])
  player.press_at([(338, "\r"), (362, "")])
  expect not player.shows(["Clean exit!"])
  player.wait(1)
  expect player.shows(["Clean exit! That would have banked 110 points."])
}

test "a hop that jumped no rope gets the verdict for the trip after it, in practice too" {
  (tick, early) = each((30, 4), (25, 9))
  var player = tripped_at(45, [(5, "\r"), (tick, " ")])
  words = ["The blue rope caught you standing.", "Your hop was {early} ticks early."]
  expect words.all(text => player.shows([text]))
  player.press("r")
  player.press_at([(tick, " "), (45, "")])
  expect player.shows(["PRACTICE"]) and words.all(text => player.shows([text]))
}

test "the verdict is for the first move after where R goes, even if a later one trips" {
  var player = tripped_at(45, [(5, "\r"), (30, " "), (42, " ")])
  expect player.shows(["caught you before you took off.", "Your hop was 4 ticks early."])
}

test "a second hop or a run in that jumped no rope gets the verdict, and a good hop doesn't" {
  var player = tripped_at(67, [(5, "\r"), (38, " "), (52, " ")])
  expect player.shows(["caught you standing.", "Your hop was 5 ticks early."])
  player = tripped_at(67, [(41, "\r")])
  expect player.shows(["caught you standing.", "Your run in was 5 ticks early."])
  player = tripped_at(112, [(0, "\x1b[C"), (50, "\r"), (83, " ")])
  expect player.shows(["caught you standing."])
  expect player.screen().lines()[15].trim() == "P pause and help  Q quit"
}

test "the verdict says so if a key was safe, but left no way on" {
  var player = after_dead_end_handspring()
  expect player.shows(["Your handspring left no way on."])
}

test "a key on its mark is held through the count, and the later of two counts" {
  (keys, move, ends, points) =
    each((" ", Move.hop, 120, 15), (" \r", Move.hop, 120, 15), (" t", Move.turn, 127, 40))

  var player = after_opening()
  stood = player.pause_at(106)
  player.press(keys)
  expect player.shows(["Ready in 3, then {move.title}"])
  player.expect_held(stood, move)
  expect player.app.game.routine.clock == 106 and player.app.game.routine.jumper.move == move
  expect player.ticks_in(33) == 0 and player.ticks_in(1) == 1
  player.press_at([(ends - 1, "")])
  expect player.shows(["at stake 10 "])
  player.wait(1)
  expect player.shows(["at stake {points} "]) and player.app.game.routine.jumper.move is none
}

test "a key that's pressed at the last instant of the count is held too" {
  var player = after_opening()
  _ = player.pause_at(110)
  player.wait_ms(1499)
  player.press(" ")
  expect player.shows(["Ready in 1, then hop"])
  player.wait_ms(1)
  player.wait(Move.hop.ticks)
  expect player.app.game.routine.outcome is :playing and player.shows(["at stake 15 "])
}

test "a key that arrives together with the end of the count isn't lost" {
  var player = after_opening()
  _ = player.pause_at(110)
  player.wait_ms(1499)
  player.session.advance(each(1ms, 5ms))
  player.press(" ")
  expect player.app.game.routine.clock == 110 and player.app.game.routine.jumper.move == :hop
  expect player.app.held is none
}

test "a held key survives another pause, and N or R in a real go, and acts only once" {
  var player = after_opening()
  stood = player.pause_at(106)
  player.press(" ")
  player.wait_ms(700)
  if each(false, true) { player.session.resize((79, 24)) } else { player.press("p") }
  player.wait(60)
  player.session.resize((80, 24))
  player.press("t\r")
  player.expect_held(stood, :hop, keys: "nr")
  player.expect_count(player.pause_at(128))
}

test "the Enter that resumes is never held, but a second one is" {
  var player = Player.new()
  player.press_at([(5, "\r"), (38, " "), (61, " ")])
  stood = player.pause_at(83)
  expect player.is_marked(0)
  if each(false, true) {
    player.press("\r")
    expect player.shows(["Ready in 3, then run out"])
    player.expect_held(stood, :run_out)
    player.wait(25)
    expect player.app.game.routine.clock == 108 and player.shows(["Clean exit! 15 points banked."])
  } else {
    player.expect_count(stood)
    player.wait(25)
    expect player.app.game.routine.clock == 90 and player.shows(["caught you standing"])
  }
}

test "a held key replaces one that was kept before the pause" {
  var player = Player.new()
  player.press_at([(0, "\x1b[C"), (50, "\r"), (72, " ")])
  player.expect_held(player.pause_at(73), :turn, keys: "t")
  player.wait(23)
  expect player.app.game.routine.clock == 96 and player.shows(["at stake 30 "])
}

test "a key is held in practice too, and leaving practice drops it" {
  var player = after_early_handspring(), expected = copy player.app
  expected.carry_on()
  player.press("r")
  stood = player.pause_at(106)
  player.press("h")
  expect player.shows(["PRACTICE  Ready in 3, then handspring"])
  if each(false, true) {
    player.press("n")
    expect player.app == expected
  } else {
    player.expect_held(stood, :handspring)
  }
}

// A lane's key, or P twice, and how long after the one before it's pressed.
data CountKey { choice: u8, delay: u8 }
type CountKeys = List<CountKey> where it.size <= 5

test "wherever the pause is, the last key on its mark does what it would have with no pause" (
  moment: u8,
  keys: CountKeys,
) {
  set_time_limit(120s)
  var game = helpers.opening()
  tick = 50 + Int(moment) * 7 % 150
  route = [(83, Move.hop), (106, Move.handspring), (152, Move.hop), (175, Move.run_out)]
  helpers.press_at(edit game, route.filter(key => key.0 < tick))
  helpers.play_until(edit game, tick)
  var player = Player.at(App { game, phase: :playing }), unpaused = Player.at(player.app)
  var marked_lane: Int? = none
  _ = player.pause_at(tick)
  for key in keys {
    player.session.advance(1ms * Int(key.delay))
    lane = Int(key.choice) % 7
    if lane < 6 and player.is_marked(lane) { marked_lane = lane }
    player.press(lane_keys.get(lane) else "pp")
  }

  while player.shows(["Ready in"]) { player.session.advance(50ms) }
  if marked_lane is some(lane) { unpaused.press(lane_keys[lane]) }
  expect player.app == unpaused.app

  // Nothing trips the jumper before that key's move ends.
  move = lane_moves[marked_lane else return]
  jumper = game.routine.jumper
  player.wait((jumper.move?.ticks else 0) - jumper.elapsed + move.ticks)
  expect player.app.game.routine.outcome is not :tripped(_)
  expect player.app.game.routine.steps.last()?.move == move
}
