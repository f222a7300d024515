// The screen and the keys in ordinary play. count.tests and practice.tests have the rest.
import extra/tui
import ./helpers
import ./player { Player, end_key, enter, inside_moves, key_for, left_arrow, right_arrow }

// ---- The screen ----

test "the game opens on the rules, which fit the screen" {
  var player = Player.at(App.new())
  expect player.shows(["Enter plays"]) and not player.shows(["…"])
  expect player.shows(["handspring, two spots forward and usually over two passes"])
  expect player.shows(["a mark is on the line", "R goes"])
  expect player.shows(["Q quits. A jumper who pauses is counted back in."])
  player.press(enter)
  expect player.shows(["from the side"]) and player.app.game.routine.jumper.move is none
  expect not player.shows(["Ready in"])
}

test "the ropes turn, seen from the side and the end" {
  var player = Player.new()
  expect player.shows(["from the side", "from the end"])
  before = player.screen()
  player.wait(3)
  expect player.screen() != before
}

test "the screen shows the playground as it is after each tick, up to the trip" {
  var player = Player.new()
  player.play([:run_in])
  for _ in 0..25 {
    player.wait(1)
    var frame = tui.Frame.new((80, 24))
    scene.draw(edit frame, 1, player.app.game.routine)
    expect player.screen().lines()[1..14] == frame.text().lines()[1..14]
  }

  expect player.app.game.routine.outcome is :tripped(_)
}

test "the top row shows the turners' pace, its trend and their energy, and what's at stake" {
  (late, trend) = each((-3, "↑"), (3, "↓"))
  var player = Player.new()
  player.play([:run_in])
  for _ in 0..2 {
    player.wait_for(:hop, late)
    player.press(" ")
    player.wait(Move.hop.ticks)
  }

  expect player.shows(["at stake 15 "])
  expect player.shows(["pace {player.app.game.routine.turners.pace}{trend}"])
  expect player.shows(["energy ██████████"])
  for _ in 0..16 { player.play([:hop]) }
  expect player.shows(["energy ████████░░"])
  player.wait(40)
  expect player.shows(["at stake 0 "])
}

test "the energy bar turns to the red of a trip when it's down to three blocks" {
  var player = Player.new()
  player.play([Move.run_in] + List.filled(52, Move.hop))
  expect player.shows(["energy ████░"]) and player.style_of("████", row: 0) == Ink.turner.style()
  player.play([:hop])
  expect player.shows(["energy ███░"]) and player.style_of("███", row: 0) == Ink.contact.style()
  expect player.app.game.routine.steps.map(step => step.lateness) == List.filled(54, [0])
}

// The style of each lane's label, from the top.
fn Player.label_styles(edit self) -> List<tui.Style> {
  inside_moves.map(move => @style_of(key_for(move).label, key_for(move).row))
}

test "a lane's label is bold during its move, plain if its move can start, and otherwise faint" {
  (bold, plain, faint) = (tui.Style { bold: true }, tui.Style {}, Ink.faint.style())
  var player = Player.new()
  expect player.label_styles() == [plain, faint, plain, plain, faint, faint]
  player.press_at([(5, :run_in)])
  player.wait_until(10)
  expect player.label_styles() == [bold, faint, faint, faint, faint, faint]
  player.wait_until(30)
  expect player.label_styles() == List.filled(6, plain)
}

test "a larger terminal shows the same screen, in its middle" {
  var player = Player.new()
  small = player.screen()
  player.session.resize((100, 30))
  large = player.screen()
  for row, line in small.lines() {
    expect large.lines()[row + 3].trim_end() == "{" ".repeat(10)}{line}".trim_end()
  }
}

test "any keys can be pressed on a screen of any size" (choices: List<u8>, columns: u8, rows: u8) {
  var player = Player.new()
  player.play([:run_in])
  for choice in choices.first_items(20) {
    player.press([enter, " ", right_arrow, left_arrow, "t", "h", "n", "p", "r"][choice % 9])
    player.wait(Int(choice) / 8)
    expect player.app.best >= player.app.game.banked
  }

  player.session.resize((Int(columns), Int(rows)))
  player.press("q")
  expect player.session.has_quit()
}

// ---- Time ----

test "the ropes pass 80 times a minute at a pace of 80, however many keys are pressed" {
  keys = each("", "t", "n")
  var player = Player.new()
  expect player.shows(["pace 80"])
  var passes = 0
  for _ in 0..305 {
    rope = helpers.next_rope(player.app.game.routine)
    player.press(keys)
    player.wait_ms(10)
    if helpers.next_rope(player.app.game.routine) != rope { passes += 1 }
  }

  // That's 3.05 seconds, which is 91 ticks.
  expect passes == 4 and player.app.game.routine.turners.swing().angle == 91 * 80 % 3600
}

test "each move takes the ticks that its lane states, before it starts and while it's under way" {
  move = each(Move.all)
  var player = Player.new()
  if move is not :run_in { player.play([:run_in]) }
  player.wait_for(move)
  stated = player.stated_ticks(move)
  player.press_for(move)
  for _ in 0..stated {
    expect player.app.game.routine.jumper.move == move and player.stated_ticks(move) == stated
    player.wait(1)
  }

  expect player.app.game.routine.jumper.move is none
  expect player.app.game.routine.outcome is not :tripped(_)
}

test "the timing screen's seconds are those of a clock" {
  var player = Player.new(), ms = 0
  for move in [Move.run_in, :hop, :turn, :run_out] {
    tick = helpers.tick_for(player.app.game.routine, move)
    while player.app.game.routine.clock < tick {
      player.wait_ms(1)
      if move is not :run_in { ms += 1 }
    }

    player.press_for(move)
    while player.app.game.routine.jumper.move is not none and ms < 10_000 {
      player.wait_ms(1)
      ms += 1
    }
  }

  expect player.shows(["4 ropes jumped in {(F64(ms) / 1000.0).to_fixed(1)}s"])
}

// ---- Keys that start a move, or are kept ----

// Presses `keys` in the last ticks of a side hop to the last spot, and lets the jumper land.
fn land_by_turner(keys: Str) -> Player {
  var player = Player.new()
  player.play([:hop_right, :hop_right, :run_in])
  player.wait_for(:hop_right)
  player.press(right_arrow)
  player.wait(Move.hop_right.ticks - 2)
  player.press(keys)
  player.wait(2)
  player
}

test "each key starts its move, with Caps Lock too" {
  move = each(inside_moves)
  key = key_for(move).typed
  var player = Player.new()
  player.play([:run_in])
  player.press(each(key, key.upper_ascii()))
  expect player.app.game.routine.jumper.move == move
}

test "a key gets its move done even at the last instant that its mark is on the line" {
  move = each(inside_moves)
  var player = Player.new()
  player.play([:run_in])
  while not player.is_marked(move) { player.wait(1) }
  while player.app.game.forecast.mark(move, 1) is not :blank { player.wait(1) }
  expect player.is_marked(move)
  player.session.advance(tick_time - 1ms)
  player.press_for(move)
  player.wait(move.ticks)
  expect player.app.game.routine.steps.map(step => step.move) == [:run_in, move]
}

test "Enter in the last ticks of the run in starts the run out" {
  var player = Player.new()
  player.wait_for(:run_in, late: 3)
  player.press(enter)
  player.wait(Move.run_in.ticks - 1)
  player.press(enter)
  player.wait(1)
  expect player.app.game.routine.jumper.move == :run_out
}

test "of two keys that are kept, the later counts" {
  player = land_by_turner("t ")
  expect player.app.game.routine.jumper.move == :hop
}

// ---- Keys that are refused ----

test "a key that's refused says why, until the 46th tick after it" {
  var player = Player.new()
  player.press(each(" ", "h"))
  notice = "Tricks are for inside the ropes. Press Enter to run in."
  expect player.shows([notice])
  player.wait_until(45)
  expect player.shows([notice])
  player.wait_until(46)
  expect not player.shows(["Press Enter to run in"])
}

test "a side hop past the last spot says that there's no room" {
  var player = Player.new()
  player.press_at([0, 15, 30, 45].map(tick => (tick, Move.hop_right)))
  expect player.shows(["There's no room for that side hop: you're too near the turner."])
}

test "a key in a move's last ticks says why it's refused, if there's no room where that lands" {
  var player = land_by_turner(each("h", right_arrow))
  expect player.app.game.routine.jumper.move is none
  expect player.shows(["you're too near the turner"])
}

test "a key that's refused doesn't cancel one that was kept" {
  player = land_by_turner("th")
  expect player.app.game.routine.jumper.move == :turn
}

test "a new go doesn't open with the reason for a key that was refused in the last one" {
  var player = land_by_turner("")
  player.press("h")
  player.wait(25)
  expect player.shows(["rope caught you"])
  player.press("n")
  expect player.shows(["go 2/3"]) and not player.shows(["too near the turner"])
}

// ---- From one go to the next ----

test "the README's first go works as shown, by watching only the screen" {
  var player = Player.at(App.new())
  player.press(enter)
  player.wait(each(0, 20, 100))
  for (move, at_stake) in [(Move.run_in, 0), (:hop, 10), (:turn, 40), (:run_out, 40)] {
    while not player.is_marked(move) { player.wait(1) }
    player.press_for(move)
    player.wait(move.ticks - 1)
    expect player.shows(["banked 0 "])
    player.wait(1)
    if move is not :run_out { expect player.shows(["at stake {at_stake} "]) }
  }

  expect player.shows(["Clean exit! 40 points banked.", "banked 40 "])
}

test "a clean exit shows the routine's timing, which scrolls if it's long" {
  var player = Player.new()
  player.play([:run_in, :turn])
  for _ in 0..25 { player.play([:hop]) }
  player.play([:run_out])
  expect player.shows(["28 ropes jumped in"])
  expect player.shows(["turn           21  ·····●·····  on time"])
  expect not player.shows(["run out"])
  player.press(end_key)
  expect player.shows(["run out"])
}

test "a row of the timing is green within a tick of on time, and dim if it jumped no rope" {
  var player = Player.new()
  player.press_at([(5, :run_in), (34, :hop), (48, :hop), (62, :hop), (84, :run_out)])
  player.wait_until(108)
  expect not player.shows(["Clean exit!"])
  player.wait_until(109)
  expect player.shows(["Clean exit! 15 points banked."]) and player.app.game.banked == 15

  (green, plain, dim) = (tui.Style { color: :green }, tui.Style {}, tui.Style { dim: true })
  rows = [
    ("on time", green),
    ("4 early", plain),
    ("no rope", dim),
    ("1 late", green),
    ("1 late", green),
  ]
  first_row = 8
  for at, (words, style) in rows { expect player.style_of(words, first_row + at) == style }
}

test "N does nothing until a go has ended, even in the last one" {
  var player = Player.new()
  for _ in 0..3 {
    for move in [Move.run_in, :hop, :turn, :run_out] {
      before = player.screen()
      player.press("n")
      expect player.screen() == before
      player.play([move])
    }

    expect player.shows(["Clean exit! 40 points banked."])
    player.press("n")
  }

  expect player.app.best == 120
}

test "a game goes from a clean exit through two trips to a new game, which keeps the best score" {
  var player = Player.new()
  player.play([:run_in, :hop, :turn])
  expect player.shows(["at stake 40", "banked 0"])
  player.play([:run_out])
  expect player.shows(["Clean exit! 40 points banked."])
  for go in 2..=3 {
    player.press("n")
    player.play([:run_in, :hop])
    player.wait(30)
    expect player.shows(["go {go}/3", "banked 40"])
    expect player.shows(["The orange rope caught you standing. 10 points lost."])
  }

  expect player.shows(["Game over, with 40 points."])
  player.press("n")
  expect player.shows(["go 1/3", "banked 0", "best 40"])
}
