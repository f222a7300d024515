// Pausing, the count that follows it, and the key that's held through the count.
import ./helpers { opening_keys }
import ./player {
  Player, after_early_handspring, enter, inside_moves, key_for, left_arrow, right_arrow,
}

// The opening and an on-time hop, which has just started, and ends at tick 97.
fn after_first_hop() -> Player {
  var player = Player.new()
  player.press_at(opening_keys + [(83, :hop)])
  player
}

// These follow the first hop, and bank 370 points at tick 200.
const closing_keys: List<(Int, Move)> = [(106, :handspring), (152, :hop), (175, :run_out)]

// Expects the whole count from now, over `stood`, which is the screen from before the pause. `keys`
// are pressed at the first and the last instant of each number, which has `then` after it.
fn Player.expect_numbers(edit self, stood: Str, keys: Str, then: Str) {
  game = copy @app.game
  label = if game.is_practice() { " PRACTICE  " } else { " " }
  for number in [3, 2, 1] {
    var expected = stood.lines().map(line => Text(line))
    expected[14] = "{label}Ready in {number}{then}"
    for time in [499ms, 1ms] {
      @press(keys)
      expect @screen().lines().join("\n") == expected.join("\n") and @app.game == game
      @session.advance(time)
    }
  }
}

// Expects a count that holds no key, and then just the screen from before the pause.
fn Player.expect_count(edit self, stood: Str, keys: Str = "") {
  game = copy @app.game
  @expect_numbers(stood, keys, then: "")
  expect @screen() == stood and @app.game == game
}

// Expects a count that names `move`, and then just the game that its key would have made.
fn Player.expect_held(edit self, stood: Str, move: Move, keys: Str = "") {
  var expected = copy @app.game
  expected.press(move)
  @expect_numbers(stood, keys, then: ", then {move.title}")
  expect not @shows(["Ready in"]) and @app.game == expected
}

// Pauses at some moment before `tick` for each of `pauses`, and expects a whole count each time.
fn Player.pause_before(edit self, tick: Int, pauses: [(u8, u8)]) {
  for (moment, choice) in pauses.first_items(3) {
    // Each pause is broken into by another, somewhere in its count.
    stood = @pause_at(min(@app.game.routine.clock + Int(moment) / 8, tick - 1))
    @wait(Int(choice) / 6)
    @press("pp")
    move = inside_moves[choice % 6]
    @expect_count(stood, keys: if @is_marked(move) { "" } else { key_for(move).typed })
  }
}

// ---- When there's a count ----

test "a jumper who resumes is counted in, and play then goes on from the same tick" {
  var player = after_first_hop()
  stood = player.pause_at(97)
  expect player.shows(["Ready in 3", "at stake 10 "]) and not player.shows(["Jump every rope"])
  expect player.app.game.routine.clock == 97 and player.app.game.routine.turners.energy == 974
  expect player.marks(:hop).filter(tick => tick <= 120) == List.filled_by(9, at => 102 + at)
  player.expect_count(stood)
  expect player.shows(["Jump every rope"])
  expect player.ticks_in(499) == 14 and not player.shows(["caught you"])
  expect player.ticks_in(1) == 1 and player.shows(["The orange rope caught you standing."])
}

test "a pause or a small terminal stops the ropes until the player carries on" {
  var player = Player.new()
  player.play([:run_in])
  before = player.screen()
  size = each((80, 24), (79, 24), (80, 23))
  if size == (80, 24) { player.press("p") } else { player.session.resize(size) }
  player.wait(60)
  expect player.shows(["at least 80 by 24"]) == (size != (80, 24))
  player.session.resize((80, 24))
  player.wait(60)
  player.press("p")
  player.expect_count(before)
}

test "there's a count from the first moment of the run in to the last of the run out" {
  var player = Player.new()
  for (tick, move) in opening_keys + [(83, :hop)] + closing_keys {
    player.press_at([(tick, move)])
    if tick >= 50 { player.expect_count(player.pause_at(tick)) }
  }

  player.expect_count(player.pause_at(199))
  player.wait(1)
  expect player.shows(["Clean exit! 370 points banked.", "6 ropes jumped in 5.0s"])
}

test "there's no count before the run in has begun, even if its key is kept" {
  is_kept = each(false, true)
  var player = Player.new()
  player.press_at([(0, :hop_right)])
  if is_kept { player.press_at([(12, :run_in)]) }
  stood = player.pause_at(if is_kept { 12 } else { 20 })
  expect player.screen() == stood and player.ticks_in(33) == 0 and player.ticks_in(1) == 1
}

test "there's no count after a trip or a clean exit" {
  (tick, ending) = each((102, "caught you"), (106, "Clean exit!"))
  var player = after_first_hop()
  player.press_at([(tick, :handspring), (152, :hop), (175, :run_out)])
  stood = player.pause_at(200)
  expect stood.contains(ending) and player.screen() == stood
  player.press("n")
  expect player.shows(["go 2/3"])
}

test "the count is just as long in practice, which then goes on at half speed" {
  var player = after_early_handspring()
  player.press("r")
  stood = player.pause_at(90)
  expect player.shows(["PRACTICE  Ready in 3"])
  player.expect_count(stood, keys: "r")
  expect player.ticks_in(66) == 0 and player.ticks_in(1) == 1 and player.ticks_in(1000) == 15
}

test "P or a small terminal pauses the count, and resuming starts it again from 3" {
  (ms, number) = each((0, 3), (499, 3), (700, 2), (1200, 1), (1499, 1))
  var player = after_first_hop()
  stood = player.pause_at(97)
  player.wait_ms(ms)
  expect player.shows(["Ready in {number}"])
  shrinks = each(false, true)
  if shrinks { player.session.resize((79, 24)) } else { player.press("p") }
  player.wait(60)
  player.session.resize((80, 24))
  player.wait(60)
  expect player.shows(["Enter plays"]) and not player.shows(["Ready in"])
  player.press(if shrinks { enter } else { "p" })
  expect player.app.game.routine.clock == 97
  player.expect_count(stood)
}

test "the count starts again even if the keys to pause and resume arrive together" {
  var player = after_first_hop()
  stood = player.pause_at(97)
  player.wait_ms(each(300, 1200))
  player.press(each("pp", "P{enter}"))
  player.expect_count(stood)
}

// ---- What the count leaves alone ----

test "keys with no mark do nothing during the count, which adds nothing to the routine's timing" {
  var player = after_first_hop(), unpaused = after_first_hop()
  stood = player.pause_at(97)
  player.expect_count(stood, keys: each("{enter} h", "{left_arrow}{right_arrow}tr"))
  player.wait(1)
  expect player.app.game.routine.jumper.move is none and player.app.notice is none

  player.press_at(closing_keys)
  player.wait(25)
  expect player.app.game.routine.clock == 200 and player.shows(["Clean exit! 370 points banked."])
  unpaused.press_at(closing_keys)
  unpaused.wait(25)
  expect player.screen() == unpaused.screen()
}

test "a doubled Enter doesn't run the jumper out if it has no mark" {
  var player = after_first_hop()
  player.wait(14)
  stood = player.screen()
  player.press("p{enter}{enter}")
  player.expect_count(stood)
}

test "a key that was kept before the pause starts its move after the count" {
  var player = Player.new()
  player.press_at(opening_keys + [(72, :turn)])
  stood = player.pause_at(73)
  player.expect_count(stood, keys: each("", " "))
  player.wait(1)
  expect player.app.game.routine.jumper.move == :run_in
  player.wait(1)
  expect player.app.game.routine.clock == 75 and player.app.game.routine.jumper.move == :turn
  player.wait(20)
  expect player.shows(["at stake 0 "])
  player.wait(1)
  expect player.app.game.routine.clock == 96 and player.shows(["at stake 30 "])
}

test "a mark that's on the line during the count is good for a whole tick after it" {
  var player = after_first_hop()
  stood = player.pause_at(110)
  player.expect_count(stood)
  expect player.is_marked(:hop) and player.ticks_in(33) == 0
  player.press(" ")
  player.wait(Move.hop.ticks)
  expect player.app.game.routine.outcome is :playing and player.shows(["at stake 15 "])
}

test "a notice from before the pause stays through the count" {
  var player = after_first_hop()
  player.press("t")
  stood = player.pause_at(85)
  expect stood.contains("Too soon")
  player.expect_count(stood)
}

test "however a routine is paused and resumed, it ends as it would have with no pause" (
  pauses: List<(u8, u8)>,
) {
  set_time_limit(120s)
  var player = after_first_hop(), unpaused = Player.at(player.app)
  for (tick, move) in closing_keys {
    player.pause_before(tick, pauses)
    player.press_at([(tick, move)])
  }

  player.pause_before(200, pauses)
  player.wait_until(200)
  unpaused.press_at(closing_keys)
  unpaused.wait_until(200)
  expect player.app == unpaused.app and player.shows(["Clean exit! 370 points banked."])
}

// ---- N and Q ----

test "N does nothing during the count of a real go, and Q quits" {
  var player = after_first_hop()
  player.expect_count(player.pause_at(97), keys: "n")
  _ = player.pause_at(97)
  player.press("q")
  expect player.session.has_quit()
}

test "N during the count in practice starts the next go at once, at full speed" {
  var player = after_early_handspring()
  player.press("r")
  _ = player.pause_at(90)
  player.wait_ms(each(0, 700, 1499))
  expect player.shows(["PRACTICE  Ready in"])
  player.press("n")
  expect player.shows(["go 2/3", "Choose a spot"]) and not player.shows(["PRACTICE"])
  expect player.app.game.routine.turners.energy == 987
  expect player.ticks_in(33) == 0 and player.ticks_in(1) == 1 and player.ticks_in(1000) == 30
}

test "N does nothing on the pause screen, even in practice" {
  var player = after_early_handspring()
  player.press(each("p", "rp"))
  stood = copy player.app
  player.press("n")
  expect player.app == stood and player.shows(["Enter plays"])
}

// ---- A held key ----

test "a key on its mark is held through the count, and the later of two counts" {
  (keys, move, ends, points) =
    each((" ", Move.hop, 120, 15), (" {enter}", Move.hop, 120, 15), (" t", Move.turn, 127, 40))

  var player = after_first_hop()
  stood = player.pause_at(106)
  player.press(keys)
  expect player.shows(["Ready in 3, then {move.title}"])
  player.expect_held(stood, move)
  expect player.app.game.routine.clock == 106 and player.app.game.routine.jumper.move == move
  expect player.ticks_in(33) == 0 and player.ticks_in(1) == 1
  player.wait_until(ends - 1)
  expect player.shows(["at stake 10 "])
  player.wait(1)
  expect player.shows(["at stake {points} "]) and player.app.game.routine.jumper.move is none
}

test "a key that's pressed at the last instant of the count is held too" {
  var player = after_first_hop()
  _ = player.pause_at(110)
  player.wait_ms(1499)
  player.press(" ")
  expect player.shows(["Ready in 1, then hop"])
  player.wait_ms(1)
  player.wait(Move.hop.ticks)
  expect player.app.game.routine.outcome is :playing and player.shows(["at stake 15 "])
}

test "a key that arrives together with the end of the count isn't lost" {
  var player = after_first_hop()
  _ = player.pause_at(110)
  player.wait_ms(1499)
  player.session.advance(each(1ms, 5ms))
  player.press(" ")
  expect player.app.game.routine.clock == 110 and player.app.game.routine.jumper.move == :hop
  expect player.app.held is none
}

test "a held key survives another pause, and N or R in a real go, and acts only once" {
  var player = after_first_hop()
  stood = player.pause_at(106)
  player.press(" ")
  player.wait_ms(700)
  if each(false, true) { player.session.resize((79, 24)) } else { player.press("p") }
  player.wait(60)
  player.session.resize((80, 24))
  player.press("t{enter}")
  player.expect_held(stood, :hop, keys: "nr")
  player.expect_count(player.pause_at(128))
}

test "the Enter that resumes is never held, but a second one is" {
  var player = Player.new()
  player.press_at([(5, :run_in), (38, :hop), (61, :hop)])
  stood = player.pause_at(83)
  expect player.is_marked(:run_out)
  if each(false, true) {
    player.press(enter)
    expect player.shows(["Ready in 3, then run out"])
    player.expect_held(stood, :run_out)
    player.wait(25)
    expect player.app.game.routine.clock == 108 and player.shows(["Clean exit! 15 points banked."])
  } else {
    player.expect_count(stood)
    player.wait(25)
    expect player.app.game.routine.clock == 90 and player.shows(["caught you standing"])
  }
}

test "a held key replaces one that was kept before the pause" {
  var player = Player.new()
  player.press_at(opening_keys + [(72, :hop)])
  player.expect_held(player.pause_at(73), :turn, keys: "t")
  player.wait(23)
  expect player.app.game.routine.clock == 96 and player.shows(["at stake 30 "])
}

test "a key is held in practice too, and leaving practice drops it" {
  var player = after_early_handspring(), expected = Player.at(player.app)
  expected.press("n")
  player.press("r")
  stood = player.pause_at(106)
  player.press("h")
  expect player.shows(["PRACTICE  Ready in 3, then handspring"])
  if each(false, true) {
    player.press("n")
    expect player.app == expected.app and player.app.game.go == 2
  } else {
    player.expect_held(stood, :handspring)
  }
}

// A lane's key, or P twice, and how long after the one before it's pressed.
data CountKey { choice: u8, delay: u8 }
type CountKeys = List<CountKey> where it.size <= 5

test "wherever the pause is, the last key on its mark does what it would have with no pause" (
  moment: u8,
  keys: CountKeys,
) {
  set_time_limit(120s)
  var game = Game.new()
  tick = 50 + Int(moment) * 7 % 150
  route = [(83, Move.hop)] + closing_keys
  helpers.press_at(edit game, opening_keys + route.filter(key => key.0 < tick))
  helpers.play_until(edit game, tick)
  var player = Player.at(App { game, phase: :playing }), unpaused = Player.at(player.app)
  var last_marked: Move? = none
  _ = player.pause_at(tick)
  for key in keys {
    player.session.advance(1ms * Int(key.delay))
    if inside_moves.get(Int(key.choice) % 7) is some(move) {
      if player.is_marked(move) { last_marked = move }
      player.press_for(move)
    } else {
      player.press("pp")
    }
  }

  while player.shows(["Ready in"]) { player.session.advance(50ms) }
  if last_marked is some(move) { unpaused.press_for(move) }
  expect player.app == unpaused.app

  // Nothing trips the jumper before that key's move ends.
  move = last_marked else return
  jumper = game.routine.jumper
  player.wait((jumper.move?.ticks else 0) - jumper.elapsed + move.ticks)
  expect player.app.game.routine.outcome is not :tripped(_)
  expect player.app.game.routine.steps.last()?.move == move
}
