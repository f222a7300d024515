// Somebody at the keyboard, for the tests of the view. A Session runs it with no terminal.
import extra/term_ui as ui
import extra/tui
import ./game { Game }
import ./helpers
import ./moves { Move }
import ./view { App }

pub const tick_time = 1s / 30

// What a terminal sends for the keys that have no letter.
pub const enter = "\r"
pub const left_arrow = "\x1b[D"
pub const right_arrow = "\x1b[C"
pub const end_key = "\x1b[F"

// The screen column of the line, which is the present tick in each lane.
const line_column = 31

// What's typed for a move, and the label and the screen row of its lane.
pub data Key { typed: Text, label: Text, row: Int }

pub table key_for(move: Move) -> Key {
  :run_in or :run_out => Key { typed: enter, label: "Enter", row: 18 }
  :hop                => Key { typed: " ", label: "Space", row: 19 }
  :hop_left           => Key { typed: left_arrow, label: "←", row: 20 }
  :hop_right          => Key { typed: right_arrow, label: "→", row: 21 }
  :turn               => Key { typed: "t", label: "T", row: 22 }
  :handspring         => Key { typed: "h", label: "H", row: 23 }
}

// The move of each of the six keys, once the jumper is in.
pub const inside_moves: List<Move> = Move.all.filter(move => move is not :run_in)

pub data Player { app: App, session: ui.Session }

pub fn Player.at(app: App) -> Player { Player { app, session: ui.Session.new((80, 24)) } }

// A new game that's past its opening screen.
pub fn Player.new() -> Player { Player.at(App { game: Game.new(), phase: :playing }) }

fn Player.frame(edit self) -> tui.Frame {
  @session.render((edit provider) => with ui.View = edit provider { view.show(edit @app) })
}

pub fn Player.screen(edit self) -> Text { @frame().text() }

// Whether all of `texts` are on the screen.
pub fn Player.shows(edit self, texts: [Str]) -> Bool {
  screen = @screen()
  texts.all(text => screen.contains(text))
}

// The style of `text`, which has to be on that row of the screen, all in one style.
pub fn Player.style_of(edit self, text: Str, row: Int) -> tui.Style {
  runs = @frame().runs()
  runs[row].first_where(run => run.text.contains(text))?.style else panic("{text} isn't there")
}

// The row of the screen that has the lane for `move`.
fn Player.lane(edit self, move: Move) -> Text {
  key = key_for(move)
  lane = Text(@screen().lines()[key.row])
  expect lane.starts_with(" {key.label} ")
  lane
}

// Reads a move's ticks from its lane.
pub fn Player.stated_ticks(edit self, move: Move) -> Int {
  @lane(move).words().filter_map(word => word.to_int())[0]
}

// The ticks of the go that have a mark in the lane for `move`.
pub fn Player.marks(edit self, move: Move) -> List<Int> {
  var ticks = List<Int>()
  for ahead, char in @lane(move).char_list()[line_column..] {
    if char is '▆' | '●' { ticks.push(@app.game.routine.clock + ahead) }
  }

  ticks
}

// Whether the lane for `move` has a mark on the line.
pub fn Player.is_marked(edit self, move: Move) -> Bool { @marks(move).has(@app.game.routine.clock) }

pub fn Player.press(edit self, keys: Str) {
  @session.send_keys(keys)
  _ = @screen()
}

pub fn Player.press_for(edit self, move: Move) { @press(key_for(move).typed) }

pub fn Player.wait(edit self, ticks: Int) {
  _ = @screen()
  for _ in 0..ticks {
    @session.advance(if @app.game.is_practice() { 2 * tick_time } else { tick_time })
    _ = @screen()
  }
}

// Lets time pass until the go should be at `tick`.
pub fn Player.wait_until(edit self, tick: Int) { @wait(tick - @app.game.routine.clock) }

// Lets time pass a millisecond at a time, without going by the view's idea of a tick.
pub fn Player.wait_ms(edit self, ms: Int) {
  _ = @screen()
  for _ in 0..ms {
    @session.advance(1ms)
    _ = @screen()
  }
}

// Counts the ticks that pass in `ms` milliseconds.
pub fn Player.ticks_in(edit self, ms: Int) -> Int {
  start = @app.game.routine.clock
  @wait_ms(ms)
  @app.game.routine.clock - start
}

// Waits for the moment for a move, which has to come before the go ends.
pub fn Player.wait_for(edit self, move: Move, late: Int = 0) {
  @wait_until(helpers.tick_for(@app.game.routine, move, late))
  expect @app.game.routine.outcome is :playing
}

// Presses each move's key at the right moment, and waits for the move to end.
pub fn Player.play(edit self, moves: [Move]) {
  for move in moves {
    @wait_for(move)
    @press_for(move)
    @wait(move.ticks)
  }
}

// Lets time pass a tick at a time, and presses each move's key at its tick of the go.
pub fn Player.press_at(edit self, keys: [(Int, Move)]) {
  for (tick, move) in keys {
    @wait_until(tick)
    @press_for(move)
  }
}

// Lets the go run on to `tick`, pauses it for a while, and resumes. Returns the screen as it stood.
pub fn Player.pause_at(edit self, tick: Int) -> Text {
  @wait_until(tick)
  stood = @screen()
  @press("p")
  @session.advance(1234ms)
  @press(enter)
  stood
}

// The opening, a hop, and a handspring that's too early.
pub fn after_early_handspring() -> Player {
  var player = Player.new()
  player.press_at(helpers.opening_keys + [(83, :hop), (102, :handspring)])
  player.wait(40)
  player
}
