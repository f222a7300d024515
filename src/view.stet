// What the screen shows, and what each key does.
part count

import extra/term_ui as ui
import extra/tui
import ./forecast { mark }
import ./game { Game }
import ./help
import ./keys { is_letter_pressed, pressed_move }
import ./lanes
import ./moves { Move }
import ./picture { Ink }
import ./scene
import ./status
import ./timing
import ./turners

const tick_time = 1s / turners.ticks_per_second

const screen_columns = 80
const screen_rows = 24

// The parts of the screen while the ropes are showing, from the top. The lanes fill the rest.
const scores_row = 0
const scene_row = scores_row + 1
const headline_row = scene_row + scene.rows
const coaching_row = headline_row + 1
const prompt_row = coaching_row + 1
const lanes_row = prompt_row + 1

// This shares the coaching's row, and ends one column from the right edge.
const reminder = "P pause and help  Q quit"
const reminder_column = screen_columns - 1 - reminder.size

// A notice goes this many ticks after the key that it's about.
const notice_ticks = 46

// The reason for refusing a key.
pub data Notice { text: Text, ticks_left: Int = notice_ticks }

pub type Phase = paused | counting(Count) | playing

pub data App {
  game: Game,
  best: Int = 0,
  phase: Phase = :paused,
  // The move whose key was pressed on its mark during the count, and is waiting for that to end.
  held: Move? = none,
  notice: Notice? = none,
}

pub fn App.new() -> App {
  claim result.is_held_key_in_order()

  App { game: Game.new() }
}

fn App.tick(edit self) {
  // Neither a pause nor its count takes a tick.
  proved require @phase is :playing

  claim identical(@game, (old @game).after_tick()) and @best == max(old @best, @game.banked)

  @game.tick()
  @best = max(@best, @game.banked)
  edit notice = @notice else return
  notice.ticks_left -= 1
  if notice.ticks_left == 0 { @notice = none }
}

fn App.press(edit self, move: Move) {
  proved require @phase is :playing

  claim @best == old @best

  @game.press(move) catch refusal {
    text: Text = match refusal {
      :busy | :already_inside => "Too soon: the last move hadn't ended."
      :not_inside => "Tricks are for inside the ropes. Press Enter to run in."
      :no_room => "There's no room for that {move.title}: you're too near the turner."
    }

    @notice = Notice { text }
  }
}

fn App.practice(edit self) {
  claim @best == old @best and @game.banked == old @game.banked and @game.go == old @game.go

  if @game.routine.outcome is :tripped(_) { @notice = none }
  @game.practice()
}

fn App.carry_on(edit self) {
  // The bank is emptied only for a new game, once the third go has ended.
  claim @game.banked == old @game.banked or (old @game.go == 3 and (old @game).has_go_ended())
  claim @best == old @best and not @game.is_practice()

  // Neither a new go nor a new game starts with a notice, a count or a held key.
  claim if (old @game).has_go_ended() { @notice is none and @phase is :playing and @held is none }

  if not @game.has_go_ended() { return }
  (@notice, @phase, @held) = (none, :playing, none)
  if @game.is_over() { @game = Game.new() } else { @game.next_go() }
}

fn show_ropes(app: App) {
  ui.canvas((edit frame) => {
    status.draw_scores(edit frame, scores_row, app.game, app.best)
    scene.draw(edit frame, scene_row, app.game.routine)
    if app.phase is :counting(count) {
      draw_count(edit frame, headline_row, app, count)
    } else {
      status.draw_headline(edit frame, headline_row, app.game)
    }

    status.draw_coaching(edit frame, coaching_row, app.game)
    frame.put(reminder_column, coaching_row, reminder, Ink.faint.style())
    if app.game.routine.outcome is :playing and app.notice is some(notice) {
      frame.put(1, prompt_row, notice.text, Ink.orange.style())
    } else {
      status.draw_prompt(edit frame, prompt_row, app.game)
    }

    lanes.draw(edit frame, lanes_row, app.game.routine, app.game.forecast)
  })
}

fn show_timing(app: App) {
  // The headline and the prompt have a blank row above them, and another below.
  ui.canvas(height: :fixed(5), (edit frame) => {
    status.draw_scores(edit frame, scores_row, app.game, app.best)
    status.draw_headline(edit frame, 2, app.game)
    status.draw_prompt(edit frame, 3, app.game)
  })

  timing.show(app.game.routine.steps)
}

fn play(edit app: App) {
  proved require app.phase is :playing

  // `show` claims this too, and its proof is much quicker for having it here.
  claim if (old app).is_held_key_in_order() { app.is_held_key_in_order() }

  // Each speed has its own timer, so that its first tick is a whole one.
  (timer, period) = if app.game.is_practice() {
    ("practice", 2 * tick_time)
  } else {
    ("tick", tick_time)
  }

  if ui.every(timer, period) { app.tick() }
  if pressed_move(app.game.routine) is some(move) { app.press(move) }
  if is_letter_pressed('r') { app.practice() }
  if is_letter_pressed('n') { app.carry_on() }
  if is_letter_pressed('p') { app.phase = :paused }
  if app.game.routine.outcome is :clean { show_timing(app) } else { show_ropes(app) }
}

fn wait_to_play(edit app: App) {
  // A jumper who's between the ropes, or running in, is counted in from 3, and nobody else is.
  spec routine = (old app).game.routine
  claim if old app.phase is :paused and app.phase is not :paused {
    if routine.outcome is :playing
        and (routine.jumper.is_inside or routine.jumper.move == :run_in) {
      app.phase is :counting(3)
    } else {
      app.phase is :playing
    }
  }

  claim if (old app).is_held_key_in_order() { app.is_held_key_in_order() }

  if ui.is_pressed(:enter) or is_letter_pressed('p') { app.resume() }
  help.show()
}

// This runs again after every key or timer, so change the state only inside a handler, or in a way
// that's safe to repeat.
pub fn show(edit app: App) {
  // Until play goes on, the game is just as it was paused, unless the jumper leaves practice. A
  // held key acts as the count ends, but even that moves no rope, scores nothing and takes no tick.
  claim if old app.phase is not :playing
      and (not (old app.game).has_go_ended() or app.game.is_practice()) {
    (before, after) = (old app.game.routine, app.game.routine)
    if old app.phase is :counting(1) and old app.held is not none and app.held is none {
      after.turners == before.turners
        and after.steps == before.steps
        and after.clock == before.clock
        and app.game.banked == old app.game.banked
        and app.best == old app.best
    } else {
      identical(app, App { ..old app, phase: app.phase, held: app.held })
    }
  }

  // A held key has its mark for as long as it waits, and is never left over once play goes on.
  claim if (old app).is_held_key_in_order() { app.is_held_key_in_order() }

  if is_letter_pressed('q') { ui.quit() }

  // Left to term_ui, Ctrl-Z would suspend the program without pausing the game.
  if ui.is_pressed(:char('z'), mods: :ctrl) {
    app.phase = :paused
    ui.hand_over()
  }

  ui.with_size((columns, rows) => {
    if columns < screen_columns or rows < screen_rows {
      // Nobody should trip on a rope that's off the screen.
      app.phase = :paused
      ui.text("Make the terminal at least {screen_columns} by {screen_rows}, or press Q to quit.")
    } else {
      margins = ((columns - screen_columns) / 2, (rows - screen_rows) / 2)
      ui.column(height: :fill, padding: margins, () => {
        match app.phase {
          :paused => wait_to_play(edit app)
          :counting(_) => count_in(edit app)
          :playing => play(edit app)
        }
      })
    }
  })
}
