// What the screen shows, and what each key does.
import extra/term_ui as ui
import ./game { Game }
import ./lanes
import ./moves { Move }
import ./scene
import ./status
import ./timing
import ./turners

const tick_time = 1s / turners.ticks_per_second

pub data App { game: Game = Game.new(), best: Int = 0 }

// Caps Lock makes no difference.
fn is_letter_pressed(lower: Char) -> Bool {
  ui.is_pressed(:char(lower)) or ui.is_pressed(:char(lower.upper_ascii()))
}

fn pressed_move(is_inside: Bool) -> Move? {
  if ui.is_pressed(:enter) {
    return if is_inside { :run_out } else { :run_in }
  }

  if ui.is_pressed(:char(' ')) { return :hop }
  if ui.is_pressed(:left) { return :hop_left }
  if ui.is_pressed(:right) { return :hop_right }
  if is_letter_pressed('t') { return :turn }
  if is_letter_pressed('h') { return :handspring }
  none
}

fn App.tick(edit self) {
  @game.tick()
  @best = max(@best, @game.banked)
}

fn App.carry_on(edit self) {
  if @game.is_over() { @game = Game.new() } else { @game.next_go() }
}

fn show_ropes(app: App) {
  ui.canvas((edit frame) => {
    status.draw_scores(edit frame, 0, app.game, app.best)
    scene.draw(edit frame, 1, app.game.routine)
    status.draw_advice(edit frame, 15, app.game)
    lanes.draw(edit frame, 17, app.game.routine)
  })
}

fn show_timing(app: App) {
  ui.canvas(height: :fixed(5), (edit frame) => {
    status.draw_scores(edit frame, 0, app.game, app.best)
    status.draw_advice(edit frame, 2, app.game)
  })

  timing.show(app.game.routine.steps)
}

// This runs again after every key or timer, so change the state only inside a handler.
pub fn show(edit app: App) {
  if ui.every("tick", tick_time) { app.tick() }
  if pressed_move(app.game.routine.jumper.is_inside) is some(move) {
    app.game.press(move) catch _ {}
  }

  if is_letter_pressed('n') { app.carry_on() }
  if is_letter_pressed('q') { ui.quit() }
  if app.game.routine.outcome is :clean { show_timing(app) } else { show_ropes(app) }
}
