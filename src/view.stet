// What the screen shows, and what each key does.
import extra/term_ui as ui
import ./moves { Move }
import ./routine { Routine }
import ./scene
import ./turners { Turners }

const tick_time = 1s / turners.ticks_per_second

pub data App { routine: Routine = Routine.new(Turners.new()) }

// Caps Lock makes no difference.
fn is_letter_pressed(lower: Char) -> Bool {
  ui.is_pressed(:char(lower)) or ui.is_pressed(:char(lower.upper_ascii()))
}

fn pressed_move(is_inside: Bool) -> Move? {
  if ui.is_pressed(:enter) {
    return if is_inside { :run_out } else { :run_in }
  }

  if ui.is_pressed(:char(' ')) { return :hop }
  if ui.is_pressed(:left) { return :hop_left }
  if ui.is_pressed(:right) { return :hop_right }
  if is_letter_pressed('t') { return :turn }
  if is_letter_pressed('h') { return :handspring }
  none
}

// This runs again after every key or timer, so change the state only inside a handler.
pub fn show(edit app: App) {
  if ui.every("tick", tick_time) { app.routine.tick() }
  if pressed_move(app.routine.jumper.is_inside) is some(move) {
    app.routine.press(move) catch _ {}
  }

  if app.routine.outcome is not :playing and is_letter_pressed('n') { app = App {} }
  if is_letter_pressed('q') { ui.quit() }
  ui.canvas((edit frame) => scene.draw(edit frame, 1, app.routine))
}
