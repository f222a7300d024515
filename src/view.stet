// What the screen shows, and what each key does.
import extra/term_ui as ui
import ./figure
import ./jumper { Jumper }
import ./moves { Move }
import ./ropes { Swing }
import ./scene

const tick_time = 1s / 30

pub data App {
  swing: Swing = Swing { angle: 0, bow: ropes.most_bow },
  jumper: Jumper = Jumper.new(),
}

// Caps Lock makes no difference.
fn is_letter_pressed(lower: Char) -> Bool {
  ui.is_pressed(:char(lower)) or ui.is_pressed(:char(lower.upper_ascii()))
}

fn pressed_move(is_inside: Bool) -> Move? {
  if ui.is_pressed(:enter) {
    return if is_inside { :run_out } else { :run_in }
  }

  if ui.is_pressed(:char(' ')) { return :hop }
  if ui.is_pressed(:left) { return :hop_left }
  if ui.is_pressed(:right) { return :hop_right }
  if is_letter_pressed('t') { return :turn }
  if is_letter_pressed('h') { return :handspring }
  none
}

// This runs again after every key or timer, so change the state only inside a handler.
pub fn show(edit app: App) {
  if ui.every("tick", tick_time) {
    app.swing.angle = (app.swing.angle + 80) % ropes.full_turn
    _ = app.jumper.tick()
  }

  if pressed_move(app.jumper.is_inside) is some(move) {
    app.jumper.start(move) catch _ {}
  }

  if is_letter_pressed('q') { ui.quit() }
  ui.canvas((edit frame) => scene.draw(edit frame, 1, app.swing, figure.body(app.jumper)))
}
