// What the screen shows, and what each key does.
import extra/term_ui as ui
import ./ropes { Swing }
import ./scene

const tick_time = 1s / 30

pub data App { swing: Swing = Swing { angle: 0, bow: ropes.most_bow } }

// This runs again after every key or timer, so change the state only inside a handler.
pub fn show(edit app: App) {
  if ui.every("tick", tick_time) { app.swing.angle = (app.swing.angle + 80) % ropes.full_turn }
  if ui.is_pressed(:char('q')) { ui.quit() }
  ui.canvas((edit frame) => scene.draw(edit frame, 1, app.swing))
}
