// Which move each key asks for.
import extra/term_ui as ui
import ./moves { Move }
import ./routine { Routine }

// Caps Lock makes no difference.
pub fn is_letter_pressed(lower: Char) -> Bool {
  ui.is_pressed(:char(lower)) or ui.is_pressed(:char(lower.upper_ascii()))
}

// Enter means the run out from the moment that the run in begins.
pub fn enter_move(routine: Routine) -> Move {
  if routine.is_jumping() { :run_out } else { :run_in }
}

pub fn pressed_move(routine: Routine) -> Move? {
  if ui.is_pressed(:enter) { return enter_move(routine) }
  if ui.is_pressed(:char(' ')) { return :hop }
  if ui.is_pressed(:left) { return :hop_left }
  if ui.is_pressed(:right) { return :hop_right }
  if is_letter_pressed('t') { return :turn }
  if is_letter_pressed('h') { return :handspring }
  none
}
