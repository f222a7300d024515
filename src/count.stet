// The count that brings a jumper back in after a pause, and the key that's held until it ends.
part of view

// The number that's showing.
const first_count = 3
pub type Count = Int where 1 <= it <= first_count

// How long each number stays on the screen.
const count_time = 500ms

// Whether any held key has its mark, and a count to wait for. A count that has no key yet may be
// given one, so it too has to be for a jumper who's in.
spec fn App.is_held_key_in_order(self) -> Bool {
  routine = @game.routine
  move = @held else return @phase is not :counting(_) or routine.is_jumping()
  @phase is not :playing and routine.is_jumping() and mark(routine, move) is not :blank
}

// There's a count from the start of the run in until the go ends.
fn App.resume(edit self) {
  is_in_play = @game.routine.outcome is :playing and @game.routine.is_jumping()
  @phase = if is_in_play { :counting(first_count) } else { :playing }
}

// Takes a move's key during the count.
fn App.hold(edit self, move: Move) {
  // A key with a mark replaces any that was held, and one with none does nothing.
  claim @held == if mark(@game.routine, move) is :blank { old @held } else { move }

  if @game.forecast.mark(move, ahead: 0) is not :blank { @held = move }
}

fn App.count_down(edit self) {
  // A held key acts just as the count ends, and does what it would have done at the pause.
  claim if old @phase is :counting(1) and old @held is some(move) {
    if (old @game).routine.after_press(move) returns after {
      identical(@game.routine, after) and @notice == old @notice
    }
  } else {
    identical(self, App { ..old self, phase: @phase })
  }

  claim @held == if old @phase is :counting(1) { none } else { old @held }

  :counting(count) = @phase else return
  @phase = if count > 1 { :counting(count - 1) } else { :playing }
  if @phase is :playing and @held.take() is some(move) { @press(move) }
}

// The count takes the place of the headline, and names the move whose key is held.
fn draw_count(edit frame: tui.Frame, row: Int, app: App, count: Count) {
  then = if app.held is some(move) { ", then {move.title}" } else { "" }
  status.put_headline(edit frame, row, app.game, "Ready in {count}{then}", tui.Style { bold: true })
}

// The game stands still. Its ticks have no timer here, so the first after the count is a whole one.
fn count_in(edit app: App) {
  if ui.every("count", count_time) { app.count_down() }
  if app.phase is :counting(_) and pressed_move(app.game.routine) is some(move) { app.hold(move) }
  if is_letter_pressed('n') { app.carry_on() }
  if is_letter_pressed('p') { app.phase = :paused }
  show_ropes(app)
}
