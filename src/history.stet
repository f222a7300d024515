// What a go remembers, to say what went wrong after a trip and to go back for practice.
import ./forecast { leaves_way_on }
import ./moves { Move }
import ./routine { Routine }
import ./verdict { Verdict, judge }

// A move that hasn't finished, the tick at which its key was pressed, and the go as it began.
data Attempt { move: Move, pressed_at: Int, start: Routine }

pub type History {
  // The go as its latest finished move with a way on began, or at its start if there's none.
  pub readonly checkpoint: Routine,
  // This is none until a trip catches the jumper during a move.
  pub readonly verdict: Verdict? = none,
  attempt: Attempt? = none,
  // The tick of the last key that wasn't refused.
  pressed_at: Int,
}

// Starts from the beginning of a go, or from a checkpoint, whose move is under way.
pub fn History.new(routine: Routine) -> History {
  var history = History { checkpoint: routine, pressed_at: routine.clock }
  history.note_start(routine)
  history
}

fn History.note_start(edit self, routine: Routine) {
  if @attempt is none and routine.jumper.move is some(move) {
    @attempt = Attempt { move, pressed_at: @pressed_at, start: routine }
  }
}

// Takes note of the go after a key has started its move or been kept.
pub fn History.note_press(edit self, routine: Routine) {
  @pressed_at = routine.clock
  @note_start(routine)
}

// Takes note of the go after a tick. A move that trips on its last tick hasn't finished.
pub fn History.note_tick(edit self, routine: Routine) {
  if routine.outcome is :tripped(_) {
    @verdict = @attempt.map(attempt => judge(@checkpoint, attempt.move, attempt.pressed_at))
  } else if routine.jumper.elapsed == 0 and @attempt.take() is some(finished) {
    if leaves_way_on(finished.start, finished.move) { @checkpoint = finished.start }
    @note_start(routine)
  }
}
