// What a go remembers, to say what went wrong after a trip and to go back for practice.
import ./forecast { leaves_way_on }
import ./moves { Move }
import ./routine { Routine }
import ./verdict { Verdict, judge }

// A move, the tick at which its key was pressed, and the go as it began.
data Attempt { move: Move, pressed_at: Int, start: Routine }

pub type History {
  // The go as its latest finished move with a way on began, or at its start if there's none.
  pub readonly checkpoint: Routine,
  // After a trip, this is for the first move that followed the checkpoint, if one did.
  pub readonly verdict: Verdict? = none,
  // The move that hasn't finished.
  attempt: Attempt? = none,
  // The first move after the checkpoint, if it has finished and left no way on.
  dead_end: Attempt? = none,
  // The tick of the latest key that wasn't refused. A key that's kept has no attempt until its move
  // begins, so its tick waits here, while the attempt under way has that of its own key.
  latest_key_at: Int,
}

// Starts from the beginning of a go, or from a checkpoint, whose move is under way.
pub fn History.new(routine: Routine) -> History {
  var history = History { checkpoint: routine, latest_key_at: routine.clock }
  history.note_start(routine)
  history
}

// Whether a move is under way, or a trip has stopped one, even on its last tick.
pub fn History.is_during_move(self) -> Bool { @attempt is not none }

fn History.note_start(edit self, routine: Routine) {
  if @attempt is none and routine.jumper.move is some(move) {
    @attempt = Attempt { move, pressed_at: @latest_key_at, start: routine }
  }
}

// Takes note of the go after a key has started its move or been kept.
pub fn History.note_press(edit self, routine: Routine) {
  @latest_key_at = routine.clock
  @note_start(routine)
}

// Takes note of the go after a tick. A move that trips on its last tick hasn't finished.
pub fn History.note_tick(edit self, routine: Routine) {
  if routine.outcome is :tripped(_) {
    first = @dead_end else @attempt
    @verdict = first.map(attempt => judge(@checkpoint, attempt.move, attempt.pressed_at))
  } else if routine.jumper.elapsed == 0 and @attempt.take() is some(finished) {
    if leaves_way_on(finished.start, finished.move) {
      (@checkpoint, @dead_end) = (finished.start, none)
    } else if @dead_end is none {
      @dead_end = finished
    }

    @note_start(routine)
  }
}
