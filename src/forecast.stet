// When each key is safe to press. That's found by playing it on a copy of the go, so the marks
// can't disagree with the rules.
import ./moves { Move }
import ./ropes { full_turn }
import ./routine { Routine }
import ./turners { slowest_pace }

// How many ticks past the present one the forecast reaches.
pub const ticks_ahead = 47
pub type Ahead = Int where 0 <= it <= ticks_ahead

// A search for a safe moment needn't try more ticks than this. By then the ropes have come all the
// way round, and have caught a jumper who's standing between them.
pub const search_ticks = full_turn / slowest_pace

// `on_time` is safe too.
pub type Mark = blank | safe | on_time

// The go as it will be after `ticks` with no key.
pub fn after_waiting(take routine: Routine, ticks: Size) -> Routine {
  for _ in 0..ticks { routine.tick() }
  routine
}

// The ticks until `move` would end, if its key were pressed now and wasn't refused.
fn ticks_to_finish(routine: Routine, move: Move) -> Size {
  current = routine.jumper.move else return move.ticks
  current.ticks - routine.jumper.elapsed + move.ticks
}

// A key is safe if it starts its move or is kept, that move jumps a rope, and nothing trips the
// jumper before it ends.
pub fn mark(routine: Routine, move: Move) -> Mark {
  // A key with a mark isn't refused. Once the rest of the move under way and all of its own ticks
  // have passed, there's been no trip. A key like that has its mark, if the move jumped a rope.
  claim if routine.after_press(move) returns after {
    left = if routine.jumper.move is some(current) {
      current.ticks - routine.jumper.elapsed
    } else {
      0
    }

    last = after_waiting(after, left + move.ticks)
    has_jumped = last.steps.last() is some(jump) and not jump.lateness.is_empty()
    (result is not :blank)
      == (routine.outcome is :playing and last.outcome is not :tripped(_) and has_jumped)
  } else {
    result is :blank
  }

  if routine.outcome is not :playing { return :blank }
  pressed = routine.after_press(move) catch _ { return :blank }
  ended = after_waiting(pressed, ticks_to_finish(routine, move))
  if ended.outcome is :tripped(_) { return :blank }

  // There are no steps until the jumper has run in. The first rope that a handspring jumps is
  // under its first leap if it's on time, since passes are never more than 30 ticks apart.
  step = ended.steps.last() else return :blank
  late = step.lateness.first() else return :blank
  if late == 0 { :on_time } else { :safe }
}

// Whether some key is safe at some tick from `start`, which is where `move` began.
pub fn leaves_way_on(start: Routine, move: Move) -> Bool {
  var routine = copy start
  for _ in 0..move.ticks + search_ticks {
    if Move.all.any(next => mark(routine, next) is not :blank) { return true }
    routine.tick()
  }

  false
}

// The go at one tick, and each move's mark there.
type Column { routine: Routine, marks: List<Mark> }
  claim @marks.size == Move.all.size
  claim every move: Move { @marks[Int(move)] == mark(@routine, move) }

fn Column.new(take routine: Routine) -> Frozen<Column> {
  claim identical(result.routine, old routine)

  marks = Move.all.map(move => mark(routine, move))
  Frozen.of(Column { routine, marks })
}

// Whether each column is one tick on from the one before, with no key in between.
spec fn is_tick_by_tick(columns: [Frozen<Column>]) -> Bool {
  every at in 1..columns.size {
    identical(columns[at].routine, columns[at - 1].routine.after_tick())
  }
}

// A column for now, and one for each tick ahead.
pub type Forecast { columns: List<Frozen<Column>> }
  claim @columns.size == ticks_ahead + 1 and is_tick_by_tick(@columns)

// The go as it's expected to be.
pub spec fn Forecast.routine(self, ahead: Ahead) -> Routine { @columns[ahead].routine }

pub fn Forecast.new(routine: Routine) -> Forecast {
  claim identical(result.routine(ahead: 0), routine)

  var columns: List<Frozen<Column>> = [Column.new(routine)]
  for last in 0..ticks_ahead {
    invariant columns.size == last + 1 and is_tick_by_tick(columns)

    columns.push(Column.new(columns[last].routine.after_tick()))
  }

  Forecast { columns }
}

// Follows the go through one tick, which needs only one new column.
pub fn Forecast.tick(edit self) {
  claim identical(@routine(ahead: 0), (old self).routine(ahead: 0).after_tick())

  next = Column.new(@columns[ticks_ahead].routine.after_tick())
  _ = @columns.remove(0)
  @columns.push(next)
}

pub fn Forecast.mark(self, move: Move, ahead: Ahead) -> Mark {
  claim result == mark(@routine(ahead), move)

  @columns[ahead].marks[Int(move)]
}
