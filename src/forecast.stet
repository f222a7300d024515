// When each key is safe to press. That's found by playing it on a copy of the go, so the marks
// can't disagree with the rules.
import ./moves { Move }
import ./routine { Routine }

// How many ticks past the present one the forecast reaches.
pub const ticks_ahead = 47

// `on_time` is safe too.
pub type Mark = blank | safe | on_time

// The go as it will be after `ticks` with no key.
pub fn after_waiting(take routine: Routine, ticks: Size) -> Routine {
  for _ in 0..ticks { routine.tick() }
  routine
}

// The ticks until `move` would end, if its key were pressed now and wasn't refused.
fn ticks_to_finish(routine: Routine, move: Move) -> Size {
  current = routine.jumper.move else return move.ticks
  current.ticks - routine.jumper.elapsed + move.ticks
}

// A key is safe if it starts its move or is kept, that move jumps a rope, and nothing trips the
// jumper before it ends.
pub fn mark(routine: Routine, move: Move) -> Mark {
  if routine.outcome is not :playing { return :blank }
  pressed = routine.after_press(move) catch _ { return :blank }
  ended = after_waiting(pressed, ticks_to_finish(routine, move))
  if ended.outcome is :tripped(_) { return :blank }

  // There are no steps until the jumper has run in. The first rope that a handspring jumps is
  // under its first leap if it's on time, since passes are never more than 30 ticks apart.
  step = ended.steps.last() else return :blank
  late = step.lateness.first() else return :blank
  if late == 0 { :on_time } else { :safe }
}

// The marks for now and each tick ahead, if no key is pressed until then. Each column has one for
// every move, and `beyond` is the go at the first tick that has no column yet.
pub type Forecast { columns: List<List<Mark>>, beyond: Routine }

fn Forecast.add_column(edit self) {
  @columns.push(Move.all.map(move => mark(@beyond, move)))
  @beyond.tick()
}

pub fn Forecast.new(routine: Routine) -> Forecast {
  var forecast = Forecast { columns: [], beyond: routine }
  for _ in 0..=ticks_ahead { forecast.add_column() }
  forecast
}

// Follows the go through one tick, which needs only one new column.
pub fn Forecast.tick(edit self) {
  _ = @columns.remove(0)
  @add_column()
}

pub fn Forecast.mark(self, move: Move, ahead: Int) -> Mark {
  require 0 <= ahead <= ticks_ahead

  @columns[ahead][Int(move)]
}
