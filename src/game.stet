// A game of three goes, and the points that have been banked.
import ./forecast { Forecast }
import ./history { History }
import ./moves { Move }
import ./routine { Routine }
import ./turners { Energy, Turners, full_energy }

pub const goes_in_a_game = 3

pub type Game {
  pub readonly routine: Routine,
  pub readonly forecast: Forecast,
  pub readonly history: History,
  pub readonly go: Int = 1,
  pub readonly banked: Int = 0,
}
  claim 1 <= @go <= goes_in_a_game
  // Nothing ever takes away what's banked.
  claim every method { @banked >= old @banked }

pub fn Game.new() -> Game {
  claim result.go == 1 and result.banked == 0 and result.routine.steps.is_empty()
  claim result.routine.turners.energy == full_energy and result.routine.turners.pace == 80
  claim result.routine.turners.asked.is_empty()
  claim identical(result.routine, Routine.new(result.routine.turners))

  routine = Routine.new(Turners.new())
  Game { routine, forecast: Forecast.new(routine), history: History.new(routine) }
}

pub fn Game.is_over(self) -> Bool { @go >= goes_in_a_game and @routine.outcome is not :playing }

pub fn Game.press(edit self, move: Move) {
  claim @banked == old @banked and @routine.outcome == old @routine.outcome

  // A key does just what it does to the routine, so `Routine.press`'s claims hold for the game.
  claim if (old @routine).after_press(move) returns after {
    succeeds and identical(self, Game {
      ..old self,
      routine: after,
      forecast: @forecast,
      history: @history,
    })
  } else {
    fails and identical(self, old self)
  }

  if @routine.outcome is not :playing { return }
  pressed = @routine.after_press(move)

  // A key that's held down is kept over and over, and needs no new forecast.
  if pressed != @routine { (@routine, @forecast) = (pressed, Forecast.new(pressed)) }
  @history.note_press(@routine)
}

pub fn Game.tick(edit self) {
  // The routine goes on by just one tick, so `Routine.tick`'s claims about trips, ticks and pace
  // hold for the game.
  claim identical(@routine, (old @routine).after_tick()) and @go == old @go

  // The tick that makes an exit clean banks all of the routine's points, and no other banks any.
  claim if old @routine.outcome is :playing and @routine.outcome is :clean {
    @banked == old @banked + @routine.steps.sum(step => step.points)
  } else {
    @banked == old @banked
  }

  claim if old @routine.outcome is not :playing { identical(self, old self) }

  if @routine.outcome is not :playing { return }
  @routine.tick()
  @forecast.tick()
  @history.note_tick(@routine)
  if @routine.outcome is :clean { @banked += @routine.points() }
}

// Between goes, the turners get back two thirds of the energy that they're missing.
fn after_rest(energy: Energy) -> Energy { full_energy - (full_energy - energy) / 3 }

// Starts the next go, if this one has ended and wasn't the last.
pub fn Game.next_go(edit self) {
  // A new go starts with nothing at stake, so no points are banked twice.
  claim @banked == old @banked
  claim identical(self, old self) or (@routine.outcome is :playing and @routine.steps.is_empty())

  // The turners carry a third of their tiredness into it, but neither their pace nor any jump.
  claim if old @routine.outcome is not :playing and old @go < 3 {
    rested = @routine.turners
    @go == old @go + 1
      and identical(@routine, Routine.new(rested))
      and full_energy - rested.energy == (full_energy - old @routine.turners.energy) / 3
      and rested.pace == 80
      and rested.asked.is_empty()
  } else {
    identical(self, old self)
  }

  if @routine.outcome is :playing or @is_over() { return }
  @routine = Routine.new(Turners.new(after_rest(@routine.turners.energy)))
  @forecast = Forecast.new(@routine)
  @history = History.new(@routine)
  @go += 1
}

// For claims, which can't call a method that edits.
pub fn Game.after_tick(self) -> Game {
  var next = copy self
  next.tick()
  next
}
