// A game of three goes, the points that have been banked, and practice after a trip.
import ./forecast { Forecast }
import ./history { History }
import ./moves { Move }
import ./routine { Routine }
import ./turners { Energy, Turners, full_energy }

pub const goes_in_a_game = 3

pub type Game {
  pub readonly routine: Routine,
  pub readonly forecast: Forecast,
  pub readonly history: History,
  pub readonly go: Int,
  pub readonly banked: Int,
  // During practice, this is the energy that the real trip left the turners.
  real_energy: Energy?,
}
  claim 1 <= @go <= goes_in_a_game
  // The marks are never out of date.
  claim identical(@forecast.routine(ahead: 0), @routine)
  // Nothing ever takes away what's banked.
  claim every method { @banked >= old @banked }
  // Practice banks nothing. Until it's left, it's the same go, with the same energy to rest from.
  claim every method {
    if (old self).is_practice() { @banked == old @banked }
  }
  claim every method {
    if @is_practice() {
      @banked == old @banked and @go == old @go and @energy_left() == (old self).energy_left()
    }
  }

// A game whose marks and history start afresh from `routine`, as they do for each go and each time
// that practice goes back.
fn starting_from(take routine: Routine, go: Int, banked: Int, real_energy: Energy? = none) -> Game {
  proved require 1 <= go <= goes_in_a_game

  (forecast, history) = (Forecast.new(routine), History.new(routine))
  Game { routine, forecast, history, go, banked, real_energy }
}

pub fn Game.new() -> Game {
  claim result.go == 1 and result.banked == 0 and result.routine.steps.is_empty()
  claim result.routine.turners.energy == full_energy and result.routine.turners.pace == 80
  claim result.routine.turners.asked.is_empty()
  claim identical(result.routine, Routine.new(result.routine.turners))
  claim not result.is_practice()

  starting_from(Routine.new(Turners.new()), go: 1, banked: 0)
}

pub fn Game.is_practice(self) -> Bool { @real_energy is not none }

// Whether the real go has ended, as it has all through practice.
pub fn Game.has_go_ended(self) -> Bool { @is_practice() or @routine.outcome is not :playing }

pub fn Game.is_over(self) -> Bool { @go >= goes_in_a_game and @has_go_ended() }

// The turners' energy in the real go.
pub fn Game.energy_left(self) -> Energy { @real_energy else @routine.turners.energy }

pub fn Game.press(edit self, move: Move) {
  claim @banked == old @banked and @routine.outcome == old @routine.outcome

  // A key does just what it does to the routine, so `Routine.press`'s claims hold for the game.
  claim if (old @routine).after_press(move) returns after {
    succeeds and identical(self, Game {
      ..old self,
      routine: after,
      forecast: @forecast,
      history: @history,
    })
  } else {
    fails and identical(self, old self)
  }

  if @routine.outcome is not :playing { return }
  pressed = @routine.after_press(move)

  // A key that's held down is kept over and over, and needs no new forecast.
  if pressed != @routine { (@routine, @forecast) = (pressed, Forecast.new(pressed)) }
  @history.note_press(@routine)
}

pub fn Game.tick(edit self) {
  // The routine goes on by just one tick, so `Routine.tick`'s claims about trips, ticks and pace
  // hold for the game.
  claim identical(@routine, (old @routine).after_tick()) and @go == old @go
  claim @is_practice() == (old self).is_practice()

  // The tick that makes a real exit clean banks all of the routine's points, and no other banks
  // any.
  claim if old @routine.outcome is :playing and @routine.outcome is :clean and not @is_practice() {
    @banked == old @banked + @routine.steps.sum(step => step.points)
  } else {
    @banked == old @banked
  }

  claim if old @routine.outcome is not :playing { identical(self, old self) }

  if @routine.outcome is not :playing { return }
  @routine.tick()
  @forecast.tick()
  @history.note_tick(@routine)
  if @routine.outcome is :clean and not @is_practice() { @banked += @routine.points() }
}

// Goes back to the checkpoint to practice, if there's just been a trip.
pub fn Game.practice(edit self) {
  claim if old @routine.outcome is :tripped(_) {
    @is_practice() and identical(@routine, old @history.checkpoint)
  } else {
    identical(self, old self)
  }

  if @routine.outcome is not :tripped(_) { return }
  self = starting_from(@history.checkpoint, @go, @banked, real_energy: @energy_left())
}

// Between goes, the turners get back two thirds of the energy that they're missing.
fn after_rest(energy: Energy) -> Energy { full_energy - (full_energy - energy) / 3 }

// Starts the next go, if the real one has ended and wasn't the last. That leaves any practice.
pub fn Game.next_go(edit self) {
  // A new go starts with nothing at stake, so no points are banked twice.
  claim @banked == old @banked
  claim identical(self, old self) or (@routine.outcome is :playing and @routine.steps.is_empty())

  // The turners carry a third of their tiredness into it, but neither their pace nor any jump.
  claim if (old self).has_go_ended() and old @go < 3 {
    rested = @routine.turners
    @go == old @go + 1
      and not @is_practice()
      and identical(@routine, Routine.new(rested))
      and full_energy - rested.energy == (full_energy - (old self).energy_left()) / 3
      and rested.pace == 80
      and rested.asked.is_empty()
  } else {
    identical(self, old self)
  }

  if not @has_go_ended() or @is_over() { return }
  routine = Routine.new(Turners.new(after_rest(@energy_left())))
  self = starting_from(routine, @go + 1, @banked)
}

// For claims, which can't call a method that edits.
pub fn Game.after_tick(self) -> Game {
  var next = copy self
  next.tick()
  next
}
