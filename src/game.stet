// A game of three goes, and the points that have been banked.
import ./moves { Move }
import ./routine { Routine }
import ./turners { Energy, Turners, full_energy }

pub const goes_in_a_game = 3

pub type Game {
  pub readonly routine: Routine,
  pub readonly go: Int = 1,
  pub readonly banked: Int = 0,
}

pub fn Game.new() -> Game { Game { routine: Routine.new(Turners.new()) } }

pub fn Game.is_over(self) -> Bool { @go >= goes_in_a_game and @routine.outcome is not :playing }

pub fn Game.press(edit self, move: Move) { @routine.press(move) }

pub fn Game.tick(edit self) {
  if @routine.outcome is not :playing { return }
  @routine.tick()
  if @routine.outcome is :clean { @banked += @routine.points() }
}

// Between goes, the turners get back two thirds of the energy that they're missing.
fn after_rest(energy: Energy) -> Energy { full_energy - (full_energy - energy) / 3 }

// Starts the next go, if this one has ended and wasn't the last.
pub fn Game.next_go(edit self) {
  if @routine.outcome is :playing or @is_over() { return }
  @routine = Routine.new(Turners.new(after_rest(@routine.turners.energy)))
  @go += 1
}
