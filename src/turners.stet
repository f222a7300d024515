// The two turners, and how fast they turn.
import ./ropes { Angle, Swing, full_turn, half_turn }

// A pace is in passes a minute. A minute has as many ticks as half a turn has tenths of a degree,
// so a pace is also the angle that the ropes turn in one tick.
pub const ticks_per_second = 30
pub const starting_pace = 80

pub type Turners { pub readonly pace: Int = starting_pace, angle: Angle = 0 }

pub fn Turners.new() -> Turners { Turners {} }

pub fn Turners.swing(self) -> Swing { Swing { angle: @angle, bow: ropes.most_bow } }

// The angle left to turn before a rope next passes the bottom.
pub fn Turners.angle_to_pass(self) -> Int { half_turn - @angle % half_turn }

pub fn Turners.turn(edit self, angle: Angle) { @angle = (@angle + angle) % full_turn }
