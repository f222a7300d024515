// Where the jumper is, and how far they are through a move.
import ./moves { Move }

// The places to stand along the ropes, counted from the middle, and the dots between them.
pub const last_spot = 3
pub const spot_spacing = 7
pub type Spot = Int where -last_spot <= it <= last_spot

// The turner whom the jumper faces.
pub table Facing | sign: Int {
  left           | -1
  right          | 1
}

// Until a move ends, `spot`, `facing` and `is_inside` say where it began.
pub type Jumper {
  pub readonly spot: Spot = 0,
  pub readonly facing: Facing = :right,
  pub readonly is_inside: Bool = false,
  pub readonly move: Move? = none,
  pub readonly elapsed: Size = 0,
}
  // No move outlasts its stated ticks, or carries the jumper into a turner.
  claim if @move is some(move) { @elapsed < move.ticks and @landing(move).abs() <= last_spot }
  claim if @move is none { @elapsed == 0 }
  // The run in starts outside the ropes. Every other move but a side hop starts inside them.
  claim if @move is some(move) and move is not (:hop_left | :hop_right) {
    @is_inside == (move is not :run_in)
  }

pub type Refusal = busy | no_room | not_inside | already_inside

pub fn Jumper.new() -> Jumper { Jumper {} }

// The spot where `move` would end, which may be past the last one.
pub fn Jumper.landing(self, move: Move) -> Int {
  match move {
    :hop_left => @spot - 1
    :hop_right => @spot + 1
    :handspring => @spot + 2 * @facing.sign
    :run_in | :run_out | :hop | :turn => @spot
  }
}

// The jumper as they'll stand once the move that's under way has ended.
pub fn Jumper.landed(self) -> Jumper {
  move = @move else return self
  turned: Facing = if @facing is :left { :right } else { :left }
  Jumper {
    spot: @landing(move),
    facing: if move is :turn { turned } else { @facing },
    is_inside: if move is :run_in | :run_out { move is :run_in } else { @is_inside },
  }
}

// A move doesn't show until its first tick has passed.
pub spec fn Jumper.as_seen(self) -> Jumper {
  if @elapsed == 0 { Jumper { ..self, move: none } } else { self }
}

// Whether the jumper is between the takeoff and the landing of a leap.
pub spec fn Jumper.is_in_the_air(self) -> Bool {
  move = @move else return false
  into_leap = @elapsed - move.takeoff
  0 < into_leap < 12 or (move is :handspring and 20 < into_leap < 32)
}

// Whether the jumper is halfway through a leap, which is when a rope should pass.
pub spec fn Jumper.is_at_the_peak(self) -> Bool {
  move = @move else return false
  into_leap = @elapsed - move.takeoff
  into_leap == 6 or (move is :handspring and into_leap == 26)
}

// Says why `move` can't start now. Outside the ropes, side hops choose where to go in.
pub fn Jumper.refusal(self, move: Move) -> Refusal? {
  if @move is not none { return :busy }
  if @is_inside and move is :run_in { return :already_inside }
  if not @is_inside and move is not (:run_in | :hop_left | :hop_right) { return :not_inside }
  if @landing(move).abs() > last_spot { return :no_room }
  none
}

pub fn Jumper.start(edit self, move: Move) {
  // A move starts from its first tick, and never cuts another short.
  claim fails == ((old self).refusal(move) is not none)
  claim if succeeds { old @move is none and @move == move and @elapsed == 0 }
  claim if fails { self == old self }
  claim @as_seen() == (old self).as_seen()

  if @refusal(move) is some(reason) { fail reason }
  @move = move
  @elapsed = 0
}

// Lets one tick pass, and returns the move that ended with it, if one did.
pub fn Jumper.tick(edit self) -> Move? {
  // A move goes on by one tick at a time, and ends on exactly its last.
  claim match old @move {
    some(move) if old @elapsed + 1 == move.ticks => result == move and @move is none
    some(move) => result is none and @move == move and @elapsed == old @elapsed + 1
    none => result is none and self == old self
  }

  move = try @move
  if @elapsed + 1 < move.ticks {
    @elapsed += 1
    return none
  }

  self = @landed()
  move
}

// For claims, which can't call a method that edits.
pub fn Jumper.after_tick(self) -> Jumper {
  var next = self
  _ = next.tick()
  next
}
