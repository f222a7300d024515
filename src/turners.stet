// The two turners, who follow the jumper's feet and get tired.
import ./jumper { Jumper }
import ./ropes { Angle, Bow, Swing, full_turn, half_turn, least_bow, most_bow }

// A pace is in passes a minute. A minute has as many ticks as half a turn has tenths of a degree,
// so a pace is also the angle that the ropes turn in one tick.
pub const ticks_per_second = 30
pub const slowest_pace = 60
pub const starting_pace = 80
pub const fastest_pace = 110
pub type Pace = Int where slowest_pace <= it <= fastest_pace

// The pace changes only as a rope passes the bottom, and by no more than this.
const most_pace_change = 3

// How many of the latest jumps the turners go by.
const jumps_remembered = 3

pub const full_energy = 1000
pub type Energy = Int where 0 <= it <= full_energy

// A pass costs one unit of energy for this much pace, so a fast pace is more tiring. That's 13 at
// the starting pace, which wears fresh turners out in about a minute.
const pace_per_energy = 6

// The top pace of turners with no energy left. It's below the starting pace, so a long routine
// always slows down, and above the slowest, so the jumper can still steer them.
const worn_out_pace = 70

pub type Turners {
  pub readonly pace: Pace,
  pub readonly energy: Energy,
  angle: Angle = 0,
  // The pace that each recent jump called for, oldest first.
  pub readonly asked: List<Pace> = [],
}
  claim @asked.size <= jumps_remembered
  // They're never more than one pass's tiring above the pace that they can keep up.
  claim @pace <= top_pace(@energy) + 1

// Tired turners can't keep up a fast pace.
fn top_pace(energy: Energy) -> Pace {
  worn_out_pace + (fastest_pace - worn_out_pace) * energy / full_energy
}

pub fn Turners.new(energy: Energy = full_energy) -> Turners {
  claim result.energy == energy and result.asked.is_empty()

  Turners { pace: min(starting_pace, top_pace(energy)), energy }
}

// Tired turners swing a smaller circle, which leaves less room.
pub fn Turners.swing(self) -> Swing {
  bow: Bow = least_bow + (most_bow - least_bow) * @energy / full_energy
  Swing { angle: @angle, bow }
}

// The angle left to turn before a rope next passes the bottom.
pub fn Turners.angle_to_pass(self) -> Int { half_turn - @angle % half_turn }

// The pace that the turners are working toward.
pub fn Turners.target_pace(self) -> Pace {
  // They never hurry unless a recent jump called for it, and never drag unless one called for that
  // or they're too tired.
  claim result <= @pace or @asked.any(pace => pace >= result)
  claim result >= @pace or result == top_pace(@energy) or @asked.any(pace => pace <= result)

  // They aim for the average of the jumps that they remember, as far as their energy allows.
  claim if @asked.is_empty() {
    result == min(@pace, top_pace(@energy))
  } else {
    result == min(@asked.sum() / @asked.size, top_pace(@energy))
  }

  wanted = if @asked.is_empty() { @pace } else { @asked.sum() / @asked.size }
  min(wanted, top_pace(@energy))
}

// Turns the ropes a little, and returns whether one passed the bottom. Turning costs energy only
// when it's for a jumper, so watching the ropes is free.
pub fn Turners.turn(edit self, angle: Int, has_jumper: Bool) -> Bool {
  require 0 <= angle < half_turn

  // The pace changes only at a pass, by at most 3, and moves toward the target without passing it.
  claim result == (angle >= (old self).angle_to_pass())
  claim (@pace - old @pace).abs() <= if result { 3 } else { 0 }
  claim old @pace <= @pace <= (old self).target_pace()
    or (old self).target_pace() <= @pace <= old @pace
  claim if result and old @pace != (old self).target_pace() { @pace != old @pace }
  claim if result {
    @angle_to_pass() == (old self).angle_to_pass() - angle + half_turn
  }

  claim if not result { @angle_to_pass() == (old self).angle_to_pass() - angle }
  claim @angle == (old @angle + angle) % full_turn and @asked == old @asked

  // Each pass with the jumper in costs energy, while there's any left, and nothing else does.
  claim if result and has_jumper and old @energy > 0 {
    @energy < old @energy
  } else {
    @energy == old @energy
  }

  // Turners who want no change slow down only to their top pace, and then stay at it.
  claim if (old self).wants_no_change() {
    @wants_no_change()
      and @pace == if result { (old self).pace_kept_up() } else { old @pace }
      and (@is_at_top_pace() or not (old self).is_at_top_pace())
  }

  has_passed = angle >= @angle_to_pass()
  @angle = (@angle + angle) % full_turn
  if has_passed {
    @pace += (@target_pace() - @pace).clamp(-most_pace_change, most_pace_change)
    if has_jumper { @energy = max(@energy - @pace / pace_per_energy, 0) }
  }

  has_passed
}

// Takes note of a jump over the rope that has just passed. `gap` is the ticks since the one before,
// if there was one, and `late` is how many ticks after the pass it peaked.
pub fn Turners.watch_jump(edit self, gap: Int?, late: Int) {
  claim @pace == old @pace and @energy == old @energy and @swing() == (old self).swing()
  claim if late == 0 { @remembers_only_this_pace() } else { has_one_more_jump(old @asked, @asked) }

  // An early jump never calls for a slower pace, nor a late one for a faster, unless the jumper's
  // own rhythm does. A leap can be at most 5 ticks early, or it would have landed.
  claim if -5 <= late <= 0 and 0 <= (gap else 0) * @pace <= half_turn {
    @asked[@asked.size - 1] >= @pace
  }

  claim if late >= 0 and (gap else half_turn) * @pace >= half_turn {
    @asked[@asked.size - 1] <= @pace
  }

  // The jumps before an on-time one are forgotten, or they'd go on pulling the pace away.
  if late == 0 {
    @asked = List.filled(jumps_remembered, @pace)
    return
  }

  // Time is measured by the angle that the ropes turn in it, since the time between two passes
  // needn't be a whole number of ticks. The gap gives the jumper's rhythm, and a third of the
  // lateness is added to bring the ropes back under the middle of the jumps.
  rhythm = if gap is some(ticks) { ticks * @pace } else { half_turn }
  thirds = 3 * rhythm + late * @pace
  pace = (3 * half_turn * @pace + thirds / 2) / max(thirds, 1)
  @asked.push(pace.clamp(slowest_pace, fastest_pace))
  if @asked.size > jumps_remembered { _ = @asked.remove(0) }
}

// ---- Terms for claims about the turners at one moment ----

// The pace that they have now, as far as their energy lets them keep it up.
pub spec fn Turners.pace_kept_up(self) -> Int { min(@pace, top_pace(@energy)) }

pub spec fn Turners.is_at_top_pace(self) -> Bool { @pace >= top_pace(@energy) }

// Whether no jump that they remember calls for a change that they could make.
pub spec fn Turners.wants_no_change(self) -> Bool {
  every pace in @asked { pace == @pace or (pace > @pace and @is_at_top_pace()) }
}

// Whether they remember three jumps that each called for the pace that they have now, as they do
// just after an on-time one. It's one way to want no change.
pub spec fn Turners.remembers_only_this_pace(self) -> Bool {
  @asked.size == 3 and every pace in @asked { pace == @pace }
}

// ---- Terms for claims about how they change ----

// Whether one jump has been added to those remembered, in place of the oldest if there were three.
spec fn has_one_more_jump(before: [Pace], after: [Pace]) -> Bool {
  kept = if before.size < 3 { before } else { before[1..] }
  after.size == kept.size + 1 and after[..kept.size] == kept
}

// Whether a rope has passed the bottom between two states of the turners, at most a tick apart.
pub spec fn has_passed(before: Turners, after: Turners) -> Bool {
  (before.swing().angle < half_turn) != (after.swing().angle < half_turn)
}

// Whether the ropes have turned by no more than one tick's worth.
pub spec fn is_within_a_tick(before: Turners, after: Turners) -> Bool {
  (after.swing().angle - before.swing().angle).floor_mod(full_turn) <= before.pace
}

// The pace changes only at a pass. It then goes 1 to 3 nearer to the target that the turners had
// before that pass, unless it's there already.
pub spec fn is_gradual(before: Turners, after: Turners) -> Bool {
  (pace, target) = (before.pace, before.target_pace())
  if not has_passed(before, after) or pace == target {
    after.pace == pace
  } else if pace < target {
    pace < after.pace <= min(pace + 3, target)
  } else {
    max(pace - 3, target) <= after.pace < pace
  }
}

// The turners tire just when a rope passes with the jumper in, and they remember a jump just when
// the jumper is also in the air. One that's at its peak is on time, and replaces all the others.
pub spec fn follows_jumper(before: Turners, after: Turners, jumper: Jumper) -> Bool {
  is_for_jumper = has_passed(before, after) and (jumper.is_inside or jumper.move == :run_in)
  is_energy_right = if is_for_jumper and before.energy > 0 {
    after.energy < before.energy
  } else {
    after.energy == before.energy
  }

  is_memory_right = if is_for_jumper and jumper.is_in_the_air() {
    if jumper.is_at_the_peak() {
      after.remembers_only_this_pace()
    } else {
      has_one_more_jump(before.asked, after.asked)
    }
  } else {
    after.asked == before.asked
  }

  is_energy_right and is_memory_right
}
