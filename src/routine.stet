// One go at the ropes, from waiting outside them to a trip or a clean exit.
part routine_rules

import ./contact { Contact, find_contact, find_contact_on_the_way, is_clear_on_the_way }
import ./figure { Body, Motion }
import ./jumper { Jumper }
import ./moves { Move, air_ticks }
import ./ropes { Rope }
import ./scoring
import ./turners { Pace, Turners, follows_jumper, has_passed, is_gradual, is_within_a_tick }

pub type Outcome = playing | tripped(Contact) | clean

// A move that was finished. `lateness` has an entry for each rope that it cleared, which is how
// many ticks after the rope's pass the leap peaked.
pub data Step { move: Move, started: Int, lateness: List<Int>, pace: Pace, points: Size }

// In one tick a rope can travel further than a foot is wide, so it's moved in steps of this angle,
// which is less than one dot at the widest swing.
const sweep_step = 20

// A key that's pressed in a move's last few ticks starts the next move as that one ends.
const early_key_ticks = 5

pub type Routine {
  pub readonly jumper: Jumper,
  pub readonly body: Body,
  pub readonly turners: Turners,
  pub readonly outcome: Outcome = :playing,
  // These are shared, since the forecast copies a go hundreds of times for one key.
  pub readonly steps: List<Frozen<Step>> = [],
  // The ticks since this go began, and the one at which the last jump over a rope peaked.
  pub readonly clock: Int = 0,
  last_peak: Int? = none,
  // The lateness of the current move's leaps so far.
  lateness: List<Int> = [],
  next_move: Move? = none,
}
  // The body is that of the jumper as they are now, unless a trip has stopped it on the way there.
  claim @outcome is :tripped(_) or identical(@body, figure.body(@jumper.as_seen()))
  // A key is kept only during a move, and only if its own can start where that one lands.
  claim if @next_move is some(next) {
    @jumper.move is not none and @jumper.landed().refusal(next) is none
  }

  // A trip is at a dot of both a rope and the body, for as long as they're left on the screen.
  claim if @outcome is :tripped(contact) {
    @turners.swing().fills(contact.rope, contact.dot) and @body.has(contact.dot)
  }

pub fn Routine.new(turners: Turners) -> Routine {
  // Nothing is under way, waiting or at stake.
  claim result.outcome is :playing and result.turners == turners
  claim not result.jumper.is_inside and result.jumper.move is none and result.next_move is none
  claim result.steps.is_empty() and result.lateness.is_empty()
  claim if turners.asked.is_empty() { result.turners.wants_no_change() }

  jumper = Jumper.new()
  Routine { jumper, body: figure.body(jumper), turners }
}

// What a clean exit would bank.
pub fn Routine.points(self) -> Int { @steps.sum(step => step.points) }

// Starts a move, or keeps it for when the one that's nearly over has ended. Nothing follows the run
// out, which ends the go.
pub fn Routine.press(edit self, move: Move) {
  // A key can't trip the jumper, score, steer the turners or cut a move short.
  claim @outcome == old @outcome and @steps == old @steps and @turners == old @turners
  claim identical(@body, old @body) and @jumper.as_seen() == (old @jumper).as_seen()
  claim @lateness == old @lateness
  claim if old @jumper.move is not none { @jumper == old @jumper }

  // A key is kept in a move's last 5 ticks, if its own is allowed where that lands. Otherwise
  // it starts its move, or is refused. A refusal changes nothing.
  claim if old @outcome is not :playing {
    succeeds and identical(self, old self)
  } else if old @jumper.move is some(current)
      and current is not :run_out
      and old @jumper.elapsed >= current.ticks - 5
      and (old @jumper).landed().refusal(move) is none {
    succeeds and @next_move == move
  } else if (old @jumper).refusal(move) is none {
    succeeds and @jumper.move == move and @jumper.elapsed == 0 and @next_move == old @next_move
  } else {
    fails and identical(self, old self)
  }

  if @outcome is not :playing { return }
  if @jumper.move is some(current)
      and current is not :run_out
      and current.ticks - @jumper.elapsed <= early_key_ticks {
    if @jumper.landed().refusal(move) is some(reason) { fail reason }
    @next_move = move
  } else {
    @jumper.start(move)
  }
}

// Whether the jumper is between the ropes, or on the way there.
pub fn Routine.is_jumping(self) -> Bool { @jumper.is_inside or @jumper.move == :run_in }

// A rope has just passed the bottom. If that was under a leap, the turners take note.
fn Routine.note_pass(edit self) {
  move = @jumper.move else return
  aloft = move.time_aloft(@jumper.elapsed) else return
  late = air_ticks / 2 - aloft
  peak = @clock + late
  @turners.watch_jump(@last_peak.map(earlier => peak - earlier), late)
  @last_peak = peak
  @lateness.push(late)
}

// Adds a move that has just ended to the routine. It scores only if a rope went under it.
fn Routine.record(edit self, move: Move) {
  claim has_recorded(old self, self, move)

  lateness = replace(edit @lateness, [])
  previous = @steps.last_where(step => step.points > 0)?.move
  points = if lateness.is_empty() { 0 } else { scoring.points(move, @jumper.spot, previous) }
  step = Step { move, started: @clock - move.ticks, lateness, pace: @turners.pace, points }
  @steps.push(Frozen.of(step))
}

// Turns the ropes for one tick. If one meets the body, they stop right there, so the screen shows
// the touch.
fn Routine.sweep(edit self) -> Contact? {
  require @outcome is :playing

  claim result == find_contact(@turners.swing(), @body)
  claim if result is none {
    every rope: Rope { @turners.swing().dots(rope).all(dot => not @body.has(dot)) }
  }

  claim is_gradual(old @turners, @turners) and follows_jumper(old @turners, @turners, @jumper)
  claim if result is none {
    @turners.swing().angle == ((old @turners).swing().angle + old @turners.pace) % ropes.full_turn
  }

  claim is_within_a_tick(old @turners, @turners) and notes_leap(old self, self)
  claim @jumper == old @jumper and @outcome == old @outcome and @steps == old @steps
  claim keeps_pace_after_on_time_jump(old self, self)

  var left = @turners.pace
  loop {
    // A tick is too short for a second pass.
    invariant 0 <= left <= old @turners.pace
    invariant @turners.swing().angle
      == ((old @turners).swing().angle + old @turners.pace - left) % ropes.full_turn
    invariant is_gradual(old @turners, @turners) and follows_jumper(old @turners, @turners, @jumper)
    invariant notes_leap(old self, self) and keeps_pace_after_on_time_jump(old self, self)

    contact = find_contact(@turners.swing(), @body)
    if contact is not none or left == 0 { return contact }
    step = min(left, sweep_step)
    left -= step
    if @turners.turn(step, @is_jumping()) and @is_jumping() { @note_pass() }
  }
}

// Moves the body on by one tick, and then the ropes. routine_rules.stet spells out these claims.
pub fn Routine.tick(edit self) {
  // A go that has ended stays as it is. In any other, only a rope trips the jumper, moves keep
  // their time, and the ropes turn by the pace that was shown.
  claim if old @outcome is not :playing { identical(self, old self) }
  claim if old @outcome is :playing { trips_just_at_a_touch(old self, self) }
  claim if old @outcome is :playing { moves_take_their_ticks(old self, self) }
  claim if old @outcome is :playing { starts_only_a_kept_move(old self, self) }
  claim turns_ropes_by_the_pace(old self, self)

  // Points come only from a move that has ended.
  claim scores_only_as_a_move_ends(old self, self)

  // The turners change their pace gradually, and only for the jumper or because they're tired.
  claim is_gradual(old @turners, @turners)
  claim follows_jumper(old @turners, @turners, @jumper.as_seen())
  claim keeps_pace_after_on_time_jump(old self, self)

  if @outcome is not :playing { return }
  @clock += 1
  ended = @jumper.tick()
  kept = if ended is none { none } else { @next_move.take() }
  posed = figure.body(@jumper)
  if find_contact_on_the_way(@turners.swing(), Motion.new(@body, posed)) is some((contact, body)) {
    // The body stops right there, so the screen shows the touch.
    (@outcome, @body) = (:tripped(contact), body)
    return
  }

  @body = posed
  if @sweep() is some(contact) {
    @outcome = :tripped(contact)
    return
  }

  move = ended else return
  if @jumper.is_inside or move is :run_out { @record(move) }
  if move is :run_out {
    @outcome = :clean
  } else if kept is some(next) {
    @jumper.start(next) catch _ { panic("a key is kept only if its move can start") }
  }
}

// The go one tick on. The forecast makes each of its columns with this, and claims use it since
// they can't call a method that edits.
pub fn Routine.after_tick(self) -> Routine {
  var next = copy self
  next.tick()
  next
}

// The go as a key would leave it. It fails if the key is refused.
pub fn Routine.after_press(self, move: Move) -> Routine {
  var next = copy self
  next.press(move)
  next
}
