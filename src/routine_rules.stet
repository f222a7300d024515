// The rules that the claims in routine.stet state. None of this is run. Most of them compare a go
// `before` a tick with the same go `after` it.
part of routine

// ---- Trips ----

// The body that trips is the jumper's new pose, or one on the way to it from the last. Without a
// trip, none of those met a rope, and no rope is left touching the body. Routine's own claim says
// that a trip is at a dot of both.
spec fn trips_just_at_a_touch(before: Routine, after: Routine) -> Bool {
  next = before.jumper.after_tick()
  motion = Motion.new(before.body, figure.body(next))
  if after.outcome is :tripped(_) {
    after.jumper == next
      and (identical(after.body, figure.body(next)) or motion.passes_through(after.body))
  } else {
    after.jumper.as_seen() == next
      and is_clear_on_the_way(before.turners.swing(), motion)
      and every rope: Rope {
        after.turners.swing().dots(rope).all(dot => not after.body.has(dot))
      }
  }
}

// ---- Moves ----

// A move that has ticks left goes on by exactly one, and any other ends. An exit is clean just when
// the run out reaches its last tick with no trip.
spec fn moves_take_their_ticks(before: Routine, after: Routine) -> Bool {
  (was, now) = (before.jumper, after.jumper)
  has_run_out = was.move == :run_out and was.elapsed + 1 == Move.run_out.ticks
  is_exit_right = after.outcome is :tripped(_) or (after.outcome is :clean) == has_run_out
  is_move_right = match was.move {
    none => true
    some(move) if was.elapsed + 1 < move.ticks =>
      now.move == move and now.elapsed == was.elapsed + 1
    some(_) => now.elapsed == 0 and (now.move is none or now.move == before.next_move)
  }

  is_exit_right and is_move_right
}

// No move starts by itself. A kept key waits for the move to end, and then always starts its own,
// unless the go has ended.
spec fn starts_only_a_kept_move(before: Routine, after: Routine) -> Bool {
  if after.outcome is not :playing { return true }
  landed = before.jumper.after_tick()
  if before.jumper.move is none or landed.move is not none {
    after.jumper == landed and after.next_move == before.next_move
  } else if before.next_move is some(next) {
    after.jumper.move == next and after.next_move is none
  } else {
    after.jumper.move is none and after.next_move is none
  }
}

// ---- Points ----

// Points are put at stake only as a move ends between the ropes, or on the way out of them.
spec fn scores_only_as_a_move_ends(before: Routine, after: Routine) -> Bool {
  if before.outcome is :playing
      and after.outcome is not :tripped(_)
      and before.jumper.move is some(move)
      and before.jumper.elapsed + 1 == move.ticks
      and before.is_jumping() {
    has_recorded(before, after, move)
  } else {
    after.steps == before.steps and notes_leap(before, after)
  }
}

// Whether the latest trick that scored was the same one as `move`.
spec fn is_repeat(steps: [Frozen<Step>], move: Move) -> Bool {
  any at, step in steps {
    step.points > 0
      and step.move.title == move.title
      and every later in at + 1..steps.size { steps[later].points == 0 }
  }
}

// Whether `after` is `before` with one more step, for a move that has just ended.
spec fn has_recorded(before: Routine, after: Routine, move: Move) -> Bool {
  step = after.steps.last() else return false
  full = scoring.base_points(move) * scoring.multiplier(after.jumper.spot)
  earned = if is_repeat(before.steps, move) { full / 2 } else { full }
  after.steps == before.steps + [step]
    and step.move == move
    and step.lateness == before.lateness
    and after.lateness.is_empty()
    and step.points == if step.lateness.is_empty() { 0 } else { earned }
}

// A move is credited with a rope just when one passes under its leap.
spec fn notes_leap(before: Routine, after: Routine) -> Bool {
  jumper = after.jumper
  if has_passed(before.turners, after.turners) and after.is_jumping() and jumper.is_in_the_air() {
    after.lateness.size == before.lateness.size + 1
  } else {
    after.lateness == before.lateness
  }
}

// ---- The pace ----

// Unless a trip stops them, the ropes turn by just the pace that was shown. They never run ahead of
// that to catch the jumper.
spec fn turns_ropes_by_the_pace(before: Routine, after: Routine) -> Bool {
  (was, now) = (before.turners, after.turners)
  is_stopped = before.outcome is not :playing or after.outcome is :tripped(_)
  is_within_a_tick(was, now)
    and (is_stopped or now.swing().angle == (was.swing().angle + was.pace) % ropes.full_turn)
}

// After a jump that's on time, the turners want no change until one is early or late. While they
// want none, the pace changes only when they're too tired to keep it up.
spec fn keeps_pace_after_on_time_jump(before: Routine, after: Routine) -> Bool {
  (was, now) = (before.turners, after.turners)
  is_on_time = after.lateness == before.lateness + [0]
  has_jumped = after.lateness.size > before.lateness.size
  is_pace_held = now.pace == was.pace or now.pace == was.pace_kept_up()
  (now.wants_no_change() or not is_on_time)
    and (not was.wants_no_change() or (is_pace_held and (now.wants_no_change() or has_jumped)))
}
