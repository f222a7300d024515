// The search for a dot where a rope meets the jumper's body.
import ./figure { Body, Bounds, Motion }
import ./ropes { Dot, Rope, Swing, half_span }

pub data Contact { rope: Rope, dot: Dot }

// Finds a dot of `rope` that's within `bounds` and is wanted. Most of the rope isn't looked at.
fn find_dot(swing: Swing, rope: Rope, bounds: Bounds, is_wanted: fn(Dot) -> Bool) -> Dot? {
  curve = swing.curve(rope)
  for x in max(bounds.low.x, -half_span)..min(bounds.high.x, half_span) + 1 {
    dot = curve.dot(x)
    if bounds.has(dot) and is_wanted(dot) { return dot }
  }

  none
}

// Finds a dot that a rope and the body both fill.
pub fn find_contact(swing: Swing, body: Body) -> Contact? {
  claim if result is some(contact) {
    swing.fills(contact.rope, contact.dot) and body.has(contact.dot)
  }

  claim if result is none {
    every rope: Rope { swing.dots(rope).all(dot => not body.has(dot)) }
  }

  if find_dot(swing, :blue, body.bounds, dot => body.has(dot)) is some(dot) {
    return Contact { rope: :blue, dot }
  }

  Contact { rope: :orange, dot: try find_dot(swing, :orange, body.bounds, dot => body.has(dot)) }
}

// Whether neither rope has a dot within `bounds`.
fn is_out_of_reach(swing: Swing, bounds: Bounds) -> Bool {
  find_dot(swing, :blue, bounds, _ => true) is none
    and find_dot(swing, :orange, bounds, _ => true) is none
}

// No stage of a motion meets a rope that's out of reach of its box.
pub proof fn out_of_reach_is_clear(swing: Swing, motion: Motion, stage: Int) {
  claim if is_out_of_reach(swing, motion.bounds) {
    if find_contact(swing, motion.body_at(stage)) returns contact { contact is none }
  }
}

// Finds where the body first meets a rope on its way to its next pose, and how it looks there.
pub fn find_contact_on_the_way(swing: Swing, motion: Motion) -> (Contact, Body)? {
  claim if result is some((contact, body)) {
    find_contact(swing, body) == contact and motion.passes_through(body)
  }

  claim if result is none { is_clear_on_the_way(swing, motion) }

  if is_out_of_reach(swing, motion.bounds) { return none }
  for stage in 1..motion.stages() {
    body = motion.body_at(stage)
    if find_contact(swing, body) is some(contact) { return (contact, body) }
  }

  none
}

// Whether no pose between the two ends of a motion meets a rope.
pub spec fn is_clear_on_the_way(swing: Swing, motion: Motion) -> Bool {
  is_out_of_reach(swing, motion.bounds)
    or every stage in 1..motion.stages() { find_contact(swing, motion.body_at(stage)) is none }
}
