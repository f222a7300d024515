import ./figure
import ./helpers { enter_at, perform_in_time }
import ./jumper { Jumper }
import ./moves { Move }
import ./turners { Turners }

// Reads a dot back from the screen, and returns its color if it's there.
fn color_at(frame: tui.Frame, across: Int, up: Int) -> tui.Color? {
  var column = 0
  for run in frame.runs()[picture_rows - 1 - up / 4] {
    for glyph in run.text.chars {
      if column == across / 2 {
        number = [[7, 3, 2, 1], [8, 6, 5, 4]][across % 2][up % 4]  // as braille numbers its dots
        is_raised = 0x2800 <= Int(glyph) <= 0x28ff and ((Int(glyph) >> (number - 1)) & 1) == 1
        return if is_raised { run.style.color } else { none }
      }

      column += 1
    }
  }

  none
}

fn drawn(routine: Routine) -> tui.Frame {
  var frame = tui.Frame.new((80, 24))
  draw(edit frame, 0, routine)
  frame
}

test "both views show the body, and a trip where a rope touches it" (steps: List<(Move, u8)>) {
  var routine = Routine.new(Turners.new())
  enter_at(edit routine, steps.size % 7 - 3)
  for (move, timing) in steps.first_items(4) {
    if routine.jumper.refusal(move) is none and move is not :run_out {
      perform_in_time(edit routine, move, late: Int(timing) % 13 - 6)
    }

    _ = drawn(routine)
  }

  helpers.wait(edit routine, 30)
  :tripped(contact) = routine.outcome else panic("standing still didn't trip")
  expect routine.body.has(contact.dot)
  expect routine.turners.swing().dots(contact.rope).has(contact.dot)

  frame = drawn(routine)
  expect color_at(frame, side_middle + contact.dot.x, contact.dot.y) == Ink.contact.color
  expect color_at(frame, 2 * end_left + end_middle + contact.dot.z, contact.dot.y)
    == Ink.contact.color
}

test "every dot that could cause a trip is on the screen" {
  var routine = Routine.new(Turners.new())
  enter_at(edit routine, each(-3, 0))
  helpers.wait(edit routine, each(0, 7))
  frame = drawn(routine)
  ropes_dots = Rope.all.flat_map(rope => routine.turners.swing().dots(rope))
  for dot in ropes_dots + routine.body.dots().keys() {
    expect color_at(frame, side_middle + dot.x, dot.y) is not none
    if routine.body.dots().any(part => part.x == dot.x) {
      expect color_at(frame, 2 * end_left + end_middle + dot.z, dot.y) is not none
    }
  }
}

test "between the turners, the side view has the ropes' dots and the body's, and no others" {
  var routine = Routine.new(Turners.new(each(700, 1000)))
  enter_at(edit routine, each(-3, 1))
  helpers.wait_for(edit routine, :handspring, late: 3)
  routine.press(:handspring)
  for _ in 0..12 {
    helpers.wait(edit routine, 5)
    frame = drawn(routine)
    dots =
      Rope.all.flat_map(rope => routine.turners.swing().dots(rope)) + routine.body.dots().keys()
    filled = Set.of(dots.map(dot => (dot.x, dot.y)))
    for y in 0..4 * picture_rows {
      for x in -half_span..=half_span {
        expect (color_at(frame, side_middle + x, y) is not none) == filled.has((x, y))
      }
    }

    // The end view has all of those that are level with the body.
    level = Set.of(routine.body.dots().map(dot => dot.x))
    for dot in dots.filter(dot => level.has(dot.x)) {
      expect color_at(frame, 2 * end_left + end_middle + dot.z, dot.y) is not none
    }
  }

  expect routine.outcome is :tripped(_)
}

test "the ropes fit in both views at every angle" {
  body = figure.body(Jumper.new()).dots()
  for angle in 0..ropes.full_turn {
    swing = Swing { angle, bow: ropes.most_bow }
    expect side_view(swing, body) succeeds
    expect end_view(swing, body) succeeds
  }
}

test "the ropes never reach the titles" {
  for angle in 0..ropes.full_turn by 10 {
    shown = drawn(Routine.new(helpers.turned_to(Turners.new(), angle))).text()
    expect shown.contains("from the side") and shown.contains("from the end")
  }
}

// Does a move with no ropes to trip on, and checks each tick of it.
fn expect_in_view(edit jumper: Jumper, move: Move) {
  jumper.start(move)
  swing = Turners.new().swing()
  for _ in 0..move.ticks {
    _ = jumper.tick()
    body = figure.body(jumper).dots()
    expect side_view(swing, body) succeeds
    expect end_view(swing, body) succeeds
  }
}

test "every move fits in both views, from every spot and facing either way" {
  var jumper = Jumper.new()
  for move in helpers.side_hops_to(each(-3..=3)) { expect_in_view(edit jumper, move) }
  expect_in_view(edit jumper, :run_in)
  for _ in 0..2 {
    for move in Move.all {
      var trial = copy jumper
      if trial.refusal(move) is none { expect_in_view(edit trial, move) }
    }

    expect_in_view(edit jumper, :turn)
  }
}
