// The playground, seen from the side and from the end.
import extra/tui
import ./jumper { last_spot, spot_spacing }
import ./picture { Ink, Picture }
import ./ropes { Dot, Rope, Swing, half_span }
import ./routine { Routine }
import ./scoring

// The pictures' sizes in characters, and how many dots each has to the left of the middle.
const picture_rows = 12
const side_columns = 48
const side_middle = 48
const end_columns = 31
const end_middle = 36

// The pictures, and the ground below them.
pub const rows = picture_rows + 1

// The screen column where the view from the end starts.
const end_left = side_columns + 1

table rope_ink(rope: Rope, is_near: Bool) -> Ink {
  :blue   | true  => :blue
  :blue   | false => :far_blue
  :orange | true  => :orange
  :orange | false => :far_orange
}

// Draws the turner whose hands are at the right-hand end if `sign` is 1, or the left if it's -1.
fn draw_turner(edit picture: Picture, swing: Swing, sign: Int) {
  hips = side_middle + sign * (half_span + 7)
  shoulders = hips - sign
  for width in 0..2 {
    picture.line((hips - 2, 0), (hips - sign * width, 12), :turner)
    picture.line((hips + 2, 0), (hips - sign * width, 12), :turner)
    picture.line((hips - sign * width, 12), (shoulders - sign * width, 24), :turner)
  }

  for row, reach in [1, 2, 2, 2, 1] {
    picture.line((shoulders - reach, 25 + row), (shoulders + reach, 25 + row), :turner)
  }

  for rope in Rope.all {
    hand = swing.dot(rope, sign * half_span)
    picture.line((shoulders, 22), (side_middle + hand.x + sign, hand.y), :turner)
  }
}

// A rope is dimmer while it's on the far side.
fn side_view(swing: Swing, body: Set<Dot>) -> Picture {
  var picture = Picture.new(side_columns, picture_rows)
  for sign in [-1, 1] { draw_turner(edit picture, swing, sign) }
  for rope in Rope.all {
    for dot in swing.dots(rope) {
      picture.plot(side_middle + dot.x, dot.y, rope_ink(rope, dot.z <= 0))
    }
  }

  for dot in body { picture.plot(side_middle + dot.x, dot.y, :jumper) }
  picture
}

// Shows each rope from the nearer turner as far as the jumper, who can only touch the bright part.
// The dotted circle is the path of that part.
fn end_view(swing: Swing, body: Set<Dot>) -> Picture {
  var picture = Picture.new(end_columns, picture_rows)
  places = body.map(dot => dot.x)
  left = places.min() else panic("the body has dots")
  right = places.max() else panic("the body has dots")
  middle = (left + right) / 2
  for angle in 0..ropes.full_turn by 100 {
    dot = Swing { ..swing, angle }.dot(:blue, middle)
    picture.plot(end_middle + dot.z, dot.y, :faint)
  }

  for rope in Rope.all {
    for dot in swing.dots(rope) {
      is_level = left <= dot.x <= right
      if is_level or (dot.x < middle) == (middle < 0) {
        picture.plot(end_middle + dot.z, dot.y, rope_ink(rope, is_level))
      }
    }
  }

  for dot in body { picture.plot(end_middle + dot.z, dot.y, :jumper) }
  picture
}

// Draws both views from row `top`, with the ground below them. Their titles go in the top corners,
// which the ropes don't reach.
pub fn draw(edit frame: tui.Frame, top: Int, routine: Routine) {
  swing = routine.turners.swing()
  body = routine.body.dots()
  var side = side_view(swing, body), end = end_view(swing, body)
  if routine.outcome is :tripped(contact) {
    side.plot(side_middle + contact.dot.x, contact.dot.y, :contact)
    end.plot(end_middle + contact.dot.z, contact.dot.y, :contact)
  }

  faint = Ink.faint.style()
  frame.put(1, top, "from the side", faint)
  frame.put(end_left, top, "from the end", faint)
  side.put_on(edit frame, 0, top)
  end.put_on(edit frame, end_left, top)

  ground = top + picture_rows
  frame.put(0, ground, "▔".repeat(side_columns), faint)
  frame.put(end_left, ground, "▔".repeat(end_columns), faint)
  for spot in -last_spot..=last_spot {
    style = if spot == routine.jumper.spot { Ink.jumper.style() } else { faint }
    column = side_middle / 2 - 1 + (spot * spot_spacing + spot.sign()) / 2
    frame.put(column, ground, "x{scoring.multiplier(spot)}", style)
  }
}
