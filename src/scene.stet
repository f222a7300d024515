// The playground, seen from the side and from the end.
import extra/tui
import ./picture { Ink, Picture }
import ./ropes { Along, Rope, Swing }

// The pictures' sizes in characters, and how many dots each has to the left of the middle.
const picture_rows = 12
const side_columns = 48
const side_middle = 48
const end_columns = 31
const end_middle = 36

// The screen column where the view from the end starts.
const end_left = side_columns + 1

table rope_ink(rope: Rope, is_near: Bool) -> Ink {
  :blue   | true  => :blue
  :blue   | false => :far_blue
  :orange | true  => :orange
  :orange | false => :far_orange
}

// A rope is dimmer while it's on the far side.
fn side_view(swing: Swing) -> Picture {
  var picture = Picture.new(side_columns, picture_rows)
  for rope in Rope.all {
    for dot in swing.dots(rope) {
      picture.plot(side_middle + dot.x, dot.y, rope_ink(rope, dot.z <= 0))
    }
  }

  picture
}

// Shows the ropes from the nearer turner as far as `x`, and the circle that they sweep there.
fn end_view(swing: Swing, x: Along) -> Picture {
  var picture = Picture.new(end_columns, picture_rows)
  for angle in 0..ropes.full_turn by 100 {
    dot = Swing { ..swing, angle }.dot(:blue, x)
    picture.plot(end_middle + dot.z, dot.y, :faint)
  }

  for rope in Rope.all {
    for dot in swing.dots(rope) {
      if dot.x.abs() >= x.abs() {
        picture.plot(end_middle + dot.z, dot.y, rope_ink(rope, true))
      }
    }
  }

  picture
}

// Draws both views, with their titles on row `top` and the ground below them.
pub fn draw(edit frame: tui.Frame, top: Int, swing: Swing) {
  faint = Ink.faint.style()
  frame.put(1, top, "from the side", faint)
  frame.put(end_left, top, "from the end", faint)
  side_view(swing).put_on(edit frame, 0, top + 1)
  end_view(swing, 0).put_on(edit frame, end_left, top + 1)

  ground = top + 1 + picture_rows
  frame.put(0, ground, "▔".repeat(side_columns), faint)
  frame.put(end_left, ground, "▔".repeat(end_columns), faint)
}
