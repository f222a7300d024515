// A lane for each key, with a column for each tick. It has a mark wherever the key is safe, and the
// marks and the ropes' passes slide along it toward the present.
import extra/tui
import ./forecast { Forecast, Mark, ticks_ahead }
import ./keys { enter_move }
import ./moves { Move }
import ./picture { Ink }
import ./ropes { Rope, half_turn }
import ./routine { Routine }
import ./scoring
import ./turners { Turners }

// The screen column for the present tick.
const now_column = 31

// `move` is what the key would do now.
data Lane { key: Text, move: Move }

fn lanes(routine: Routine) -> List<Lane> {
  [
    Lane { key: "Enter", move: enter_move(routine) },
    Lane { key: "Space", move: :hop },
    Lane { key: "←", move: :hop_left },
    Lane { key: "→", move: :hop_right },
    Lane { key: "T", move: :turn },
    Lane { key: "H", move: :handspring },
  ]
}

// Enter can change from the run in to the run out within its lane, but is only one at any tick.
fn Lane.moves(self) -> List<Move> {
  if @move is :run_in | :run_out { [:run_in, :run_out] } else { [@move] }
}

// The coming passes, as the ticks until each one and its rope, supposing that the pace holds.
fn passes(turners: Turners) -> List<(Int, Rope)> {
  var found = List<(Int, Rope)>(), angle = turners.angle_to_pass()
  while angle <= ticks_ahead * turners.pace {
    is_blue = (turners.swing().angle + angle) / half_turn % 2 == 0
    found.push((angle.ceil_div(turners.pace), if is_blue { :blue } else { :orange }))
    angle += half_turn
  }

  found
}

// The way in and the way out take the color of the rope to jump.
table leap_ink(move: Move) -> Ink {
  :run_in  => :far_orange
  :run_out => :far_blue
  else     => :turner
}

table glyph(mark: Mark) -> Str? {
  :blank   => none
  :safe    => "▆"
  :on_time => "●"
}

fn draw_lane(edit frame: tui.Frame, row: Int, lane: Lane, routine: Routine, marks: Forecast) {
  jumper = routine.jumper
  is_under_way = lane.moves().any(move => jumper.move == move)
  is_lit = is_under_way or jumper.refusal(lane.move) is none

  points = scoring.base_points(lane.move)
  worth = if points > 0 { "{points}" } else { "" }
  label = lane.key.pad_end(6) + lane.move.title.pad_end(12) + "{lane.move.ticks}"
  label_style = if is_lit { tui.Style { bold: is_under_way } } else { Ink.faint.style() }
  frame.put(1, row, label + worth.pad_start(7), label_style)

  for move in lane.moves() {
    for ahead in 0..=ticks_ahead {
      shown = glyph(marks.mark(move, ahead)) else continue
      frame.put(now_column + ahead, row, shown, leap_ink(move).style())
    }
  }
}

// Fills seven rows. Each pass is marked with its rope's initial, for a screen with no color.
pub fn draw(edit frame: tui.Frame, top: Int, routine: Routine, marks: Forecast) {
  frame.put(1, top, "key   move     ticks points", Ink.faint.style())
  shown = lanes(routine)
  for at in 0..=shown.size { frame.put(now_column, top + at, "│", Ink.faint.style()) }
  for (ahead, rope) in passes(routine.turners) {
    (initial, ink) = if rope is :blue { ("B", Ink.blue) } else { ("O", Ink.orange) }
    frame.put(now_column + ahead, top, initial, ink.style())
    for at in 0..shown.size {
      frame.put(now_column + ahead, top + 1 + at, "┃", ink.style())
    }
  }

  // The marks come last, so that nothing hides one.
  for at, lane in shown { draw_lane(edit frame, top + 1 + at, lane, routine, marks) }
}
