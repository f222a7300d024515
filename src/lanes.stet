// A lane for each move, with a column for each tick. It shows when the move would be in the air if
// it were started now, and the ropes' passes slide along it toward the present.
import extra/tui
import ./moves { Move }
import ./picture { Ink }
import ./ropes { Rope, half_turn }
import ./routine { Routine }
import ./scoring
import ./turners { Turners }

// The screen column for the present tick, and how many ticks ahead the lanes show.
const now_column = 31
const ticks_shown = 47

data Lane { key: Text, move: Move }

fn lanes(routine: Routine) -> List<Lane> {
  side_hop: Move = if routine.jumper.move == :hop_left { :hop_left } else { :hop_right }
  [
    Lane { key: "Enter", move: if routine.jumper.is_inside { :run_out } else { :run_in } },
    Lane { key: "Space", move: :hop },
    Lane { key: "← →", move: side_hop },
    Lane { key: "T", move: :turn },
    Lane { key: "H", move: :handspring },
  ]
}

// The coming passes, as the ticks until each one and its rope, supposing that the pace holds.
fn passes(turners: Turners) -> List<(Int, Rope)> {
  var found = List<(Int, Rope)>(), angle = turners.angle_to_pass()
  while angle <= ticks_shown * turners.pace {
    is_blue = (turners.swing().angle + angle) / half_turn % 2 == 0
    found.push((angle.ceil_div(turners.pace), if is_blue { :blue } else { :orange }))
    angle += half_turn
  }

  found
}

// The way in and the way out take the color of the rope to jump.
table leap_ink(move: Move) -> Ink {
  :run_in  => :far_orange
  :run_out => :far_blue
  else     => :turner
}

fn draw_lane(edit frame: tui.Frame, row: Int, lane: Lane, routine: Routine) {
  move = lane.move
  jumper = routine.jumper
  is_under_way = jumper.move == move

  // If there's no room for a side hop one way, there is the other.
  is_ready = if move is :hop_right { jumper.move is none } else { jumper.refusal(move) is none }
  is_lit = is_under_way or is_ready

  points = scoring.base_points(move)
  worth = if points > 0 { "{points}" } else { "" }
  label = lane.key.pad_end(6) + move.title.pad_end(12) + "{move.ticks}" + worth.pad_start(7)
  label_style = if is_lit { tui.Style { bold: is_under_way } } else { Ink.faint.style() }
  frame.put(1, row, label, label_style)
  frame.put(now_column, row, "│", Ink.faint.style())

  elapsed = if is_under_way { jumper.elapsed } else { 0 }
  style = if is_lit { leap_ink(move).style() } else { Ink.faint.style() }
  for ahead in 1..=move.ticks - elapsed {
    is_aloft = move.time_aloft(elapsed + ahead) is not none
    frame.put(now_column + ahead, row, if is_aloft { "▆" } else { "▁" }, style)
  }
}

// Fills six rows. Each pass is marked with its rope's initial, for a screen with no color.
pub fn draw(edit frame: tui.Frame, top: Int, routine: Routine) {
  frame.put(1, top, "key   move     ticks points", Ink.faint.style())
  shown = lanes(routine)
  for at, lane in shown { draw_lane(edit frame, top + 1 + at, lane, routine) }
  for (ahead, rope) in passes(routine.turners) {
    (initial, ink) = if rope is :blue { ("B", Ink.blue) } else { ("O", Ink.orange) }
    frame.put(now_column + ahead, top, initial, ink.style())
    for at in 0..shown.size {
      frame.put(now_column + ahead, top + 1 + at, "┃", ink.style())
    }
  }
}
