// The timing of a routine that has been banked.
import extra/term_ui as ui
import extra/tui
import ./moves { air_ticks }
import ./picture { Ink }
import ./routine { Step }
import ./turners { ticks_per_second }

fn seconds(ticks: Int) -> Text { "{(F64(ticks) / F64(ticks_per_second)).to_fixed(1)}s" }

fn in_words(late: Int) -> Text {
  if late < 0 { "{-late} early" } else if late > 0 { "{late} late" } else { "on time" }
}

// A scale with a mark for each leap. One that's any further out wouldn't have been in the air.
fn gauge(lateness: [Int]) -> Text {
  var scale = ""
  for late in 1 - air_ticks / 2..air_ticks / 2 {
    scale.add(if lateness.has(late) { "●" } else if late == 0 { "│" } else { "·" })
  }

  scale
}

// A routine runs from the start of the run in to the end of the run out.
fn summary(steps: [Frozen<Step>]) -> Text {
  last = steps.last() else panic("a routine has a way in and out")
  length = last.started + last.move.ticks - steps[0].started
  leaps = steps.flat_map(step => step.lateness)
  cleared = "{leaps.size.with_noun("rope", "ropes")} jumped in {seconds(length)}"
  if leaps.is_empty() { return "{cleared}." }
  error = F64(leaps.sum(late => late.abs())) / F64(leaps.size)
  "{cleared}: {leaps.count(late => late == 0)} on time, and {error.to_fixed(1)} ticks off on average."
}

const heading = "   time  move        ticks  early│late   leaps              pace  points"

fn row(step: Step, routine_started: Int) -> Text {
  leaps: Text = if step.lateness.is_empty() {
    "no rope"
  } else {
    step.lateness.map(in_words).join(", ")
  }

  columns = [
    seconds(step.started - routine_started).pad_start(7),
    step.move.title.pad_end(10),
    "{step.move.ticks}".pad_start(5),
    gauge(step.lateness),
    leaps.pad_end(17),
    "{step.pace}".pad_start(4),
    "{step.points}".pad_start(6),
  ]

  columns.join("  ")
}

fn row_style(step: Step) -> tui.Style {
  if step.lateness.is_empty() { return tui.Style { dim: true } }
  is_neat = step.lateness.all(late => late.abs() <= 1)
  tui.Style { color: if is_neat { :green } else { :usual } }
}

// Fills its part of the screen, with a list that scrolls.
pub fn show(steps: [Frozen<Step>]) {
  ui.label(" {summary(steps)}")
  ui.label("")
  ui.label(heading, style: Ink.faint.style())
  ui.scroll_list("steps", steps.size, at => {
    ui.label(row(steps[at].value, steps[0].started), style: row_style(steps[at].value))
  })
}
