// How to play. This is the first screen, and it comes back whenever the game is paused.
import extra/term_ui as ui
import extra/tui
import ./picture { Ink }

const rules = """
  Two ropes turn opposite ways. Run in, string tricks together between their
  passes, and run out again. A clean exit banks your points, and a trip loses
  the ones at stake. You have three goes.

    Enter   run in over the orange rope (O), or out over the blue one (B)
    Space   hop
    ← →     side hop to the next spot, inside the ropes or before you go in
    T       turn, to face the other way
    H       handspring, two spots forward and usually over two passes

  Each key has a lane, whose marks slide left to a line:  │  ▆▆▆▆●▆▆▆▆▆ ┃
  Press while a mark is on the line, and that move is safe. The dot is on time.
  If a move trips, you're told how early or late it was. After any trip, R goes
  back to practice at half speed. That banks nothing, and N leaves it.

  The turners follow your feet. Jump early to hurry them, or late to slow them.
  A handspring fits best at a pace of 90. As they tire, they slow down and leave
  less room. It's tighter near them, and worth more. A repeat earns half.
  """

pub fn show() {
  ui.column(gap: 1, padding: (1, 1), () => {
    ui.label("BETWEEN TWO ROPES", style: Ink.orange.style())
    ui.column(() => {
      for line in rules.lines() { ui.label(line) }
    })

    ui.row(gap: 1, () => {
      ui.label("Enter plays, P pauses and Q quits.", style: tui.Style { bold: true })
      ui.label("A jumper who pauses is counted back in.")
    })
  })
}
