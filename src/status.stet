// The words around the playground: the scores, how the turners are doing, and what to do next.
import extra/tui
import ./game { Game, goes_in_a_game }
import ./moves { air_ticks }
import ./picture { Ink }
import ./turners { Turners, full_energy }

const plain = tui.Style {}
const bold = tui.Style { bold: true }
const good = tui.Style { color: :green, bold: true }

// Where the pace is in the top row, unless the scores need the room.
const pace_column = 51

fn append_figure(edit frame: tui.Frame, name: Str, value: Str, gap: Str) {
  frame.append("{name} ", plain)
  frame.append("{value}{gap}", bold)
}

fn trend(turners: Turners) -> Str {
  change = turners.target_pace() - turners.pace
  if change > 1 { "↑" } else if change < -1 { "↓" } else { " " }
}

data Scores { go: Int, at_stake: Int, banked: Int, best: Int }

// Fills one row.
pub fn draw_scores(edit frame: tui.Frame, row: Int, game: Game, best: Int) {
  routine = game.routine
  at_stake = if routine.outcome is :playing { routine.points() } else { 0 }
  scores = Scores { go: game.go, at_stake, banked: game.banked, best }
  draw_top_row(edit frame, row, scores, routine.turners)
}

// Long scores close up the gaps, and then push the rest along. Three of seven digits just fit.
fn draw_top_row(edit frame: tui.Frame, row: Int, scores: Scores, turners: Turners) {
  figures = [
    ("go", "{scores.go}/{goes_in_a_game}"),
    ("at stake", "{scores.at_stake}"),
    ("banked", "{scores.banked}"),
    ("best", "{scores.best}"),
  ]

  // This is where they end if each has one space after it.
  tight_end = 1 + figures.sum(((name, value)) => "{name} {value} ".size)
  gap: Str = if tight_end + figures.size - 1 <= pace_column { "  " } else { " " }
  frame.put(0, row, " ", plain)
  for (name, value) in figures { append_figure(edit frame, name, value, gap) }

  bars = (turners.energy * 10).ceil_div(full_energy)
  frame.put(max(pace_column, tight_end), row, "", plain)
  append_figure(edit frame, "pace", "{turners.pace}{trend(turners)}".pad_end(4), gap)
  frame.append("energy ", plain)
  frame.append("█".repeat(bars), if bars > 3 { Ink.turner.style() } else { Ink.contact.style() })
  frame.append("░".repeat(10 - bars), Ink.faint.style())
}

// What the jumper was doing when a rope caught them.
fn caught_while(game: Game) -> Str {
  jumper = game.routine.jumper
  if not game.history.is_during_move() { return "standing" }
  move = jumper.move else return "after you landed"  // It was the move's last tick.
  if move.time_aloft(jumper.elapsed) is some(aloft) {
    return if aloft < air_ticks / 2 { "on the way up" } else { "on the way down" }
  }

  if jumper.elapsed <= move.takeoff {
    if move is :run_in { "running in" } else { "before you took off" }
  } else {
    if move is :run_out { "running out" } else { "after you landed" }
  }
}

// Fills the headline's row with `text`, after a label if this is practice.
pub fn put_headline(edit frame: tui.Frame, row: Int, game: Game, text: Str, style: tui.Style) {
  frame.put(1, row, if game.is_practice() { "PRACTICE  " } else { "" }, bold)
  frame.append(text, style)
}

// Says what to do, or how the go ended, in one row.
pub fn draw_headline(edit frame: tui.Frame, row: Int, game: Game) {
  routine = game.routine
  (headline, style) = match routine.outcome {
    :clean if game.is_practice() => {
      ("Clean exit! That would have banked {routine.points()} points.", good)
    }
    :clean => ("Clean exit! {routine.points()} points banked.", good)
    :tripped(contact) => {
      lost = if routine.points() > 0 { " {routine.points()} points lost." } else { "" }
      how = caught_while(game)
      ("The {contact.rope.name} rope caught you {how}.{lost}", Ink.contact.style())
    }
    :playing => {
      advice: Text = if routine.jumper.is_inside and game.is_practice() {
        "Jump every rope, and run out over the blue one."
      } else if routine.jumper.is_inside {
        "Jump every rope. To bank your points, run out over the blue one."
      } else {
        "Choose a spot, and run in over the orange rope."
      }

      (advice, plain)
    }
  }

  put_headline(edit frame, row, game, headline, style)
}

// Says when to press, or what went wrong, in the left part of a row.
pub fn draw_coaching(edit frame: tui.Frame, row: Int, game: Game) {
  if game.history.verdict is some(verdict) {
    frame.put(1, row, verdict.in_words(), bold)
  } else if game.routine.outcome is :playing {
    frame.put(1, row, "Press a key while its mark is on the line.", Ink.faint.style())
  }
}

// Says how to carry on once the go has ended, in one row.
pub fn draw_prompt(edit frame: tui.Frame, row: Int, game: Game) {
  if not game.has_go_ended() { return }
  next = if game.is_over() { "a new game" } else { "your next go" }
  keys = match game.routine.outcome {
    :tripped(_) => "Press R to practice, or N for {next}."
    :clean => "Press N for {next}."
    :playing => "This is half speed, and banks nothing. Press N for {next}."
  }

  if game.is_over() and game.routine.outcome is not :playing {
    frame.put(1, row, "Game over, with {game.banked} points. {keys}", bold)
  } else {
    frame.put(1, row, keys, plain)
  }
}
