import ./game { Game }
import ./helpers { next_rope, opening, play_until, press_at, wait }

fn drawn(game: Game) -> List<Text> {
  var frame = tui.Frame.new((80, 7))
  draw(edit frame, 0, game.routine, game.forecast)
  frame.text().lines().map(line => "{line.trim_end()}")
}

test "a game starts with marks in the Enter lane alone" {
  expect drawn(Game.new()).join("\n") == """
     key   move     ticks points   │                      O                     B
     Enter run in      25          │▆▆▆▆●▆▆▆▆▆            ┃                     ┃▆▆
     Space hop         14     10   │                      ┃                     ┃
     ←     side hop    15     20   │                      ┃                     ┃
     →     side hop    15     20   │                      ┃                     ┃
     T     turn        21     30   │                      ┃                     ┃
     H     handspring  40     80   │                      ┃                     ┃
    """
}

test "during the run in, the lanes show the moves that can follow it" {
  var game = opening()
  play_until(edit game, 60)
  expect drawn(game).join("\n") == """
     key   move     ticks points   │       O                     B
     Enter run out     25          │       ┃         ▆▆▆▆▆●▆▆▆▆▆ ┃
     Space hop         14     10   │       ┃          ▆▆▆▆●▆▆▆▆▆ ┃
     ←     side hop    15     20   │       ┃         ▆▆▆▆●▆▆▆▆▆  ┃
     →     side hop    15     20   │       ┃         ▆▆▆▆●▆▆▆▆▆  ┃
     T     turn        21     30   │       ┃ ▆▆▆▆▆▆▆▆▆●▆▆▆▆▆     ┃
     H     handspring  40     80   │       ┃              ▆▆▆    ┃
    """
}

test "while a run in is kept, the Enter lane has the marks for the run out too" {
  var game = Game.new()
  press_at(edit game, [(35, :hop_right), (48, :run_in)])
  expect drawn(game)[1]
    == " Enter run in      25          ●●                  ┃         ▆▆▆▆▆●▆▆▆▆▆ ┃"
}

// A lane's character for each tick from now, with only its marks.
fn marks_in(line: Str) -> List<Char> {
  line.pad_end(100).char_list()[now_column..now_column + 48].map(char => {
    if char is '▆' | '●' { char } else { ' ' }
  })
}

test "the marks slide left a column a tick, and neither a pass nor the line hides one" {
  var game = Game.new()
  if each(false, true) { press_at(edit game, helpers.opening_keys + [(72, :turn)]) }

  for _ in 0..39 {
    before = drawn(game)
    game.tick()
    for row, line in drawn(game) { expect marks_in(line)[..47] == marks_in(before[row])[1..] }
  }
}

test "a mark is drawn over a pass" {
  var game = Game.new()
  helpers.play_in_time(edit game, [:run_in])
  var covered = 0
  for _ in 0..12 {
    play_until(edit game, helpers.tick_for(game.routine, :hop, late: -3))
    expect game.routine.outcome is :playing
    game.press(:hop)
    for (ahead, _) in passes(game.routine.turners) {
      if game.forecast.mark(:turn, ahead) is :blank { continue }
      expect marks_in(drawn(game)[5])[ahead] != ' '
      covered += 1
    }

    play_until(edit game, game.routine.clock + Move.hop.ticks)
  }

  expect covered > 0
}

test "the first pass shown is as many ticks away as the next pass" {
  var routine = Routine.new(Turners.new())
  wait(edit routine, each(0..45))
  (ahead, rope) = passes(routine.turners)[0]
  wait(edit routine, ahead - 1)
  expect next_rope(routine) == rope
  routine.tick()
  expect next_rope(routine) != rope
}
