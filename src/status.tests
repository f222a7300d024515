import ./helpers { settled_turners }

fn top_row(scores: Scores, turners: Turners) -> Text {
  var frame = tui.Frame.new((80, 1))
  draw_top_row(edit frame, 0, scores, turners)
  "{frame.text().trim_end()}"
}

test "a new game's top row has the pace and the energy at the right" {
  expect top_row(Scores { go: 1, at_stake: 0, banked: 0, best: 0 }, Turners.new())
    == " go 1/3  at stake 0  banked 0  best 0              pace 80    energy ██████████"
}

test "three long scores are shown whole" {
  (score, pace) = each((100_080, 80), (9_999_999, 110))
  scores = Scores { go: 3, at_stake: score, banked: score, best: score }
  row = top_row(scores, settled_turners(full_energy, pace))
  for name in ["at stake", "banked", "best"] { expect row.contains("{name} {score} ") }
  expect row.contains("pace {pace} ") and row.ends_with("energy ██████████")
}

test "nothing in the top row hides anything else, for scores of every length up to seven digits" {
  (energy, pace, bar) =
    each((1000, 107, "██████████"), (500, 80, "█████░░░░░"), (0, 63, "░░░░░░░░░░"))
  var turners = settled_turners(energy, pace)
  (gap, arrow) = each((10, "↑"), (40, "↓"))
  for _ in 0..3 { turners.watch_jump(gap, late: -1) }
  numbers = [1, 12, 123, 1234, 12_345, 123_456, 1_234_567]
  for at_stake in numbers {
    for banked in numbers {
      for best in numbers {
        row = top_row(Scores { go: 2, at_stake, banked, best }, turners)
        expect row.words().list().join(" ")
          == "go 2/3 at stake {at_stake} banked {banked} best {best} pace {pace}{arrow} energy {bar}"
      }
    }
  }
}

test "the gaps close only when the scores need the room" {
  scores = Scores { go: 1, at_stake: 12_345, banked: 12_345, best: 123_456 }
  expect top_row(scores, Turners.new())
    == " go 1/3  at stake 12345  banked 12345  best 123456 pace 80    energy ██████████"
  expect top_row(Scores { ..scores, banked: 123_456 }, Turners.new())
    == " go 1/3 at stake 12345 banked 123456 best 123456   pace 80   energy ██████████"
}
