import ./helpers { settled_turners }

fn top_row(scores: Scores, turners: Turners) -> Text {
  var frame = tui.Frame.new((80, 1))
  draw_top_row(edit frame, 0, scores, turners)
  "{frame.text().trim_end()}"
}

test "a new game's top row has the pace and the energy at the right" {
  expect top_row(Scores { go: 1, at_stake: 0, banked: 0, best: 0 }, Turners.new())
    == " go 1/3  at stake 0  banked 0  best 0              pace 80    energy ██████████"
}

test "three long scores are shown whole" {
  (score, pace) = each((100_080, 80), (9_999_999, 110))
  scores = Scores { go: 3, at_stake: score, banked: score, best: score }
  row = top_row(scores, settled_turners(full_energy, pace))
  for name in ["at stake", "banked", "best"] { expect row.contains("{name} {score} ") }
  expect row.contains("pace {pace} ") and row.ends_with("energy ██████████")
}
