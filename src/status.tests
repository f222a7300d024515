fn top_row(scores: Scores, turners: Turners) -> Text {
  var frame = tui.Frame.new((80, 1))
  draw_top_row(edit frame, 0, scores, turners)
  "{frame.text().trim_end()}"
}

test "a new game's top row has the pace and the energy at the right" {
  expect top_row(Scores { go: 1, at_stake: 0, banked: 0, best: 0 }, Turners.new())
    == " go 1/3  at stake 0  banked 0  best 0              pace 80    energy ██████████"
}
