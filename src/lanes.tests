import ./helpers { enter_at, is_time_for, next_rope, wait }

fn drawn(routine: Routine) -> List<Text> {
  var frame = tui.Frame.new((80, 6))
  draw(edit frame, 0, routine)
  frame.text().lines().map(line => "{line.trim_end()}")
}

test "at the right moment for a handspring, there's a pass in each of its leaps" {
  var routine = Routine.new(Turners.new())
  enter_at(edit routine, 0)
  while not is_time_for(routine, :handspring) { routine.tick() }
  expect drawn(routine).join("\n") == """
     key   move     ticks points             B                      O
     Enter run out     25          │▁▆▆▆▆▆▆▆▆┃▆▆▁▁▁▁▁▁▁▁▁▁▁▁▁       ┃
     Space hop         14     10   │▁▆▆▆▆▆▆▆▆┃▆▆▁▁                  ┃
     ← →   side hop    15     20   │▁▁▆▆▆▆▆▆▆┃▆▆▆▁▁                 ┃
     T     turn        21     30   │▁▁▁▁▁▆▆▆▆┃▆▆▆▆▆▆▁▁▁▁▁           ┃
     H     handspring  40     80   │▁▁▁▁▆▆▆▆▆┃▆▆▆▆▆▁▁▁▁▁▁▁▁▁▆▆▆▆▆▆▆▆┃▆▆▁▁▁▁▁
    """
}

test "the first mark is as many ticks away as the next pass" {
  var routine = Routine.new(Turners.new())
  wait(edit routine, each(0..45))
  (ahead, rope) = passes(routine.turners)[0]
  wait(edit routine, ahead - 1)
  expect next_rope(routine) == rope
  routine.tick()
  expect next_rope(routine) != rope
}

test "a move that's under way slides along with the ropes" {
  var routine = Routine.new(Turners.new())
  while not is_time_for(routine, :run_in) { routine.tick() }
  routine.press(:run_in)
  wait(edit routine, 14)
  expect drawn(routine)[1].contains("│▆▆▆┃▆▆▆▆▆▁▁ ")
}
