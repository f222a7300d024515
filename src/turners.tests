fn Turners.turn_to_pass(edit self) {
  while not @turn(100, has_jumper: true) {}
}

test "a jump changes nothing until the next pass, and then only a little" {
  var turners = Turners.new()
  turners.watch_jump(gap: 18, late: 0)
  expect not turners.turn(100, has_jumper: true) and turners.pace == 80
  var paces = List<Int>()
  for _ in 0..8 {
    turners.turn_to_pass()
    paces.push(turners.pace)
  }

  expect paces == [83, 86, 89, 92, 95, 98, 100, 100]
}

test "only the last three jumps count" {
  var turners = Turners.new()
  for gap in [30, 20, 20] { turners.watch_jump(gap, late: 0) }
  expect turners.target_pace() == 80
  turners.watch_jump(gap: 20, late: 0)
  expect turners.target_pace() == 90
}

test "a fast pace is more tiring, and tired turners can't keep it up" {
  var fast = Turners.new(), slow = Turners.new()
  fast.watch_jump(gap: 16, late: 0)
  slow.watch_jump(gap: 30, late: 0)
  for _ in 0..40 {
    fast.turn_to_pass()
    slow.turn_to_pass()
  }

  expect fast.energy < slow.energy and fast.pace < 90 and slow.pace == slowest_pace
}

test "their top pace falls from 110 when they're fresh to 70 when they're worn out" {
  (energy, top) = each((1000, 110), (500, 90), (0, 70))
  var turners = Turners.new(energy)
  turners.watch_jump(gap: 10, late: 0)
  expect turners.target_pace() == top
}

// The pace that a jump calls for from turners who are at `pace`.
fn called_for(pace: Pace, gap: Int, late: Int = 0) -> Int {
  var turners = Turners { pace, energy: full_energy }
  turners.watch_jump(gap, late)
  turners.asked[0]
}

test "on time, a rhythm that's less than a tick off the turners' beat is taken to be their beat" {
  expect [21, 22, 23, 24].map(gap => called_for(80, gap)) == [86, 80, 80, 75]
}

test "the rhythm of a leap that's early or late counts in full" {
  expect called_for(80, gap: 22, late: -1) == 83 and called_for(80, gap: 22, late: -3) == 86
  expect called_for(80, gap: 23, late: 3) == 75
}

test "a go's first jump is taken to be on their beat, however it's timed" {
  (late, pace) = each((-3, 84), (0, 80), (3, 77))
  var turners = Turners.new()
  turners.watch_jump(gap: none, late)
  expect turners.asked == [pace]
}

test "a rhythm that's a whole tick off their beat counts in full" {
  expect [19, 20, 21].map(gap => called_for(90, gap)) == [95, 90, 86]
}

test "every jump calls for the pace whose beat is its rhythm plus a third of its lateness" {
  for pace in slowest_pace..=fastest_pace {
    beat = 60.0 * 30.0 / F64(pace)
    for gap in 10..=70 {
      for late in -5..=5 {
        rhythm = if late == 0 and (F64(gap) - beat).abs() < 1.0 { beat } else { F64(gap) }

        // A half rounds up, even if the float falls just short of it.
        exact = 60.0 * 30.0 / (rhythm + F64(late) / 3.0) + 1e-9
        expect called_for(pace, gap, late) == ropes.nearest_dot(exact).clamp(60, 110)
      }
    }
  }
}
