fn Turners.turn_to_pass(edit self) {
  while not @turn(100, has_jumper: true) {}
}

// A jump that's 3 ticks early, and calls for a pass every `ticks`.
fn Turners.ask_for_beat(edit self, ticks: Int) { @watch_jump(gap: ticks + 1, late: -3) }

test "a jump changes nothing until the next pass, and then only a little" {
  var turners = Turners.new()
  turners.ask_for_beat(18)
  expect not turners.turn(100, has_jumper: true) and turners.pace == 80
  var paces = List<Int>()
  for _ in 0..8 {
    turners.turn_to_pass()
    paces.push(turners.pace)
  }

  expect paces == [83, 86, 89, 92, 95, 98, 100, 100]
}

test "only the last three jumps count" {
  var turners = Turners.new()
  for ticks in [30, 20, 20] { turners.ask_for_beat(ticks) }
  expect turners.target_pace() == 80
  turners.ask_for_beat(20)
  expect turners.target_pace() == 90
}

test "a fast pace is more tiring, and tired turners can't keep it up" {
  var fast = Turners.new(), slow = Turners.new()
  fast.ask_for_beat(16)
  slow.ask_for_beat(30)
  for _ in 0..40 {
    fast.turn_to_pass()
    slow.turn_to_pass()
  }

  expect fast.energy < slow.energy and fast.pace < 90 and slow.pace == slowest_pace
}

test "their top pace falls from 110 when they're fresh to 70 when they're worn out" {
  (energy, top) = each((1000, 110), (500, 90), (0, 70))
  var turners = Turners.new(energy)
  turners.ask_for_beat(10)
  expect turners.target_pace() == top
}

// The pace that a jump calls for from turners who are at `pace`.
fn called_for(pace: Pace, gap: Int, late: Int) -> Int {
  var turners = Turners { pace, energy: full_energy }
  turners.watch_jump(gap, late)
  turners.asked[0]
}

test "whatever its rhythm, an on-time jump leaves three that called for the pace after its pass" {
  var turners = Turners.new()
  for _ in 0..each(1..=3) { turners.ask_for_beat(18) }
  turners.turn_to_pass()
  turners.watch_jump(gap: each(10, 21, 22, 23, 24, 70), late: 0)
  expect turners.asked == [83, 83, 83]

  // The next jump that's off time is one of three.
  turners.ask_for_beat(18)
  expect turners.asked == [83, 83, 100] and turners.target_pace() == 88
}

test "the rhythm of a leap that's early or late counts in full" {
  expect called_for(80, gap: 22, late: -1) == 83 and called_for(80, gap: 22, late: -3) == 86
  expect called_for(80, gap: 23, late: 3) == 75
}

test "a go's first jump is taken to be on their beat, however it's timed" {
  (late, pace, count) = each((-3, 84, 1), (0, 80, 3), (3, 77, 1))
  var turners = Turners.new()
  turners.watch_jump(gap: none, late)
  expect turners.asked == List.filled(count, pace)
}

test "a jump calls for a beat of its rhythm plus a third of its lateness, unless it's on time" {
  for pace in slowest_pace..=fastest_pace {
    beat = 60.0 * 30.0 / F64(pace)
    for gap in 10..=70 {
      for late in -5..=5 {
        rhythm = if late == 0 { beat } else { F64(gap) }

        // A half rounds up, even if the float falls just short of it.
        exact = 60.0 * 30.0 / (rhythm + F64(late) / 3.0) + 1e-9
        expect called_for(pace, gap, late) == ropes.nearest_dot(exact).clamp(60, 110)
      }
    }
  }
}
