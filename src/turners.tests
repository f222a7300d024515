fn Turners.turn_to_pass(edit self) {
  while not @turn(100, has_jumper: true) {}
}

test "a jump changes nothing until the next pass, and then only a little" {
  var turners = Turners.new()
  turners.watch_jump(gap: 18, late: 0)
  expect not turners.turn(100, has_jumper: true) and turners.pace == 80
  var paces = List<Int>()
  for _ in 0..8 {
    turners.turn_to_pass()
    paces.push(turners.pace)
  }

  expect paces == [83, 86, 89, 92, 95, 98, 100, 100]
}

test "only the last three jumps count" {
  var turners = Turners.new()
  for gap in [30, 20, 20] { turners.watch_jump(gap, late: 0) }
  expect turners.target_pace() == 80
  turners.watch_jump(gap: 20, late: 0)
  expect turners.target_pace() == 90
}

test "a fast pace is more tiring, and tired turners can't keep it up" {
  var fast = Turners.new(), slow = Turners.new()
  fast.watch_jump(gap: 16, late: 0)
  slow.watch_jump(gap: 30, late: 0)
  for _ in 0..40 {
    fast.turn_to_pass()
    slow.turn_to_pass()
  }

  expect fast.energy < slow.energy and fast.pace < 90 and slow.pace == slowest_pace
}

test "their top pace falls from 110 when they're fresh to 70 when they're worn out" {
  (energy, top) = each((1000, 110), (500, 90), (0, 70))
  var turners = Turners.new(energy)
  turners.watch_jump(gap: 10, late: 0)
  expect turners.target_pace() == top
}
