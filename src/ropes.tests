fn middle(rope: Rope, angle: Angle) -> Dot { Swing { angle, bow: most_bow }.dot(rope, 0) }

test "the ropes take turns to touch the ground" {
  expect middle(:blue, 0).y == 0 and middle(:orange, 0).y == 46
  expect middle(:orange, half_turn).y == 0 and middle(:blue, half_turn).y == 46
}

test "they cross the ground in opposite directions" {
  expect middle(:blue, full_turn - 100).z < 0 < middle(:blue, 100).z
  expect middle(:orange, half_turn - 100).z > 0 > middle(:orange, half_turn + 100).z
}

test "near a turner, a rope passes higher underfoot and lower overhead" {
  swing = Swing { angle: 0, bow: most_bow }
  expect [0, 16, 24, 38].map(x => swing.dot(:blue, x).y) == [0, 2, 6, 19]
  expect [0, 16, 24, 38].map(x => swing.dot(:orange, x).y) == [46, 42, 38, 25]
}
