fn middle(rope: Rope, angle: Angle) -> Dot { Swing { angle, bow: most_bow }.dot(rope, 0) }

test "the ropes take turns to touch the ground" {
  expect middle(:blue, 0).y == 0 and middle(:orange, 0).y == 46
  expect middle(:orange, half_turn).y == 0 and middle(:blue, half_turn).y == 46
}

test "they cross the ground in opposite directions" {
  expect middle(:blue, full_turn - 100).z < 0 < middle(:blue, 100).z
  expect middle(:orange, half_turn - 100).z > 0 > middle(:orange, half_turn + 100).z
}

test "near a turner, a rope passes higher underfoot and lower overhead" {
  swing = Swing { angle: 0, bow: most_bow }
  expect [0, 16, 24, 38].map(x => swing.dot(:blue, x).y) == [0, 2, 6, 19]
  expect [0, 16, 24, 38].map(x => swing.dot(:orange, x).y) == [46, 42, 38, 25]
}

test "at every angle, no dot of a rope is further from the hands' line than one nearer the middle" {
  (rope, bow) = (each(Rope.all), each(least_bow, 1833, 1967, most_bow))
  for angle in 0..full_turn {
    dots = Swing { angle, bow }.dots(rope)
    for x in 0..half_span {
      (inner, outer) = (dots[half_span + x], dots[half_span + x + 1])
      expect inner.x == x and dots[half_span - x - 1] == Dot { ..outer, x: -x - 1 }
      expect outer.z.abs() <= inner.z.abs()
      expect (outer.y - hand_height).abs() <= (inner.y - hand_height).abs()
    }
  }
}
