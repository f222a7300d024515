import ./helpers

// Starts `move` in the middle of the ropes, or just outside them.
fn starting(move: Move) -> Jumper {
  var jumper = Jumper.new()
  if move is not :run_in { jumper = helpers.after_moves(jumper, [:run_in]) }
  jumper.start(move)
  jumper
}

test "the body is off the ground during a leap, and at no other time" {
  move = each(Move.all)
  var jumper = starting(move)
  for elapsed in 0..move.ticks {
    is_grounded = body(jumper).dots().any(dot => dot.y == 0)
    expect is_grounded == (move.time_aloft(elapsed) is none)
    _ = jumper.tick()
  }
}

test "starting a move doesn't shift the body until a tick has passed" {
  var jumper = starting(:run_in)
  expect body(jumper) == body(Jumper.new())
  _ = helpers.finish_move(edit jumper)
  standing = body(jumper)
  jumper.start(each(Move.run_out, Move.hop, Move.hop_left, Move.turn, Move.handspring))
  expect body(jumper) == standing
}

test "the hips travel to where a move ends, and never jump there" {
  move = each(Move.all)
  var jumper = starting(move)
  for _ in 0..move.ticks {
    (x, z) = position(jumper)
    _ = jumper.tick()
    (next_x, next_z) = position(jumper)
    expect (next_x - x).abs() < 1.0 and (next_z - z).abs() < 2.5
  }
}

test "a handspring is upside down halfway through" {
  var jumper = starting(:handspring)
  for _ in 0..Move.handspring.ticks / 2 { _ = jumper.tick() }
  expect pose(jumper).flip == 180.0 and pose(jumper).arms == 180.0
}

// Tries each of the body's dots, and its neighbors on every side.
fn expect_only_its_dots(shape: Body) {
  dots = shape.dots()
  for dot in dots {
    expect shape.has(dot)
    for step in [-1, 1] {
      for near in [
        Dot { ..dot, x: dot.x + step },
        Dot { ..dot, y: dot.y + step },
        Dot { ..dot, z: dot.z + step },
      ] {
        expect shape.has(near) == dots.has(near)
      }
    }
  }
}

test "a rope can touch just the dots that are drawn, in every pose and at every stage" {
  set_time_limit(120s)
  move = each(Move.all)
  for stance in helpers.stances_at(1).filter(stance => stance.refusal(move) is none) {
    var jumper = copy stance
    jumper.start(move)
    for _ in 0..move.ticks {
      motion = Motion.new(body(jumper), body(jumper.after_tick()))
      for stage in 1..motion.stages() { expect_only_its_dots(motion.body_at(stage)) }
      _ = jumper.tick()
      expect_only_its_dots(body(jumper))
    }
  }
}
