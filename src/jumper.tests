import ./helpers { after_moves, finish_move }

test "each move takes its own number of ticks" {
  var jumper = Jumper.new()
  routine: List<Move> = [:run_in, :hop, :hop_left, :hop_right, :turn, :handspring, :run_out]
  ticks = routine.map(move => {
    jumper.start(move)
    finish_move(edit jumper)
  })

  expect ticks == [25, 14, 15, 15, 21, 40, 25]
  expect jumper.spot == -2 and jumper.facing is :left and not jumper.is_inside
}

test "a move can't be cut short by another" {
  var jumper = Jumper { is_inside: true }
  jumper.start(:handspring)
  expect jumper.start(each(Move.all)) fails :busy
}

test "nobody jumps into a turner" {
  var jumper = Jumper { is_inside: true, spot: 2 }
  expect jumper.start(:handspring) fails :no_room
  jumper = after_moves(jumper, [:hop_right])
  expect jumper.start(:hop_right) fails :no_room
  expect after_moves(jumper, [:turn, :handspring]).spot == 1
}

test "tricks are for inside the ropes" {
  var jumper = Jumper.new()
  expect jumper.start(each(Move.hop, Move.turn, Move.handspring, Move.run_out)) fails :not_inside
  jumper = after_moves(jumper, [:run_in])
  expect jumper.start(:run_in) fails :already_inside
}
