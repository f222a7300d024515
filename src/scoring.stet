// What a trick is worth.
import ./jumper { Spot }
import ./moves { Move }

pub table base_points(move: Move) -> Size {
  :run_in or :run_out     => 0
  :hop                    => 10
  :hop_left or :hop_right => 20
  :turn                   => 30
  :handspring             => 80
}

// There's less room near the turners, so tricks that land there are worth more.
pub table multiplier(spot: Spot) -> Size {
  -3 or 3 => 4
  -2 or 2 => 2
  else    => 1
}

// The points for a trick that cleared a rope and landed on `spot`. Doing the same trick twice
// running earns half, and a side hop is the same trick whichever way it goes.
pub fn points(move: Move, spot: Spot, previous: Move?) -> Size {
  full = base_points(move) * multiplier(spot)
  if previous is some(earlier) and earlier.title == move.title { full / 2 } else { full }
}

expect [-3, -2, -1, 0, 1, 2, 3].map(spot => points(:hop, spot, none))
  == [40, 20, 10, 10, 10, 20, 40]

expect points(:handspring, -3, :turn) == 320
expect points(:hop, 2, :hop) == 10
expect points(:hop_left, 0, :hop_right) == 10
expect points(:run_in, 3, none) == 0
