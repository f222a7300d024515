const steps: List<Step> = [
  Step { move: :run_in, started: 90, lateness: [0], pace: 80, points: 0 },
  Step { move: :handspring, started: 120, lateness: [-5, 2], pace: 83, points: 160 },
  Step { move: :hop, started: 165, lateness: [], pace: 83, points: 0 },
  Step { move: :run_out, started: 185, lateness: [5], pace: 86, points: 0 },
]

test "each step has a row" {
  expect ([heading] + steps.map(step => row(step, 90))).join("\n") == """
       time  move        ticks  early│late   leaps              pace  points
       0.0s  run in         25  ·····●·····  on time              80       0
       1.0s  handspring     40  ●····│·●···  5 early, 2 late      83     160
       2.5s  hop            14  ·····│·····  no rope              83       0
       3.2s  run out        25  ·····│····●  5 late               86       0
    """
}

expect summary(steps.map(step => Frozen.of(step)))
  == "4 ropes jumped in 4.0s: 1 on time, and 3.0 ticks off on average."

expect summary([Frozen.of(steps[2])]) == "0 ropes jumped in 0.5s."
