import ./helpers { enter_at, leave, perform, perform_in_time, turned_to, wait, wait_for }
import ./jumper { Refusal }
import ./ropes { Dot, Swing }
import ./turners { fastest_pace, full_energy, slowest_pace }

fn fresh() -> Routine { Routine.new(Turners.new()) }

fn inside_at(spot: Int) -> Routine {
  var routine = fresh()
  enter_at(edit routine, spot)
  expect routine.outcome is :playing and routine.jumper.is_inside
  routine
}

// Counts the ticks before the next pass at which starting `move` gets over it.
fn leeway(take routine: Routine, move: Move) -> Int {
  var count = 0
  for _ in 0..routine.turners.angle_to_pass() / routine.turners.pace {
    var trial = copy routine
    perform(edit trial, move)
    if trial.outcome is :playing and helpers.next_rope(trial) != helpers.next_rope(routine) {
      count += 1
    }

    routine.tick()
  }

  count
}

test "nobody trips while they wait or choose a spot" {
  var routine = fresh()
  move = each(Move.hop_left, Move.hop_right)
  wait(edit routine, each(0..45))
  for _ in 0..3 { perform(edit routine, move) }
  wait(edit routine, 45)

  expect routine.outcome is :playing
}

test "every spot has a way in and a way out" {
  var routine = inside_at(each(-3..=3))
  leave(edit routine)
  expect routine.outcome is :clean
}

test "every trick can be fitted between the passes" {
  var routine = inside_at(0)
  for move in [Move.hop, Move.hop_right, Move.turn, Move.handspring, Move.hop_left, Move.turn] {
    perform_in_time(edit routine, move)
  }

  leave(edit routine)
  expect routine.outcome is :clean and routine.jumper.spot == -2
}

test "standing still is caught by the next rope, at the feet" {
  var routine = inside_at(each(-3..=3))
  wait(edit routine, 23)
  expect routine.outcome is :tripped(contact) and contact.rope is :blue and contact.dot.y <= 6
}

test "running in or out over the wrong rope meets it on the way" {
  move = each(Move.run_in, Move.run_out)
  var routine = if move is :run_in { fresh() } else { inside_at(0) }
  if move is :run_out { perform_in_time(edit routine, :hop) }
  wait_for(edit routine, move, late: 22)
  perform(edit routine, move)
  expect routine.outcome is :tripped(_)
}

test "a hop has less leeway near a turner, and least with the knees toward them" {
  expect [-3, -2, 0, 2, 3].map(spot => leeway(inside_at(spot), :hop)) == [6, 10, 10, 10, 4]
}

test "no step of a sweep moves a rope by more than one dot" {
  for angle in 0..ropes.full_turn - sweep_step {
    from = Swing { angle, bow: ropes.most_bow }.dot(:blue, 0)
    to = Swing { angle: angle + sweep_step, bow: ropes.most_bow }.dot(:blue, 0)
    expect (from.y - to.y).abs() <= 1 and (from.z - to.z).abs() <= 1
  }
}

test "a key near the end of a move waits for it, and an earlier one is refused" {
  var routine = inside_at(0)
  wait_for(edit routine, :hop)
  routine.press(:hop)
  wait(edit routine, Move.hop.ticks - early_key_ticks - 1)
  expect routine.press(:turn) fails :busy
  routine.tick()
  routine.press(:turn)
  wait(edit routine, early_key_ticks - 1)
  expect routine.jumper.move == :hop
  routine.tick()
  expect routine.jumper.move == :turn and routine.jumper.elapsed == 0
}

test "a key that was kept starts its move only once" {
  var routine = fresh()
  routine.press(:hop_left)
  wait(edit routine, Move.hop_left.ticks - 1)
  routine.press(:hop_left)
  wait(edit routine, 60)
  expect routine.jumper.spot == -2 and routine.jumper.move is none
}

test "a key that isn't allowed where the jumper will land is refused, and not kept" {
  var routine = fresh()
  routine.press(:hop_left)
  wait(edit routine, Move.hop_left.ticks - 1)
  expect routine.press(:hop) fails :not_inside
  routine.tick()
  expect routine.jumper.move is none
  perform_in_time(edit routine, :run_in)
  expect routine.jumper.is_inside and routine.jumper.move is none
}

test "in a move's last ticks, a key does what it would on landing, but none follows the run out" {
  for jumper in moments_at(each(-3..=3)) {
    current = jumper.move else panic("a moment is in a move")
    if current.ticks - jumper.elapsed > 5 { continue }
    var stood = copy jumper
    _ = helpers.finish_move(edit stood)
    for move in Move.all {
      var routine = go_with(jumper, Turners.new())
      var refusal: Refusal? = none
      routine.press(move) catch reason { refusal = reason }
      expect refusal == if current is :run_out { :busy } else { stood.refusal(move) }
      expect routine.next_move == if refusal is none { move } else { none }
    }
  }
}

// The pace after ten hops that are each `late` ticks late.
fn pace_after_hops(late: Int) -> Int {
  var routine = inside_at(0)
  for _ in 0..10 { perform_in_time(edit routine, :hop, late) }
  expect routine.outcome is :playing
  routine.turners.pace
}

test "early jumps hurry the turners, late ones slow them, and exact ones hold them" {
  expect pace_after_hops(-3) >= 88
  expect pace_after_hops(3) <= 72
  expect pace_after_hops(0) == 80
}

test "hops that are all on time hold the pace until the turners are too tired for it" {
  var routine = inside_at(0)
  for _ in 0..90 { perform_in_time(edit routine, :hop) }
  expect routine.steps.size == 91 and routine.steps.all(step => step.lateness == [0])

  // The run in is step 0, so each hop's number is its index.
  paces = routine.steps.map(step => step.pace)
  expect paces[..58].all(pace => pace == 80) and paces[58] == 79
  expect paces.find(70) == 77 and paces.reversed().is_sorted()
}

// Runs in at tick 5, and hops at each of `ticks`. Returns each hop's lateness and pace.
fn hops_at(ticks: [Int]) -> List<(Int, Int)> {
  var routine = fresh()
  wait(edit routine, 5)
  perform(edit routine, :run_in)
  for tick in ticks {
    wait(edit routine, tick - routine.clock)
    perform(edit routine, :hop)
  }

  routine.steps[1..].map(step => (step.lateness[0], Int(step.pace)))
}

test "hops that are on time hold a pace that the turners were hurried to" {
  expect hops_at([35, 58, 80, 104, 124, 144, 164, 185, 205, 225, 245])
    == [(-3, 80), (-3, 83), (-3, 86)] + List.filled(8, (0, 89))
}

test "hops that are on time hold a pace that the turners were slowed to" {
  expect hops_at([41, 64, 87, 109, 133, 158, 183])
    == [(3, 80), (3, 77), (3, 74)] + List.filled(4, (0, 73))
}

test "hops and turns that are all on time hold the pace" {
  var routine = inside_at(0)
  for trick in 0..30 {
    perform_in_time(edit routine, if trick % 2 == 0 { :hop } else { :turn })
  }

  expect routine.steps.size == 31
  expect routine.steps.all(step => step.lateness == [0] and step.pace == 80)
}

// Does a hop, a turn or a side hop toward the middle. If the jump before it was on time and it
// doesn't trip, the pace has to hold as far as the turners' energy allows.
fn perform_and_expect_pace(edit routine: Routine, trick: u8, late: Int) {
  before = routine.turners
  was_on_time = routine.steps.last()?.lateness == [0]
  side_hop: Move = if routine.jumper.spot > 0 { :hop_left } else { :hop_right }
  perform_in_time(edit routine, [Move.hop, Move.turn, side_hop][trick % 3], late)
  if was_on_time and routine.outcome is :playing {
    expect routine.turners.pace == min(before.pace, 70 + before.energy / 25)
  }
}

test "whatever tricks are done on time, the pace only ever falls to what the turners can keep up" (
  energy: turners.Energy,
  tricks: List<u8>,
) {
  var routine = Routine.new(Turners.new(energy))
  enter_at(edit routine, 0)
  for trick in tricks.first_items(30) {
    perform_and_expect_pace(edit routine, trick, late: 0)
    expect routine.outcome is :playing and routine.steps.all(step => step.lateness == [0])
  }
}

test "whatever came before an on-time jump, only tiring changes the pace until one is off time" (
  energy: turners.Energy,
  choices: List<(u8, u8)>,
) {
  var routine = Routine.new(Turners.new(energy))
  enter_at(edit routine, 0)
  for (trick, timing) in choices.first_items(30) {
    perform_and_expect_pace(edit routine, trick, late: [-3, 0, 3, 0, -2, 0, 1][timing % 7])
    if routine.outcome is not :playing { return }
  }
}

test "a run in that's on time doesn't hurry the turners" {
  var routine = inside_at(0)
  perform_in_time(edit routine, :hop)
  expect routine.steps.map(step => step.lateness) == [[0], [0]]
  expect routine.turners.pace == 80
}

test "the turners settle to within 2 of a steady jumper's rhythm" {
  (period, slowest, fastest) = each((21, 84, 87), (22, 81, 83), (23, 77, 79), (24, 74, 77))
  var routine = inside_at(0)
  wait_for(edit routine, :hop)
  for _ in 0..30 {
    routine.press(:hop)
    wait(edit routine, period)
  }

  expect routine.outcome is :playing
  paces = routine.steps.last_items(20).map(step => step.pace)
  expect paces.all(pace => (pace - ropes.half_turn / period).abs() <= 2)
  expect paces.all(pace => slowest <= pace <= fastest)
}

test "side hops outside the ropes neither steer nor tire the turners" {
  var routine = fresh()
  for _ in 0..10 {
    perform(edit routine, :hop_left)
    perform(edit routine, :hop_right)
  }

  expect routine.turners.pace == turners.starting_pace
  expect routine.turners.energy == turners.full_energy
}

test "worn-out turners leave less room, but there's still a way out from the middle" {
  var routine = inside_at(0)
  for _ in 0..90 { perform_in_time(edit routine, :hop) }
  expect routine.turners.energy == 0 and routine.turners.pace <= 70
  expect 0 < leeway(routine, :hop) < leeway(inside_at(0), :hop)
  leave(edit routine)
  expect routine.outcome is :clean
}

test "a routine records each move between the ropes, with its timing and points" {
  var routine = inside_at(1)
  perform_in_time(edit routine, :hop_right, late: 2)
  perform_in_time(edit routine, :turn, late: -1)
  leave(edit routine)
  expect routine.steps.map(step => (step.move, step.lateness, step.points))
    == [(:run_in, [0], 0), (:hop_right, [2], 40), (:turn, [-1], 60), (:run_out, [0], 0)]
}

test "a step has the tick at which its move started, and the pace at which it ended" {
  var routine = fresh()
  for move in [Move.run_in, Move.hop, Move.turn] {
    wait_for(edit routine, move, late: -3)
    started = routine.clock
    perform(edit routine, move)
    step = routine.steps.last() else panic("it wasn't recorded")
    expect step.move == move and step.started == started and step.pace == routine.turners.pace
  }

  // The turners hadn't yet followed the early run in when it ended.
  expect routine.steps[0].pace == 80 and routine.steps[2].pace > 80
}

test "a hop that no rope goes under scores nothing" {
  var routine = inside_at(0)
  perform(edit routine, :hop)
  expect routine.outcome is :playing and routine.steps.size == 2 and routine.points() == 0
}

test "a hop that scored nothing neither breaks a repeat nor starts one" {
  (first, points) = each((Move.hop, [0, 10, 0, 5]), (Move.hop_right, [0, 20, 0, 10]))
  var routine = inside_at(0)
  perform_in_time(edit routine, first, late: -4)
  perform(edit routine, :hop)
  perform_in_time(edit routine, :hop)
  expect routine.steps.map(step => step.points) == points
}

test "however a trick is timed, no rope slips past a jumper who's on the ground" {
  var routine = Routine.new(Turners.new(each(700, 1000)))
  enter_at(edit routine, each(-3, 0, 1))
  move = each(Move.hop, Move.hop_right, Move.turn, Move.handspring)
  wait(edit routine, each(0..15))
  routine.press(move)
  for _ in 0..move.ticks + 30 {
    rope = helpers.next_rope(routine)
    routine.tick()
    if routine.outcome is :playing and helpers.next_rope(routine) != rope {
      expect routine.body.dots().all(dot => dot.y > 0)
    }
  }

  expect routine.outcome is :tripped(_)
}

// A go that has come to this jumper and these turners.
fn go_with(jumper: Jumper, turners: Turners) -> Routine {
  Routine { jumper, body: figure.body(jumper), turners }
}

test "a handspring that fits over just one rope earns its full worth" {
  jumper = helpers.stances_at(0)[1]
  turners = helpers.settled_turners(full_energy, 60)
  expect jumper.is_inside and jumper.facing is :right and turners.pace == 60
  var routine = go_with(jumper, turned_to(turners, ropes.half_turn - 12 * 60))
  perform(edit routine, :handspring)
  expect routine.outcome is :playing
  expect routine.steps.map(step => (step.lateness, step.points)) == [([-2], 160)]
}

// The jumper before each tick of every move that can start at `spot`.
fn moments_at(spot: Int) -> List<Jumper> {
  var found = List<Jumper>()
  for stance in helpers.stances_at(spot) {
    for move in Move.all.filter(move => stance.refusal(move) is none) {
      var jumper = stance
      jumper.start(move)
      for _ in 0..move.ticks {
        found.push(jumper)
        _ = jumper.tick()
      }
    }
  }

  found
}

// Where a point is, seen from the end: how many dots outside the blue rope's circle, and at which
// of that rope's angles. This uses neither the rope's dots nor the body's.
data Bearing { outside: F64, angle: Int }

// Finds the middle of a piece of the skeleton, when it's `part` of the way from one dot to another.
fn bearing(from: Dot, to: Dot, part: F64, swing: Swing) -> Bearing {
  x = F64(from.x) + F64(to.x - from.x) * part + 0.5
  down = F64(ropes.hand_height) - (F64(from.y) + F64(to.y - from.y) * part + 0.5)
  z = F64(from.z) + F64(to.z - from.z) * part + 0.5
  radius = 3.0 + F64(swing.bow) / 100.0 * (1.0 - (x / F64(ropes.half_span)).powi(2))
  Bearing {
    outside: (down * down + z * z).sqrt() - radius,
    angle: ropes.nearest_dot(10.0 * z.atan2(down).to_degrees()),
  }
}

// The ropes' angle when `rope` is where the blue one is at `angle`.
fn angle_for(rope: Rope, angle: Int) -> Int {
  if rope is :blue { angle } else { ropes.half_turn - angle }
}

// Lists the skeleton's points before and after the jumper's next tick.
fn next_motion(take jumper: Jumper) -> List<(Dot, Dot)> {
  before = figure.corners(jumper)
  _ = jumper.tick()
  after = figure.corners(jumper)
  List.filled_by(before.size, at => (before[at], after[at]))
}

test "no part of the body moves through a rope, on any tick of any move from any spot" {
  set_time_limit(120s)
  turners = Turners.new(each(0, 500, 1000))
  var tried = 0
  for jumper in moments_at(each(-3..=3)) {
    // A rope is put wherever some point crosses the ropes' circle during this tick.
    var crossings = Set<Int>()
    for (from, to) in next_motion(jumper) {
      starts_inside = bearing(from, to, 0.0, turners.swing()).outside < 0.0
      if starts_inside == (bearing(from, to, 1.0, turners.swing()).outside < 0.0) { continue }
      for step in 1..=32 {
        here = bearing(from, to, F64(step) / 32.0, turners.swing())
        if starts_inside != (here.outside < 0.0) {
          crossings.add(here.angle)
          break
        }
      }
    }

    for angle in crossings {
      tried += 1
      var routine = go_with(jumper, turned_to(turners, angle_for(Rope.all[tried % 2], angle)))
      if find_contact(routine.turners.swing(), routine.body) is not none { continue }
      routine.tick()
      expect routine.outcome is :tripped(_)
    }
  }

  expect tried > 100
}

test "no rope swings through a part of the body, on any tick of any move from any spot" {
  set_time_limit(120s)
  turners = helpers.settled_turners(each(0, 500, 1000), fastest_pace)
  var tried = 0
  for jumper in moments_at(each(-3..=3)) {
    // A rope is sent past each point that ends this tick on the ropes' circle.
    var in_the_way = Set<Int>()
    for (from, to) in next_motion(jumper) {
      here = bearing(from, to, 1.0, turners.swing())
      if here.outside.abs() < 0.5 { in_the_way.add(here.angle) }
    }

    for angle in in_the_way {
      tried += 1
      start = angle_for(Rope.all[tried % 2], angle) - tried * 7 % turners.pace
      var routine = go_with(jumper, turned_to(turners, start))
      routine.tick()
      expect routine.outcome is :tripped(_)
    }
  }

  expect tried > 100
}

test "a shin that would skip over a rope between two ticks trips on it" {
  var routine = fresh()
  for _ in 0..3 { perform(edit routine, :hop_left) }
  wait(edit routine, 9)
  routine.press(:run_in)
  wait(edit routine, 13)
  swing = routine.turners.swing()
  routine.tick()
  expect routine.outcome is :tripped(contact) and routine.body.has(contact.dot)

  // The ropes haven't moved, and the body has stopped short of a pose that's clear of them.
  expect routine.turners.swing() == swing
  expect find_contact(swing, figure.body(routine.jumper)) is none
}

// Stands in the middle with the ropes at the angle `start`, hops the next one, and expects to get
// out. It tries facing each way.
fn expect_way_out(turners: Turners, start: Int) {
  for jumper in helpers.stances_at(0).filter(stance => stance.is_inside) {
    var routine = go_with(jumper, turned_to(turners, start))
    perform_in_time(edit routine, :hop)
    leave(edit routine)
    expect routine.outcome is :clean
  }
}

test "the middle has a way out from fresh to worn out, at the slowest pace and the fastest" {
  set_time_limit(120s)
  pace = each(slowest_pace, fastest_pace)

  // A step of 5 shrinks the ropes' circle by a fiftieth of a dot.
  for energy in 0..=full_energy by 5 {
    expect_way_out(helpers.settled_turners(energy, pace), 500 + energy % 110)
  }
}

test "the middle has a way out at every pace, even while it's changing" {
  set_time_limit(120s)
  (energy, gap) = (each(0..=5) * 200, each(17, 31))
  for pace in slowest_pace..=fastest_pace {
    var turners = helpers.settled_turners(energy, pace)
    if turners.pace < pace { break }
    expect turners.pace == pace
    for _ in 0..3 { turners.watch_jump(gap, late: -3) }
    expect_way_out(turners, ropes.half_turn + 500)
  }
}

test "the middle has a way out from any turners" (turners: Turners, is_blue_next: Bool, delay: u8) {
  expect_way_out(turners, 500 + Int(delay) + if is_blue_next { ropes.half_turn } else { 0 })
}

test "a jumper who hurries or drags the turners until they're worn out can leave after any hop" {
  late = each(-3, 0, 3)
  var routine = inside_at(0)
  for _ in 0..110 {
    perform_in_time(edit routine, :hop, late)
    var trial = copy routine
    leave(edit trial)
    expect trial.outcome is :clean
  }

  expect routine.turners.energy == 0
}
