// The jumper's body, as the dots that it fills. The screen draws these same dots that a rope can
// catch.
import math { pi }
import ./jumper { Jumper, spot_spacing }
import ./moves { Move, air_ticks }
import ./ropes { Dot, nearest_dot }

// How far to the side the jumper waits, clear of the widest swing.
const waiting_z = -31.0

// Angles are in degrees. A limb's is measured forward from hanging straight down.
data Pose {
  tuck: F64 = 0.0,    // 1 has the knees drawn right up
  stride: F64 = 0.0,  // one leg and the other arm swing forward by this
  arms: F64 = 15.0,
  spread: F64 = 1.0,  // how many dots each hand is held out to the side
  flip: F64 = 0.0,    // head over heels, forward
  spin: F64 = 0.0,    // about the vertical
}

// How far `elapsed` is through the ticks from `start` to `end`, from 0 to 1.
fn progress(elapsed: Int, start: Int, end: Int) -> F64 {
  (F64(elapsed - start) / F64(end - start)).clamp(0.0, 1.0)
}

// The arc of a leap, which is 0 on the ground and 1 at the top.
fn rise(move: Move, elapsed: Int) -> F64 {
  aloft = move.time_aloft(elapsed) else return 0.0
  F64(4 * aloft * (air_ticks - aloft)) / F64(air_ticks * air_ticks)
}

// The knees bend before the first leap and after the last.
fn crouch(move: Move, elapsed: Int) -> F64 {
  landed = (move.takeoffs().last() else panic("every move has a leap")) + air_ticks
  0.5
    * (pi * (progress(elapsed, 0, move.takeoff) + progress(elapsed, landed, move.ticks))).sin()
      .abs()
}

// The legs swing, and the body turns toward where it's going, between those two ticks.
fn running(leap: Pose, elapsed: Int, start: Int, end: Int, heading: F64) -> Pose {
  if not start < elapsed < end { return leap }
  turned = F64(min(min(elapsed - start, end - elapsed), 3)) / 3.0
  Pose { tuck: 0.2, stride: 35.0 * turned * F64(elapsed).sin(), spin: heading * turned }
}

fn pose(jumper: Jumper) -> Pose {
  move = jumper.move else return Pose {}
  elapsed = jumper.elapsed
  up = rise(move, elapsed)
  landed = move.takeoff + air_ticks
  flown = progress(elapsed, move.takeoff, landed)
  leap = Pose { tuck: up + crouch(move, elapsed), arms: 15.0 + 60.0 * up }
  heading = 90.0 * F64(jumper.facing.sign)
  match move {
    :run_in => running(leap, elapsed, 0, move.takeoff, heading)
    :run_out => running(leap, elapsed, landed, move.ticks, -heading)
    :hop => Pose { ..leap, spread: 1.0 + 4.0 * up }
    :hop_left | :hop_right => Pose { ..leap, stride: 20.0 * up }
    :turn => Pose { tuck: crouch(move, elapsed), arms: 15.0 + 150.0 * up, spin: 540.0 * flown }
    :handspring => {
      sprung = move.takeoff + moves.handspring_gap
      on_hands = progress(elapsed, landed, sprung)
      returned = progress(elapsed, sprung, sprung + air_ticks)
      reach = progress(elapsed, 0, move.takeoff + 2) - progress(elapsed, move.ticks - 6, move.ticks)
      Pose {
        tuck: 0.4 * up + crouch(move, elapsed),
        arms: 15.0 + 165.0 * reach,
        flip: 165.0 * flown + 30.0 * on_hands + 165.0 * returned,
      }
    }
  }
}

// A point on the body, relative to the hips.
data Joint { forward: F64, up: F64, side: F64 }

fn Joint.extended(self, length: F64, degrees: F64, outward: F64 = 0.0) -> Joint {
  Joint {
    forward: @forward + length * degrees.to_radians().sin(),
    up: @up - length * degrees.to_radians().cos(),
    side: @side + outward,
  }
}

fn rotated(a: F64, b: F64, degrees: F64) -> (F64, F64) {
  (sin, cos) = (degrees.to_radians().sin(), degrees.to_radians().cos())
  (a * cos - b * sin, a * sin + b * cos)
}

// Adds points along a straight bone, close enough together to leave no gap for a rope.
fn add_bone(edit points: List<Joint>, from: Joint, to: Joint) {
  for step in 0..=8 {
    part = F64(step) / 8.0
    points.push(Joint {
      forward: from.forward + (to.forward - from.forward) * part,
      up: from.up + (to.up - from.up) * part,
      side: from.side + (to.side - from.side) * part,
    })
  }
}

// Points all over the skeleton, before it's flipped or spun.
fn Pose.skeleton(self) -> List<Joint> {
  var points = List<Joint>()
  for side in [-1.0, 1.0] {
    hip = Joint { forward: 0.0, up: 0.0, side: 1.6 * side }
    knee = hip.extended(4.5, 80.0 * @tuck + @stride * side)
    heel = knee.extended(4.5, -60.0 * @tuck + @stride * side)
    add_bone(edit points, hip, knee)
    add_bone(edit points, knee, heel)
    points.push(heel.extended(1.0, 90.0))

    waist = Joint { ..hip, side: 0.6 * side }
    add_bone(edit points, waist, Joint { ..waist, forward: 1.0, up: 5.0 })
    add_bone(edit points, waist, Joint { ..waist, up: 6.0 })
    shoulder = Joint { forward: 0.0, up: 5.5, side: 1.6 * side }
    add_bone(edit points, shoulder, shoulder.extended(7.5, @arms - @stride * side, @spread * side))
  }

  head = Joint { forward: 0.0, up: 10.0, side: 0.0 }
  for around in 0..360 by 30 {
    for side in [-0.6, 0.6] { points.push(head.extended(1.7, F64(around), side)) }
  }

  // A ponytail shows which way the jumper faces.
  add_bone(edit points, head, head.extended(4.0, -80.0 - 50.0 * @tuck))
  points
}

// Where the jumper's hips are on the ground, as x and z.
fn position(jumper: Jumper) -> (F64, F64) {
  x = F64(jumper.spot * spot_spacing)
  z = if jumper.is_inside { 0.0 } else { waiting_z }
  move = jumper.move else return (x, z)
  elapsed = jumper.elapsed
  match move {
    :run_in => (x, waiting_z * (1.0 - progress(elapsed, 0, move.takeoff + 2)))
    :run_out => (x, waiting_z * progress(elapsed, move.takeoff + air_ticks - 2, move.ticks))
    :hop | :hop_left | :hop_right | :turn | :handspring => {
      distance = F64((jumper.landing(move) - jumper.spot) * spot_spacing)
      (x + distance * progress(elapsed, move.takeoff, move.ticks - move.takeoff), z)
    }
  }
}

// A point is the middle of a cube of two dots, whose corner is half a dot from it. Just half would
// put a point that's on a dot at a tie, which rounds away from 0, so the body would shift by a dot
// from one side of the middle to the other.
const corner_offset = 0.49

// The skeleton's points as dots, in the same order for every pose. The lowest is on the ground,
// except during a leap.
pub fn corners(jumper: Jumper) -> List<Dot> {
  posed = pose(jumper)
  (x, z) = position(jumper)
  spin = posed.spin + if jumper.facing is :left { 180.0 } else { 0.0 }
  points = posed.skeleton().map(joint => {
    (up, forward) = rotated(joint.up, joint.forward, posed.flip)
    (along, across) = rotated(forward, joint.side, spin)
    Dot {
      x: nearest_dot(x + along - corner_offset),
      y: nearest_dot(up),
      z: nearest_dot(z + across - corner_offset),
    }
  })

  lowest = points.map(dot => dot.y).min() else panic("a skeleton has points")
  lift = if jumper.move is some(move) {
    nearest_dot(F64(move.height) * rise(move, jumper.elapsed))
  } else {
    0
  }

  points.map(dot => Dot { ..dot, y: dot.y - lowest + lift })
}

// A box of dots, from `low` to `high` in each direction.
pub data Bounds { low: Dot, high: Dot }

pub fn Bounds.has(self, dot: Dot) -> Bool {
  @low.x <= dot.x <= @high.x and @low.y <= dot.y <= @high.y and @low.z <= dot.z <= @high.z
}

fn Bounds.joined(self, other: Bounds) -> Bounds {
  (low, high) = (other.low, other.high)
  Bounds {
    low: Dot { x: min(@low.x, low.x), y: min(@low.y, low.y), z: min(@low.z, low.z) },
    high: Dot { x: max(@high.x, high.x), y: max(@high.y, high.y), z: max(@high.z, high.z) },
  }
}

// Each point of the skeleton is fleshed out to a cube of two dots each way.
fn cube(corner: Dot) -> Bounds {
  Bounds { low: corner, high: Dot { x: corner.x + 1, y: corner.y + 1, z: corner.z + 1 } }
}

// The dots that the jumper fills. The lanes try thousands of bodies between two frames, so the dots
// are listed only to be drawn, and a box around them rules most of a rope out.
pub type Body { corners: List<Dot>, pub readonly bounds: Bounds }

pub fn body(jumper: Jumper) -> Body {
  points = corners(jumper)
  var bounds = cube(points[0])
  for corner in points { bounds = bounds.joined(cube(corner)) }
  Body { corners: points, bounds }
}

pub fn Body.has(self, dot: Dot) -> Bool {
  @bounds.has(dot) and @corners.any(corner => cube(corner).has(dot))
}

pub fn Body.dots(self) -> Set<Dot> {
  var dots = Set<Dot>()
  for corner in @corners {
    for part in 0..8 {
      dots.add(Dot { x: corner.x + part % 2, y: corner.y + part / 2 % 2, z: corner.z + part / 4 })
    }
  }

  dots
}

// How the skeleton moves in one tick. A foot can travel further than it's thick, so the way is cut
// into stages that move no point by more than a dot.
pub type Motion { from: List<Dot>, to: List<Dot>, pub readonly bounds: Bounds }

pub fn Motion.new(from: Body, to: Body) -> Motion {
  Motion { from: from.corners, to: to.corners, bounds: from.bounds.joined(to.bounds) }
}

pub fn Motion.stages(self) -> Int {
  var most = 0
  for at, start in @from {
    end = @to[at]
    for distance in [end.x - start.x, end.y - start.y, end.z - start.z] {
      most = max(most, distance.abs())
    }
  }

  most
}

// The body after `stage` of the motion's stages.
pub fn Motion.body_at(self, stage: Int) -> Body {
  claim result.bounds == @bounds

  part = F64(stage) / F64(@stages())
  points = List.filled_by(@from.size, at => {
    (start, end) = (@from[at], @to[at])
    Dot {
      x: start.x + nearest_dot(F64(end.x - start.x) * part),
      y: start.y + nearest_dot(F64(end.y - start.y) * part),
      z: start.z + nearest_dot(F64(end.z - start.z) * part),
    }
  })

  Body { corners: points, bounds: @bounds }
}

pub spec fn Motion.passes_through(self, body: Body) -> Bool {
  any stage in 1..@stages() { identical(body, @body_at(stage)) }
}
