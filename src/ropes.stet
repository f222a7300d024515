// The shape of the two ropes. The screen and the check for a trip both take it from here.

// A point in the playground, one braille dot in size. `x` runs from the middle toward the
// right-hand turner, `y` up from the ground, and `z` away from the side where the jumper waits.
pub data Dot { x: Int, y: Int, z: Int }

pub type Rope = blue | orange

// Angles are in tenths of a degree. The blue rope is at the bottom at 0, and the orange one half a
// turn later.
pub const half_turn = 1800
pub const full_turn = 3600
pub type Angle = Int where 0 <= it < full_turn

// The turners' hands are this many dots from the middle, and circle around this height.
pub const half_span = 38
pub const hand_height = 22
pub type Along = Int where -half_span <= it <= half_span

// Radii are in hundredths of a dot. The bow is how much wider the middle swings than the hands do.
const hand_radius = 300
pub const least_bow = 1700
pub const most_bow = 2100
pub type Bow = Int where least_bow <= it <= most_bow

// Where both ropes are at one instant.
pub data Swing { angle: Angle, bow: Bow }

// The radius of the circle that the ropes sweep at `x`.
pub fn Swing.radius(self, x: Along) -> Int {
  hand_radius + @bow * (half_span * half_span - x * x) / (half_span * half_span)
}

// The circle that the ropes sweep shrinks all the way from the middle to each turner.
pub proof fn tighter_near_turners(swing: Swing, inner: Along, outer: Along) {
  require inner.abs() <= outer.abs()
  claim swing.radius(outer) <= swing.radius(inner)
  claim if inner.abs() < outer.abs() { swing.radius(outer) < swing.radius(inner) }
}

pub fn nearest_dot(length: F64) -> Int { length.round().to_int() else panic("a length is finite") }

// One rope at one instant. All of it is at the same angle, so its sine and cosine are kept.
pub type Curve { swing: Swing, sin: F64, cos: F64 }

pub fn Swing.curve(self, rope: Rope) -> Curve {
  turned = match rope {
    :blue => @angle
    :orange => half_turn - @angle
  }

  radians = (F64(turned) / 10.0).to_radians()
  Curve { swing: self, sin: radians.sin(), cos: radians.cos() }
}

// Where the rope is at `x`. A rope that would swing below the ground drags along it.
pub fn Curve.dot(self, x: Along) -> Dot {
  radius = F64(@swing.radius(x)) / 100.0
  Dot { x, y: max(hand_height - nearest_dot(radius * @cos), 0), z: nearest_dot(radius * @sin) }
}

pub fn Swing.dot(self, rope: Rope, x: Along) -> Dot { @curve(rope).dot(x) }

pub spec fn Swing.fills(self, rope: Rope, dot: Dot) -> Bool {
  opaque
  -half_span <= dot.x <= half_span and @dot(rope, dot.x) == dot
}

// A whole rope, from the left-hand turner to the right-hand one.
pub fn Swing.dots(self, rope: Rope) -> List<Dot> {
  claim every dot: Dot { result.has(dot) == @fills(rope, dot) }

  List.filled_by(2 * half_span + 1, i => @dot(rope, i - half_span))
}
