// Points and outlines for the drawings. Lengths are in centimeters, and angles in degrees.

// As in SVG, y points down. z points at the viewer.
pub data Point { x: F64 = 0.0, y: F64 = 0.0, z: F64 = 0.0 }
pub Point is vector

pub fn Point.length(self) -> F64 { (@x * @x + @y * @y + @z * @z).sqrt() }

pub fn Point.toward(self, other: Point, amount: F64) -> Point { self + (other - self) * amount }

// Turns about the upright axis, as a twist does.
pub fn Point.twisted(self, degrees: F64) -> Point {
  (x, z) = rotate(@x, @z, degrees)
  Point { x, y: @y, z }
}

// Tips the top toward or away from the viewer.
pub fn Point.tilted(self, degrees: F64) -> Point {
  (y, z) = rotate(@y, @z, degrees)
  Point { x: @x, y, z }
}

// Turns clockwise on the screen.
pub fn Point.turned(self, degrees: F64) -> Point {
  (x, y) = rotate(@x, @y, degrees)
  Point { x, y, z: @z }
}

fn rotate(a: F64, b: F64, degrees: F64) -> (F64, F64) {
  (sine, cosine) = (degrees.to_radians().sin(), degrees.to_radians().cos())
  (a * cosine - b * sine, a * sine + b * cosine)
}

// A step of `length`, in the direction that's `degrees` clockwise from straight up.
pub fn heading(degrees: F64, length: F64) -> Point { Point { y: -length }.turned(degrees) }

// The point as a path or a transform takes it.
pub fn Point.pair(self) -> Text { "{@x.to_fixed(1)} {@y.to_fixed(1)}" }

// The outline of a rod with round ends, which may differ in radius. Every outline here runs
// clockwise, so several can be joined into one path without leaving holes.
pub fn rod(from: Point, from_radius: F64, to: Point, to_radius: F64) -> Text {
  across = Point { y: -1.0 }.turned((to.y - from.y).atan2(to.x - from.x).to_degrees())
  (start, end) = (across * from_radius, across * to_radius)
  "M{(from + start).pair()}L{(to + end).pair()}{half_circle(to_radius, to - end)}"
    + "L{(from - start).pair()}{half_circle(from_radius, from + start)}Z"
}

pub fn disc(center: Point, radius: F64) -> Text { rod(center, radius, center, radius) }

fn half_circle(radius: F64, to: Point) -> Text {
  // SVG grows a radius that's too small until it fits, so this gives an exact half after rounding.
  size = (radius * 0.8).to_fixed(2)
  "A{size} {size} 0 0 1 {to.pair()}"
}

// A number from 0 to 1 that looks random, but is always the same for the same seeds.
pub fn scatter(seed: Int, salt: Int) -> F64 {
  ((F64(seed) * 12.9898 + F64(salt) * 78.233).sin() * 43758.5453).floor_mod(1.0)
}

// Runs from 0 to 1 as `progress` does, but starts and stops gently.
pub fn ease(progress: F64) -> F64 {
  t = progress.clamp(0.0, 1.0)
  t * t * (3.0 - 2.0 * t)
}
