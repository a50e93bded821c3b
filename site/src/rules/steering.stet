// Turns what the player asks for into the shape that she reaches for.
import ./flight { Flight, follows }
import ./naming { past_half_turn }
import ./shape { Shape, Tilt, steepest, stretch, tightest }

// The pointer moves over a dial that's centered on her, and has a radius of 1. She tucks inside the
// first of these circles, and doesn't fold at all outside the second.
pub const tuck_radius = 0.36
pub const stretch_radius = 0.82

// She twists when the pointer is within this many degrees of level with her.
pub const twist_angle = 38.0

// A twist is only full from this far out, so she can't hold one in a tuck.
const full_twist_radius = 0.65

// With no twist, a fold this slight is taken to mean a full stretch.
const slight_fold = 100

// The shape that the pointer asks for, at `x` and `y` from the middle of the dial.
pub fn shape_at(x: F64, y: F64) -> Shape {
  radius = x.hypot(y)
  from_level = y.abs().atan2(x.abs()).to_degrees()
  fold = ramp(radius, stretch_radius, tuck_radius)
  twist =
    ramp(from_level, twist_angle, twist_angle - 14.0) * ramp(radius, tuck_radius, full_twist_radius)
  shape = Shape {
    fold: (fold * F64(tightest)).round().to_int_clamped(0, tightest),
    tilt: (twist * x.sign() * F64(steepest)).round().to_int_clamped(-steepest, steepest),
  }

  if shape.tilt == 0 and shape.fold <= slight_fold { stretch } else { shape }
}

// The arrow keys that are held.
pub data Keys { down: Bool = false, left: Bool = false, right: Bool = false }

pub fn shape_for_keys(keys: Keys) -> Shape {
  // The keys never ask for a shape that the pointer can't.
  claim any x: F64 {
    any y: F64 {
      -1.0 <= x <= 1.0 and -1.0 <= y <= 1.0 and result == shape_at(x, y)
    }
  }

  (across, down) = place_for(keys.down, keys.left, keys.right)
  shape_at(across, down)
}

// The keys stand for a place on the dial. Left and right together cancel out.
table place_for(down: Bool, left: Bool, right: Bool) -> (F64, F64) {
  true  | true  | false => (-full_twist_radius, 0.0)
  true  | false | true  => (full_twist_radius, 0.0)
  true  | _     | _     => (0.0, 0.0)
  false | true  | false => (-1.0, 0.0)
  false | false | true  => (1.0, 0.0)
  false | _     | _     => (0.0, -1.0)
}

// This rises from 0 where `value` is `start` to 1 where it's `end`.
fn ramp(value: F64, start: F64, end: F64) -> F64 {
  ((value - start) / (end - start)).clamp(0.0, 1.0)
}

// Moves on by a millisecond. When she isn't asked to twist, she squares up to the nearest half
// twist as a real diver does. That's done with her arms, so it takes time and spin like any twist.
pub fn steer(edit flight: Flight, wanted: Shape) {
  claim if old flight.has_landed() { flight == old flight } else { follows(old flight, flight) }
  claim if not old flight.has_landed() { obeys(old flight.shape, flight.shape, wanted) }
  claim never panics

  tilt = if wanted.tilt == 0 { squaring_tilt(flight) } else { wanted.tilt }
  flight.step(Shape { fold: wanted.fold, tilt })
}

// How she is after another millisecond of being asked for `wanted`.
pub fn steered(flight: Flight, wanted: Shape) -> Flight {
  claim never panics

  var next = copy flight
  steer(edit next, wanted)
  next
}

// She reached for the fold that was asked for, and for the tilt too if there was one.
pub spec fn obeys(before: Shape, after: Shape, wanted: Shape) -> Bool {
  reached = before.toward(wanted)
  after.fold == reached.fold and (wanted.tilt == 0 or after.tilt == reached.tilt)
}

// The less spin she has, the further she has to tilt to square up in the same time.
fn squaring_tilt(flight: Flight) -> Tilt {
  momentum = flight.launch.momentum()
  if momentum == 0 { return 0 }
  (-past_half_turn(flight.twist) * 20_000 / momentum).clamp(-steepest, steepest)
}

// How the flight would end if she held one shape from now on.
pub fn landing_in(flight: Flight, wanted: Shape) -> Flight {
  claim result.has_landed() and result.launch == flight.launch
  claim terminates
  claim never panics

  var future = copy flight
  while not future.has_landed() { steer(edit future, wanted) }

  future
}

// How the flight would end if she opened now.
pub fn forecast(flight: Flight) -> Flight { landing_in(flight, stretch) }
