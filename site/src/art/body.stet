// Her skeleton in three dimensions, with her center of mass at the origin.
import ../rules/flight { Flight, degree }
import ../rules/ledge { Takeoff }
import ../rules/shape { steepest }
import ./geometry { Point, heading }
import ./posture { Posture, folded, winding_up }

// A leg is a hip, a knee, an ankle and a toe. An arm is a shoulder, an elbow, a wrist and a
// fingertip.
pub data Limb { root: Point, middle: Point, end: Point, tip: Point }

pub data Body {
  hips: Point,
  waist: Point,
  chest: Point,
  head: Point,
  face: Point,
  // These two are on the front of her swimsuit.
  navel: Point,
  breastbone: Point,
  arms: [Limb; 2],
  legs: [Limb; 2],
}

// She's seen from a little to one side, so that her far limbs show.
const viewing_angle = 16.0

pub fn in_flight(flight: Flight) -> Body {
  takeoff = flight.launch.takeoff
  twist = F64(flight.twist) / F64(degree) + first_twist(takeoff)
  tilt = (F64(flight.shape.tilt) / 1000.0).asin().to_degrees()
  somersault = F64(flight.somersault * takeoff.turning) / F64(degree)
  upright(folded(flight.shape.fold), F64(flight.shape.tilt) / F64(steepest))
    .moved(point => point.twisted(twist).tilted(tilt).turned(somersault).twisted(viewing_angle))
}

pub fn on_ledge(takeoff: Takeoff, wind_up: F64) -> Body {
  upright(winding_up(wind_up), 0.0)
    .moved(point => point.twisted(first_twist(takeoff) + viewing_angle))
}

fn first_twist(takeoff: Takeoff) -> F64 {
  if takeoff.facing == 1 { 0.0 } else { 180.0 }
}

// Builds her facing right. `wrap` runs from -1 to 1, and says how far her arms are thrown round
// her for a twist, and which way.
fn upright(posture: Posture, wrap: F64) -> Body {
  (lower, upper) = (posture.torso - posture.curl / 2.0, posture.torso + posture.curl / 2.0)
  waist = heading(lower, 21.0)
  chest = waist + heading(upper, 23.0)
  head = chest + heading(upper + posture.curl / 2.0, 23.0)
  shoulders = chest + heading(upper, 4.0)
  body = Body {
    hips: Point {},
    waist,
    chest,
    head,
    face: head + heading(upper + posture.curl / 2.0 + 125.0, 4.5),
    navel: waist * 0.6 + heading(lower + 90.0, 6.0),
    breastbone: chest + heading(upper + 90.0, 7.0),
    arms: [arm(posture, shoulders, -1.0, wrap), arm(posture, shoulders, 1.0, wrap)],
    legs: [leg(posture, -1.0), leg(posture, 1.0)],
  }

  center = body.center_of_mass()
  body.moved(point => point - center)
}

fn leg(posture: Posture, side: F64) -> Limb {
  root = Point { z: side * 7.0 }
  middle = Point { z: side * 5.5 } + heading(posture.thigh, 40.0)
  end = middle + heading(posture.shin, 37.0) - Point { z: side * 2.0 }
  Limb { root, middle, end, tip: end + heading(posture.foot, 14.0) }
}

// In a twist, one arm goes over her head and the other across her chest.
fn arm(posture: Posture, shoulders: Point, side: F64, wrap: F64) -> Limb {
  (wrapped_arm, wrapped_forearm) = if side * wrap > 0.0 {
    (Point { y: -0.9, z: side * 0.5 }, Point { x: -0.3, y: -0.3, z: -side })
  } else {
    (Point { x: 0.6, y: 0.8, z: side * 0.2 }, Point { x: 0.2, y: -0.2, z: -side })
  }

  upper = reach(posture.arm, posture.spread * side).toward(wrapped_arm, wrap.abs())
  lower = reach(posture.forearm, posture.spread * side).toward(wrapped_forearm, wrap.abs())
  root = shoulders + Point { z: side * 14.0 }
  middle = root + with_length(upper, 26.0)
  end = middle + with_length(lower, 22.0)
  Limb { root, middle, end, tip: end + with_length(lower, 10.0) }
}

fn reach(degrees: F64, spread: F64) -> Point {
  heading(degrees, spread.to_radians().cos()) + Point { z: spread.to_radians().sin() }
}

fn with_length(direction: Point, length: F64) -> Point {
  direction * (length / max(direction.length(), 0.001))
}

// The weights are the usual shares of a body's mass.
pub fn Body.center_of_mass(self) -> Point {
  var center = @head * 0.08 + @chest * 0.18 + @waist * 0.14 + @hips * 0.16
  for limb in @arms { center += limb.middle * 0.05 }
  for limb in @legs {
    center += limb.root * 0.05 + limb.middle * 0.08 + limb.end * 0.04
  }

  center
}

fn Limb.moved(self, move: fn(Point) -> Point) -> Limb {
  Limb { root: move(@root), middle: move(@middle), end: move(@end), tip: move(@tip) }
}

fn Body.moved(self, move: fn(Point) -> Point) -> Body {
  Body {
    hips: move(@hips),
    waist: move(@waist),
    chest: move(@chest),
    head: move(@head),
    face: move(@face),
    navel: move(@navel),
    breastbone: move(@breastbone),
    arms: [@arms[0].moved(move), @arms[1].moved(move)],
    legs: [@legs[0].moved(move), @legs[1].moved(move)],
  }
}
