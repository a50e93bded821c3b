import ../rules/ledge { Launch }
import ../rules/shape { Shape, stretch }

fn after(takeoff: Takeoff, shape: Shape, ms: Int) -> Body {
  var flight = Flight(Launch { ledge: :arch, takeoff, spin: 7 })
  for _ in 0..ms { flight.step(shape) }
  in_flight(flight)
}

test "she's drawn round her center of mass, in every shape" (
  takeoff: Takeoff,
  shape: Shape,
  ms: u8,
) {
  expect after(takeoff, shape, Int(ms) * 5).center_of_mass().length() < 0.001
}

// This weighs her again, so that a slip in `center_of_mass` can't excuse itself.
test "her weight balances about the point that she's drawn round" (takeoff: Takeoff, shape: Shape) {
  body = after(takeoff, shape, 400)
  var parts: List<(F64, Point)> = [
    (8.0, body.head),
    (18.0, body.chest),
    (14.0, body.waist),
    (16.0, body.hips),
  ]
  for arm in body.arms { parts.push((5.0, arm.middle)) }
  for leg in body.legs {
    parts.extend([(5.0, leg.root), (8.0, leg.middle), (4.0, leg.end)])
  }

  var moment = Point {}
  for (percent, place) in parts { moment += place * percent }
  expect moment.length() < 0.1
}

// The line across her hips is the same in every fold, so it shows just how she's turned.
test "she's drawn with the somersault and the twist that are counted" (
  launch: Launch,
  shape: Shape,
  ms: u8,
) {
  var flight = Flight(launch)
  for _ in 0..Int(ms) * 7 { flight.step(shape) }
  somersault = (F64(flight.somersault * launch.takeoff.turning) / 1000.0).to_radians()
  twist = (F64(flight.twist) / 1000.0).to_radians()
  tilt = (F64(flight.shape.tilt) / 1000.0).asin()
  (ahead, up) = (-twist.sin(), twist.cos() * tilt.sin())
  wanted = Point {
    x: ahead * somersault.cos() + up * somersault.sin(),
    y: ahead * somersault.sin() - up * somersault.cos(),
    z: twist.cos() * tilt.cos(),
  }

  [far, near] = in_flight(flight).legs
  seen = (near.root - far.root).twisted(-viewing_angle) / 14.0
  expect (seen - wanted * F64(launch.takeoff.facing)).length() < 0.001
}

// After 470 ms she's about level.
test "each takeoff faces and turns the way that its name says" {
  (takeoff, faces_sea, head_goes_out) = each(
    (Takeoff.forward, true, true),
    (Takeoff.back, false, true),
    (Takeoff.reverse, true, false),
    (Takeoff.inward, false, false),
  )
  (standing, level) = (on_ledge(takeoff, 0.0), after(takeoff, stretch, 470))
  expect (standing.face.x > standing.head.x) == faces_sea
  expect level.head.x.abs() > 45.0 and (level.head.x > 0.0) == head_goes_out
}

test "half a somersault puts her head down" {
  body = after(:forward, stretch, 900)
  expect body.head.y > 50.0 and body.head.x.abs() < 1.0
}

// She twists 780 degrees a second, and takes 60 ms to tilt.
test "half a twist turns her front to where her back was" {
  body = after(:forward, Shape { tilt: 300 }, 260)
  expect (body.breastbone - body.chest).x < -3.0
  expect (after(:forward, stretch, 260).breastbone - after(:forward, stretch, 260).chest).x > 3.0
}
