import ../rules/ledge { Launch }
import ../rules/shape { Shape, stretch }

fn after(takeoff: Takeoff, shape: Shape, ms: Int) -> Body {
  var flight = Flight(Launch { ledge: :arch, takeoff, spin: 7 })
  for _ in 0..ms { flight.step(shape) }
  in_flight(flight)
}

test "she's drawn round her center of mass, in every shape" (
  takeoff: Takeoff,
  shape: Shape,
  ms: u8,
) {
  expect after(takeoff, shape, Int(ms) * 5).center_of_mass().length() < 0.001
}

// After 470 ms she's about level.
test "each takeoff faces and turns the way that its name says" {
  (takeoff, faces_sea, head_goes_out) = each(
    (Takeoff.forward, true, true),
    (Takeoff.back, false, true),
    (Takeoff.reverse, true, false),
    (Takeoff.inward, false, false),
  )
  (standing, level) = (on_ledge(takeoff, 0.0), after(takeoff, stretch, 470))
  expect (standing.face.x > standing.head.x) == faces_sea
  expect level.head.x.abs() > 45.0 and (level.head.x > 0.0) == head_goes_out
}

test "half a somersault puts her head down" {
  body = after(:forward, stretch, 900)
  expect body.head.y > 50.0 and body.head.x.abs() < 1.0
}

// She twists 780 degrees a second, and takes 60 ms to tilt.
test "half a twist turns her front to where her back was" {
  body = after(:forward, Shape { tilt: 300 }, 260)
  expect (body.breastbone - body.chest).x < -3.0
  expect (after(:forward, stretch, 260).breastbone - after(:forward, stretch, 260).chest).x > 3.0
}
