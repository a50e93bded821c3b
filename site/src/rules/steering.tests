import ./judging { entry_of }
import ./ledge { Launch, Spin }
import ./shape { tuck }

test "inward tucks, sideways twists and outward stretches" {
  (x, y, shape) = each(
    (0.0, 0.0, tuck),
    (0.3, 0.1, tuck),
    (0.0, 0.59, Shape { fold: 500 }),
    (0.0, -0.9, stretch),
    (2.0, 3.0, stretch),
    (0.9, 0.1, Shape { tilt: 300 }),
    (-4.0, -1.0, Shape { tilt: -300 }),
  )
  expect shape_at(x, y) == shape
}

test "she squares up after a twist of any length" (spin: Spin, ms: u8) {
  var flight = Flight(Launch { ledge: :arch, takeoff: :back, spin })
  for _ in 0..Int(ms) * 4 { steer(edit flight, Shape { tilt: 300 }) }
  expect entry_of(forecast(flight)).skew == 0
}

// Her arms take 60 ms to come back, so a twist can run on past the quarter turn, by up to 45
// degrees.
test "from any launch, a second's stretch squares her up to a half twist that was near" (
  launch: Launch,
  twisting: Shape,
  ms: u8,
) {
  var flight = Flight(launch)
  for _ in 0..Int(ms) * 3 { steer(edit flight, twisting) }
  before = flight.twist
  for _ in 0..1000 { steer(edit flight, stretch) }
  expect entry_of(flight).skew == 0 and (flight.twist - before).abs() <= 135_000
}

test "a twist that's held to the water isn't squared" {
  flight = Flight(Launch { ledge: :harbor, takeoff: :forward, spin: 7 })
  expect entry_of(landing_in(flight, Shape { tilt: 300 })).skew.abs() > 80
}
