import ./judging { entry_of }
import ./ledge { Launch, Spin }
import ./shape { tuck }

test "inward tucks, sideways twists and outward stretches" {
  (x, y, shape) = each(
    (0.0, 0.0, tuck),
    (0.3, 0.1, tuck),
    (0.0, 0.59, Shape { fold: 500 }),
    (0.0, -0.9, stretch),
    (2.0, 3.0, stretch),
    (0.9, 0.1, Shape { tilt: 300 }),
    (-4.0, -1.0, Shape { tilt: -300 }),
  )
  expect shape_at(x, y) == shape
}

test "she squares up after a twist of any length" (spin: Spin, ms: u8) {
  var flight = Flight(Launch { ledge: :arch, takeoff: :back, spin })
  for _ in 0..Int(ms) * 4 { steer(edit flight, Shape { tilt: 300 }) }
  expect entry_of(forecast(flight)).skew == 0
}

test "a twist that's held to the water isn't squared" {
  flight = Flight(Launch { ledge: :harbor, takeoff: :forward, spin: 7 })
  expect entry_of(landing_in(flight, Shape { tilt: 300 })).skew.abs() > 80
}
