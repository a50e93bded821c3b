import ./judging { entry_of }
import ./ledge { Launch, Spin }
import ./shape { tuck }

test "inward tucks, sideways twists and outward stretches" {
  (x, y, shape) = each(
    (0.0, 0.0, tuck),
    (0.3, 0.1, tuck),
    (0.0, 0.59, Shape { fold: 500 }),
    (0.0, -0.9, stretch),
    (2.0, 3.0, stretch),
    (0.9, 0.1, Shape { tilt: 300 }),
    (-4.0, -1.0, Shape { tilt: -300 }),
  )
  expect shape_at(x, y) == shape
}

test "a fold of a tenth or less is a full stretch, unless it comes with a twist" {
  (x, y, shape) = each(
    (0.0, -0.8, stretch),
    (0.55, 0.55, stretch),
    (0.0, 0.774, stretch),
    (0.0, 0.7735, Shape { fold: 101 }),
    (0.8, 0.0, Shape { fold: 43, tilt: 300 }),
    (-0.64, 0.48, Shape { fold: 43, tilt: -24 }),
  )
  expect shape_at(x, y) == shape
}

// The shapes at every hundredth of the dial's radius, across and down.
fn pointers_shapes() -> List<Shape> {
  var shapes = List<Shape>()
  for x in -100..=100 {
    for y in -100..=100 { shapes.push(shape_at(F64(x) / 100.0, F64(y) / 100.0)) }
  }

  shapes
}

test "with any twist that the keys ask for, down folds her just as tightly as the pointer can" {
  (left, right, tilt) =
    each((false, false, 0), (true, false, -300), (false, true, 300), (true, true, 0))
  folds = pointers_shapes().filter(shape => shape.tilt == tilt).map(shape => shape.fold)
  tucked = shape_for_keys(Keys { down: true, left, right })
  expect tucked.tilt == tilt and tucked.fold == folds.max()
  expect shape_for_keys(Keys { left, right }) == Shape { tilt } and folds.has(0)
}

test "she squares up after a twist of any length" (spin: Spin, ms: u8) {
  var flight = Flight(Launch { ledge: :arch, takeoff: :back, spin })
  for _ in 0..Int(ms) * 4 { steer(edit flight, Shape { tilt: 300 }) }
  expect entry_of(forecast(flight)).skew == 0
}

// Her arms take 60 ms to come back, so a twist can run on past the quarter turn, by up to 45
// degrees.
test "from any launch, a second's stretch squares her up to a half twist that was near" (
  launch: Launch,
  twisting: Shape,
  ms: u8,
) {
  var flight = Flight(launch)
  for _ in 0..Int(ms) * 3 { steer(edit flight, twisting) }
  before = flight.twist
  for _ in 0..1000 { steer(edit flight, stretch) }
  expect entry_of(flight).skew == 0 and (flight.twist - before).abs() <= 135_000
}

test "a twist that's held to the water isn't squared" {
  flight = Flight(Launch { ledge: :harbor, takeoff: :forward, spin: 7 })
  expect entry_of(landing_in(flight, Shape { tilt: 300 })).skew.abs() > 80
}
