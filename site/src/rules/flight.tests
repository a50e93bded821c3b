import ./ledge { Ledge, Spin, Takeoff }
import ./shape { pike, stretch, tuck }

fn from_harbor(spin: Spin) -> Flight { Flight(Launch { ledge: :harbor, takeoff: :forward, spin }) }

fn hold(edit flight: Flight, shape: Shape, ms: Int) {
  for _ in 0..ms { flight.step(shape) }
}

test "each fall lasts as long as the schoolbook formula says" {
  ledge = each(Ledge.all)
  rise = F64(ledge.rise) / 1000.0
  seconds = (rise + (rise * rise + 2.0 * 9.81 * F64(ledge.meters)).sqrt()) / 9.81
  expect (F64(ledge.fall_time()) - seconds * 1000.0).abs() <= 1.5
}

// A second after leaving at 3 m/s up and 1.5 m/s out, she has dropped 4.905 - 3 meters.
expect Ledge.harbor.center_at(1000) == Place { out: 1500, up: 9095 }

// The book's records were set on these ledges, so a change to one should be meant.
test "each ledge has its own time in the air, its own distance and its own gold" {
  (ledge, ms, out, gold) = each(
    (Ledge.harbor, 1767, 2650, 350),
    (Ledge.lighthouse, 2396, 5510, 450),
    (Ledge.tooth, 1989, 8353, 450),
    (Ledge.pine, 3038, 8202, 550),
    (Ledge.arch, 3405, 11_577, 650),
  )
  expect ledge.fall_time() == ms and ledge.center_at(ms).out == out and ledge.gold == gold
}

test "a pike turns twice as fast as a stretch, and a tuck three and a half times" {
  (shape, degrees) = each((stretch, 200), (pike, 400), (tuck, 700))
  var flight = from_harbor(7)
  hold(edit flight, shape, 200)
  before = flight.somersault
  hold(edit flight, shape, 1000)
  expect flight.somersault - before == degrees * degree
}

test "opening out of a tuck brings back exactly the spin that she started with" {
  var flight = from_harbor(7)
  hold(edit flight, tuck, 500)
  hold(edit flight, stretch, 200)
  before = flight.somersault
  hold(edit flight, stretch, 500)
  expect flight.somersault - before == 100 * degree
}

test "a twist one way is undone by a twist the other way" {
  var flight = from_harbor(7)
  hold(edit flight, Shape { tilt: 300 }, 400)
  hold(edit flight, stretch, 100)

  // That is 2800 * 0.3 * (1 - 1 / 14) = 780 degrees a second, for 0.4 seconds.
  expect flight.twist / degree == 312
  hold(edit flight, Shape { tilt: -300 }, 400)
  hold(edit flight, stretch, 100)
  expect flight.twist == 0
}

// These are the inertias of 1, 1.7 and 2 about her spine, and 14, 7 and 4 across it.
test "folding slows a twist" {
  (fold, degrees) = each((0, 780), (700, 374), (1000, 210))
  var flight = from_harbor(7)
  hold(edit flight, Shape { fold, tilt: 300 }, 200)
  before = flight.twist
  hold(edit flight, Shape { fold, tilt: 300 }, 1000)
  expect (flight.twist - before) / degree == degrees
}

// Each step of spin is worth 400,000, less what the ledge and the takeoff don't grip.
fn momentum_by_hand(launch: Launch) -> F64 {
  ledge = match launch.ledge {
    :tooth => 1.3
    :pine => 0.95
    else => 1.0
  }

  takeoff = match launch.takeoff {
    :forward => 1.0
    :back => 0.95
    else => 0.9
  }

  400_000.0 * F64(launch.spin) * ledge * takeoff
}

// This measures her turning from outside, and works the momentum out again as a vector.
fn expect_same_momentum(launch: Launch, shape: Shape) {
  var flight = Flight(launch)
  hold(edit flight, shape, 200)
  before = copy flight
  hold(edit flight, shape, 1000)
  somersault = F64(flight.somersault - before.somersault) / 1000.0
  twist = F64(flight.twist - before.twist) / 1000.0

  sine = F64(shape.tilt) / 1000.0
  cosine = (1.0 - sine * sine).sqrt()
  along_spine = F64(shape.spine_inertia()) * (twist + somersault * sine)
  across_spine = F64(shape.inertia()) * somersault * cosine
  expect (along_spine * sine + across_spine * cosine).is_near(momentum_by_hand(launch), 2800.0)
  expect (along_spine * cosine - across_spine * sine).is_near(0.0, 2800.0)
}

test "in any shape, her momentum keeps its size and stays square to the somersault" (
  launch: Launch,
  shape: Shape,
) {
  expect_same_momentum(launch, shape)
}

test "a twist fits her momentum from every ledge, with every takeoff and spin" {
  for ledge in Ledge.all {
    for takeoff in Takeoff.all {
      for spin in 0..=10 {
        expect_same_momentum(Launch { ledge, takeoff, spin }, Shape { fold: 300, tilt: -300 })
      }
    }
  }
}

test "nothing moves once she's in the water" {
  var flight = from_harbor(7)
  hold(edit flight, tuck, 5000)
  expect flight.has_landed() and flight.ms == Ledge.harbor.fall_time()
}
