import ./moves { after_moves, play_for }
import ./shape { stretch, tuck }
import ./steering { forecast }

const launch = Launch { ledge: :harbor, takeoff: :forward, spin: 7 }

test "the poses are evenly spaced, and her path is the same, whatever she does" (
  start: Launch,
  moves: List<(u8, Shape)>,
) {
  var fall = after_moves(start, moves), plain = Fall(start)
  fall.play_until(9000, tuck)
  plain.play_until(9000, stretch)

  expect fall.poses.size == 12 and fall.poses[0].ms == 0 and fall.poses[11] == fall.flight
  expect fall.flight.has_landed()
  for i in 1..12 {
    expect (11 * (fall.poses[i].ms - fall.poses[i - 1].ms) - fall.duration).abs() < 11
  }

  expect fall.poses.map(pose => pose.center()) == plain.poses.map(pose => pose.center())
}

test "each pose is what a diver who's steered the same way was doing at that time" (
  start: Launch,
  moves: List<(u8, Shape)>,
) {
  var fall = Fall(start), flight = Flight(start), film: List<Flight> = [Flight(start)]
  for (ms, shape) in moves.map(((ms, shape)) => (Int(ms), shape)) + [(4000, tuck)] {
    play_for(edit fall, ms, shape)
    for _ in 0..ms {
      steer(edit flight, shape)
      film.push(flight)
    }

    expect fall.flight == flight
  }

  expect fall.poses == List.filled_by(12, i => film[flight.ms * i / 11])
}

test "the forecast is just what she gets if she opens now" (
  start: Launch,
  moves: List<(u8, Shape)>,
) {
  var fall = after_moves(start, moves)
  promised = forecast(fall.flight)
  fall.play_until(9000, stretch)
  expect fall.flight == promised
}

test "a time that has already passed plays nothing" {
  var fall = Fall(launch)
  fall.play_until(500, tuck)
  before = copy fall
  for ms in [500, 499, 0, Int.min_value()] { fall.play_until(ms, stretch) }
  expect fall == before
  fall.play_until(Int.max_value(), stretch)
  expect fall != before and fall.flight.ms == 1767
}

test "the frame rate makes no difference" {
  var smooth = Fall(launch), jerky = Fall(launch)
  for ms in 0..=2000 by 4 { smooth.play_until(ms, tuck) }
  jerky.play_until(2000, tuck)
  expect smooth == jerky
}

test "the opening is the last time that she came out of a fold" {
  var fall = Fall(launch)
  fall.play_until(200, stretch)
  expect fall.opening is none

  // It takes 108 ms to open from a tuck.
  fall.play_until(400, tuck)
  fall.play_until(600, stretch)
  expect fall.opening?.ms == 508
  fall.play_until(892, tuck)
  expect fall.opening is none
  fall.play_until(2000, stretch)
  expect fall.opening.map(flight => height_text(flight)) == "8.1 m"
  expect height_text(fall.poses[0]) == "10.0 m" and height_text(fall.flight) == "0.0 m"
}

test "a fall that's wound back is just as it was at the time" (
  start: Launch,
  moves: List<(u8, Shape)>,
) {
  var fall = Fall(start), earlier: List<Fall> = [Fall(start)]
  for (ms, shape) in moves {
    play_for(edit fall, Int(ms), shape)
    earlier.push(fall)
  }

  fall.play_until(9000, tuck)
  for was in earlier + [fall] { expect fall.wound_back(was.flight.ms) == was }
}

// Each move winds back a little, and then plays on. `asked` is the steering that's left at the end.
test "a fall that's wound back again and again is the one that its steering gives straight through" (
  start: Launch,
  moves: List<(u8, u8, Shape)>,
) {
  var fall = Fall(start), asked = List<Shape>()
  for (back, on, shape) in moves {
    kept = max(0, fall.flight.ms - Int(back))
    fall = fall.wound_back(kept)
    fall.play_until(kept + 3 * Int(on), shape)
    asked.truncate(kept)
    asked.grow_by(fall.flight.ms - kept, shape)
  }

  var straight = Fall(start)
  for ms, shape in asked { straight.play_until(ms + 1, shape) }
  expect fall == straight and fall.steering == asked
  fall.play_until(9000, stretch)
  straight.play_until(9000, stretch)
  expect fall == straight
}
