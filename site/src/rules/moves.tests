// Ways to fly a fall that the tests share.
import ./fall { Fall }
import ./ledge { Launch }
import ./shape { Shape, stretch }

pub fn play_for(edit fall: Fall, ms: Int, shape: Shape) {
  fall.play_until(fall.flight.ms + ms, shape)
}

// Each move holds a shape for some milliseconds, times `scale`. She may still be in the air.
pub fn after_moves(launch: Launch, moves: [(u8, Shape)], scale: Int = 1) -> Fall {
  var fall = Fall(launch)
  for (ms, shape) in moves { play_for(edit fall, scale * Int(ms), shape) }
  fall
}

// Each shape is held until its millisecond, and then she stretches to the water.
pub fn flown(launch: Launch, moves: [(Int, Shape)]) -> Fall {
  var fall = Fall(launch)
  for (until, shape) in moves { fall.play_until(until, shape) }
  fall.play_until(9000, stretch)
  fall
}
