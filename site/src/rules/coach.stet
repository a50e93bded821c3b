// The coach has one showpiece for each ledge. She flies it by the same rules as the player.
import ./fall { Fall }
import ./ledge { Launch, Ledge, Spin, Takeoff }
import ./naming { Name, name_of }
import ./shape { Shape, steepest, stretch, tuck }

// She twists until the first of these milliseconds, tucks until the second, and then stretches.
data Routine { takeoff: Takeoff, spin: Spin, tuck_at: Int, open_at: Int }

table routine_for(ledge: Ledge) -> Routine {
  :harbor     => Routine { takeoff: :forward, spin: 9, tuck_at: 0, open_at: 1310 }
  :lighthouse => Routine { takeoff: :back, spin: 8, tuck_at: 700, open_at: 1457 }
  :tooth      => Routine { takeoff: :forward, spin: 8, tuck_at: 330, open_at: 1287 }
  :pine       => Routine { takeoff: :reverse, spin: 9, tuck_at: 900, open_at: 2035 }
  :arch       => Routine { takeoff: :inward, spin: 10, tuck_at: 1300, open_at: 2515 }
}

pub fn showpiece(ledge: Ledge) -> Fall {
  claim terminates
  claim never panics

  routine = routine_for(ledge)
  var fall = Fall(Launch { ledge, takeoff: routine.takeoff, spin: routine.spin })
  fall.play_until(routine.tuck_at, Shape { tilt: steepest })
  fall.play_until(routine.open_at, tuck)
  fall.play_until(fall.duration, stretch)
  fall
}

// The dive that she calls for the end of a contest, and the spin that she does it with.
pub data Call { name: Name, spin: Spin }

pub fn call_at(ledge: Ledge) -> Call {
  flight = showpiece(ledge).flight
  Call { name: name_of(flight), spin: flight.launch.spin }
}
