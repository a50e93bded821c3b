// The coach has one showpiece for each ledge. She flies it by the same rules as the player.
import ./fall { Fall }
import ./ledge { Launch, Ledge, Spin, Takeoff }
import ./shape { Shape, steepest, stretch, tuck }

// She twists until the first of these milliseconds, tucks until the second, and then stretches.
data Routine { takeoff: Takeoff, spin: Spin, tuck_at: Int, open_at: Int }

table routine_for(ledge: Ledge) -> Routine {
  :harbor     => Routine { takeoff: :forward, spin: 9, tuck_at: 0, open_at: 1310 }
  :lighthouse => Routine { takeoff: :back, spin: 8, tuck_at: 700, open_at: 1457 }
  :tooth      => Routine { takeoff: :forward, spin: 8, tuck_at: 330, open_at: 1287 }
  :pine       => Routine { takeoff: :reverse, spin: 9, tuck_at: 900, open_at: 2035 }
  :arch       => Routine { takeoff: :inward, spin: 10, tuck_at: 1300, open_at: 2515 }
}

pub fn launch_from(ledge: Ledge) -> Launch {
  routine = routine_for(ledge)
  Launch { ledge, takeoff: routine.takeoff, spin: routine.spin }
}

// Plays her showpiece on until `ms` after the takeoff.
pub fn play_until(edit fall: Fall, ms: Int) {
  routine = routine_for(fall.flight.launch.ledge)
  fall.play_until(min(ms, routine.tuck_at), Shape { tilt: steepest })
  fall.play_until(min(ms, routine.open_at), tuck)
  fall.play_until(ms, stretch)
}

pub fn showpiece(ledge: Ledge) -> Fall {
  var fall = Fall(launch_from(ledge))
  play_until(edit fall, ledge.fall_time())
  fall
}
