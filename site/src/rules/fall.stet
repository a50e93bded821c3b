// A flight, with the record of it that's printed afterward.
import ./flight { Flight }
import ./ledge { Launch, center_height }
import ./shape { Shape }
import ./steering { steer }

pub const frame_count = 12

// She counts as open if she's folded no more than this.
const open_fold = 250

pub type Fall {
  pub readonly flight: Flight,
  pub readonly duration: Int,
  // The frozen poses so far. They're evenly spaced in time, from the takeoff to the entry.
  pub readonly frames: List<Flight>,
  // The moment when she came out of a fold, if she has stayed open since.
  pub readonly opening: Flight? = none,
}

pub fn Fall.new(launch: Launch) -> Fall {
  Fall { flight: Flight(launch), duration: launch.ledge.fall_time(), frames: [Flight(launch)] }
}

// Plays the fall on until `ms` after the takeoff, or until she lands.
pub fn Fall.play_until(edit self, ms: Int, wanted: Shape) {
  while @flight.ms < min(ms, @duration) {
    was_open = is_open(@flight)
    steer(edit @flight, wanted)
    if is_open(@flight) != was_open {
      @opening = if was_open { none } else { copy @flight }
    }

    // No shape can change how long she falls, so the time of each frame is known from the start.
    if @flight.ms == @duration * @frames.size / (frame_count - 1) { @frames.push(@flight) }
  }
}

fn is_open(flight: Flight) -> Bool { flight.shape.fold <= open_fold }

// How far she still has to fall, such as "12.4 m".
pub fn height_text(flight: Flight) -> Text {
  tenths = max(0, flight.center().up - center_height + 50) / 100
  "{tenths / 10}.{tenths % 10} m"
}
