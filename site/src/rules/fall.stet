// A flight, with the record of it that's printed afterward.
import ./flight { Flight, follows }
import ./ledge { Launch, center_height }
import ./shape { Shape }
import ./steering { obeys, steer, steered }

pub const pose_count = 12

// She counts as open if she's folded no more than this.
const open_fold = 250

pub type Fall {
  pub readonly flight: Flight,
  pub readonly duration: Int,
  // The frozen poses so far. They're evenly spaced in time, from the takeoff to the entry.
  pub readonly poses: List<Flight>,
  // The moment when she came out of a fold, if she has stayed open since.
  pub readonly opening: Flight? = none,
  // The shape that was asked for in each millisecond so far.
  pub readonly steering: List<Shape> = [],
  // How she was in each millisecond so far. Only the proofs keep this.
  moments: ProofOnly<List<Flight>>,
}
  // It's one unbroken fall, from the takeoff until now.
  claim @moments.size == @flight.ms + 1
  claim @moments[0] == Flight(@flight.launch) and @moments[@flight.ms] == @flight
  claim every ms in 1..@moments.size { follows(@moments[ms - 1], @moments[ms]) }
  claim every ms, moment in @moments { moment.ms == ms and moment.launch == @flight.launch }
  // Nothing but her takeoff and her steering decides how it goes.
  claim @steering.size == @flight.ms
  claim every ms, wanted in @steering { @moments[ms + 1] == steered(@moments[ms], wanted) }
  // It lasts as long as any other fall from that ledge.
  claim @duration == @flight.launch.ledge.fall_time() and @flight.ms <= @duration
  // Each pose is that fall at its own time, and every pose that's due has been taken.
  claim 1 <= @poses.size <= 12 and @flight.ms < @duration * @poses.size / 11
  claim every i, pose in @poses { pose.ms == @duration * i / 11 }
  claim every pose in @poses { pose.ms <= @flight.ms and pose == @moments[pose.ms] }
  claim if @opening is some(moment) { moment.ms <= @flight.ms and moment == @moments[moment.ms] }
  claim is_last_opening(@opening, @moments)
  // What she has done can't be undone.
  claim every method {
    @moments.size >= old @moments.size and @moments[..old @moments.size] == old @moments
  }

// She was folded just before `opening`, and has been open since. If there's none, she's folded now
// or never was.
spec fn is_last_opening(opening: Flight?, moments: [Flight]) -> Bool {
  match opening {
    some(moment) => moment.ms >= 1
      and not is_open(moments[moment.ms - 1])
      and every ms in moment.ms..moments.size { is_open(moments[ms]) }
    none => not is_open(moments[moments.size - 1]) or every moment in moments { is_open(moment) }
  }
}

// Code can't compare `moments`, so this compares all the rest.
pub Fall is Equal {
  fn equals(self, other: Fall) -> Bool {
    @flight == other.flight
      and @duration == other.duration
      and @poses == other.poses
      and @opening == other.opening
      and @steering == other.steering
  }
}

pub fn Fall.new(launch: Launch) -> Fall {
  claim result.flight == Flight(launch)

  flight = Flight(launch)
  Fall {
    flight,
    duration: launch.ledge.fall_time(),
    poses: [flight],
    moments: proof_only([flight]),
  }
}

// Plays the fall on until `ms` after the takeoff, or until she lands.
pub fn Fall.play_until(edit self, ms: Int, wanted: Shape) {
  claim @flight.launch == old @flight.launch
  claim @flight.ms == max(old @flight.ms, min(ms, old @duration))
  claim @steering[..old @flight.ms] == old @steering
  claim every at in old @flight.ms..@flight.ms { @steering[at] == wanted }
  claim every at in old @moments.size..@moments.size {
    obeys(@moments[at - 1].shape, @moments[at].shape, wanted)
  }

  claim terminates
  claim never panics

  while @flight.ms < min(ms, @duration) {
    was_open = is_open(@flight)
    steer(edit @flight, wanted)
    @steering.push(wanted)
    @moments = proof_only(@moments + [@flight])
    if is_open(@flight) != was_open {
      @opening = if was_open { none } else { copy @flight }
    }

    // No shape can change how long she falls, so the time of each pose is known from the start.
    if @flight.ms == @duration * @poses.size / (pose_count - 1) { @poses.push(@flight) }
  }
}

// Plays the fall on until `ms` after the takeoff, steered as `model` was at the same moments.
pub fn Fall.follow(edit self, model: Fall, ms: Int) {
  require model.flight.launch == @flight.launch

  claim @flight.launch == old @flight.launch
  claim @flight.ms == max(old @flight.ms, min(ms, model.flight.ms))
  claim @steering[..old @flight.ms] == old @steering
  claim every at in old @flight.ms..@flight.ms { @steering[at] == model.steering[at] }
  claim terminates
  claim never panics

  while @flight.ms < min(ms, model.flight.ms) {
    decreases model.flight.ms - @flight.ms

    @play_until(@flight.ms + 1, model.steering[@flight.ms])
  }
}

// The fall as it was `ms` after the takeoff. Nothing in a Fall is ever undone, so this is a new
// one, flown again from the ledge.
pub fn Fall.wound_back(self, ms: Int) -> Fall {
  require 0 <= ms <= @flight.ms

  claim result.flight.launch == @flight.launch and result.steering == @steering[..ms]
  claim result.flight == @moments[ms]
  claim terminates
  claim never panics

  var earlier = Fall(@flight.launch)
  earlier.follow(self, ms)
  proof alike_until(earlier, self, ms)
  earlier
}

// It makes no difference how a fall was played: in what steps, or how often it was wound back.
pub proof fn the_same_steering_gives_the_same_fall(one: Fall, other: Fall) {
  require one.flight.launch == other.flight.launch and one.steering == other.steering

  claim one.flight == other.flight and one.poses == other.poses and one.opening == other.opening

  alike_until(one, other, one.flight.ms)
  prove one.poses.size == other.poses.size by {
    prove every i in 0..one.poses.size { one.duration * i / 11 <= one.flight.ms }
    prove every i in 0..other.poses.size { one.duration * i / 11 <= one.flight.ms }
  }

  prove every i in 0..one.poses.size { one.poses[i] == other.poses[i] }
}

proof fn alike_until(one: Fall, other: Fall, ms: Int) {
  require one.flight.launch == other.flight.launch
    and 0 <= ms <= min(one.flight.ms, other.flight.ms)
  require every at in 0..ms { one.steering[at] == other.steering[at] }

  claim every at in 0..=ms { one.moments[at] == other.moments[at] }

  if ms > 0 { alike_until(one, other, ms - 1) }
}

// Two divers leave the same ledge, and each does whatever she likes. Their centers are in the same
// place at every moment and in every pose, and neither lands before the other.
pub proof fn no_shape_changes_her_path(one: Fall, other: Fall) {
  require one.flight.launch.ledge == other.flight.launch.ledge

  claim every ms in 0..=min(one.flight.ms, other.flight.ms) {
    one.moments[ms].center() == other.moments[ms].center()
      and one.moments[ms].has_landed() == other.moments[ms].has_landed()
  }

  claim every i in 0..min(one.poses.size, other.poses.size) {
    one.poses[i].center() == other.poses[i].center()
  }
}

// She lands just as her time is up. By then there are twelve poses, from the takeoff to the entry.
pub proof fn the_strip_has_the_whole_fall(fall: Fall) {
  claim fall.flight.has_landed() == (fall.flight.ms == fall.duration)
  claim fall.poses[0] == Flight(fall.flight.launch)
  claim if fall.flight.has_landed() { fall.poses.size == 12 and fall.poses[11] == fall.flight }
}

fn is_open(flight: Flight) -> Bool { flight.shape.fold <= open_fold }

// How far she still has to fall, such as "12.4 m".
pub fn height_text(flight: Flight) -> Text {
  tenths = max(0, flight.center().up - center_height + 50) / 100
  "{tenths / 10}.{tenths % 10} m"
}

// How long she has been falling, such as "0.963 s".
pub fn time_text(flight: Flight) -> Text { "{flight.ms / 1000}.{(flight.ms % 1000).zero_pad(3)} s" }
