// The fall itself, a millisecond at a time. It's all in whole numbers, so no spin is gained or lost
// by rounding. Angles are in thousandths of a degree.
import ./ledge { Launch, Place }
import ./shape { Shape }

pub const degree = 1000
pub const half_turn = 180 * degree

// Only `step` can change a Flight.
pub type Flight {
  pub readonly launch: Launch,
  pub readonly ms: Int = 0,
  pub readonly shape: Shape = Shape {},
  // How far she has somersaulted, in the direction of her takeoff.
  pub readonly somersault: Int = 0,
  // How far she has twisted. A twist one way undoes a twist the other way.
  pub readonly twist: Int = 0,
  // What was left over when her momentum was last divided by her inertia.
  carry: Int = 0,
}
  claim @ms >= 0 and @somersault >= 0 and 0 <= @carry < 14_000
  // A diver who leaves with no spin can't get any, whatever she does.
  claim if @launch.spin == 0 { @somersault == 0 and @twist == 0 and @carry == 0 }

pub fn Flight.new(launch: Launch) -> Flight { Flight { launch } }

pub fn Flight.center(self) -> Place { @launch.ledge.center_at(@ms) }

pub fn Flight.has_landed(self) -> Bool { @launch.ledge.is_in_water_at(@ms) }

// Moves on by a millisecond, in which she reaches for the shape `wanted`.
pub fn Flight.step(edit self, wanted: Shape) {
  claim @launch == old @launch
  claim if old @has_landed() { identical(self, old self) } else { @ms == old @ms + 1 }

  // How far she turns, times the inertia of her shape, is the momentum that she left with.
  claim if not old @has_landed() {
    (@somersault - old @somersault) * @shape.inertia() + @carry - old @carry == @launch.momentum()
  }

  claim @somersault >= old @somersault
  claim if @shape.tilt == 0 { @twist == old @twist }

  if @has_landed() { return }
  next = @shape.toward(wanted)
  momentum = @launch.momentum()
  due = momentum + @carry
  @ms += 1
  @shape = next
  @somersault += due / next.inertia()
  @carry = due % next.inertia()
  @twist += twist_rate(momentum, next)
}

// She turns like a spinning top that nothing touches. Her spine circles her momentum at
// `momentum / inertia`, which is the somersault, and she turns about her spine at
// `momentum * tilt * (1 / spine_inertia - 1 / inertia)`, which is the twist.
fn twist_rate(momentum: Int, shape: Shape) -> Int {
  (across, along) = (shape.inertia(), shape.spine_inertia())
  momentum * shape.tilt * (across - along) / (1000 * across * along)
}

// Two divers leave together, and each makes whatever shapes she likes. They have the same momentum,
// their centers are in the same place, and neither lands before the other.
pub fn fall_together(launch: Launch, shapes: [(Shape, Shape)]) -> Bool {
  claim result

  var one = Flight(launch), other = Flight(launch)
  for (ones, others) in shapes {
    invariant one.launch == launch and other.launch == launch and one.ms == other.ms

    one.step(ones)
    other.step(others)
  }

  one.launch.momentum() == other.launch.momentum()
    and one.center() == other.center()
    and one.has_landed() == other.has_landed()
}
