// The fall itself, a millisecond at a time. It's all in whole numbers, so rounding can't add to her
// momentum or wear it away. Angles are in thousandths of a degree.
import ./ledge { Launch, Place, is_where_gravity_puts_her, longest_fall }
import ./shape { Shape, stretch }

pub const degree = 1000
pub const half_turn = 180 * degree

// Only `step` can change a Flight.
pub type Flight {
  pub readonly launch: Launch,
  pub readonly ms: Int = 0,
  pub readonly shape: Shape = Shape {},
  // How far she has somersaulted, in the direction of her takeoff.
  pub readonly somersault: Int = 0,
  // How far she has twisted. A twist one way undoes a twist the other way.
  pub readonly twist: Int = 0,
  // What was left over when her momentum was last divided by her inertia.
  carry: Int = 0,
}
  claim @ms >= 0 and @somersault >= 0 and 0 <= @carry < @shape.inertia()
  // She stops at the water, and never turns by more than two degrees in a millisecond.
  claim @ms <= longest_fall and (@ms == 0 or not @launch.ledge.is_in_water_at(@ms - 1))
  claim @somersault <= 2 * degree * @ms and @twist.abs() <= 2 * degree * @ms
  // A diver who leaves with no spin can't get any, whatever she does.
  claim if @launch.spin == 0 { @somersault == 0 and @twist == 0 and @carry == 0 }
  // Nothing can move her on but by the laws of the fall, not even a method that's added later.
  claim every method { identical(self, old self) or follows(old self, self) }

// `after` is the same diver as `before`, a millisecond later, with the momentum that she left with.
pub spec fn follows(before: Flight, after: Flight) -> Bool {
  after.launch == before.launch
    and after.ms == before.ms + 1
    and not before.has_landed()
    and somersault_fits_momentum(before, after)
    and twist_fits_momentum(before, after)
}

// How far she somersaults, times the inertia of her shape, is exactly her momentum.
spec fn somersault_fits_momentum(before: Flight, after: Flight) -> Bool {
  turned = after.somersault - before.somersault
  turned * after.shape.inertia() + after.carry - before.carry == before.launch.momentum()
}

// Her spine turns by the twist, and by the tilt's share of the somersault. That, times the inertia
// about her spine, is the tilt's share of her momentum. A tilt is in thousandths, so these turns
// are in millionths of a degree, and rounding both angles can put them out by 1400.
spec fn twist_fits_momentum(before: Flight, after: Flight) -> Bool {
  (tilt, inertia) = (after.shape.tilt, after.shape.spine_inertia())
  turned = 1000 * (after.twist - before.twist) + tilt * (after.somersault - before.somersault)
  (turned * inertia - tilt * before.launch.momentum()).abs() <= 1400 * inertia
}

pub fn Flight.new(launch: Launch) -> Flight {
  claim result.launch == launch and result.ms == 0 and result.shape == stretch
  claim result.somersault == 0 and result.twist == 0

  Flight { launch }
}

pub fn Flight.center(self) -> Place {
  claim is_where_gravity_puts_her(@launch.ledge, @ms, result)

  @launch.ledge.center_at(@ms)
}

pub fn Flight.has_landed(self) -> Bool { @launch.ledge.is_in_water_at(@ms) }

// Moves on by a millisecond, in which she reaches for the shape `wanted`.
pub fn Flight.step(edit self, wanted: Shape) {
  claim if old @has_landed() { identical(self, old self) } else { follows(old self, self) }
  claim if not old @has_landed() { @shape == (old @shape).toward(wanted) }

  // She never turns back, and only twists the way that she's tilted.
  claim @somersault >= old @somersault
  claim if @shape.tilt >= 0 { @twist >= old @twist }
  claim if @shape.tilt <= 0 { @twist <= old @twist }

  // She can never slow below a stretch.
  claim if not old @has_landed() {
    @somersault - old @somersault >= @launch.momentum() / stretch.inertia()
  }

  claim never panics

  if @has_landed() { return }
  next = @shape.toward(wanted)
  momentum = @launch.momentum()
  due = momentum + @carry
  @ms += 1
  @shape = next
  @somersault += due / next.inertia()
  @carry = due % next.inertia()
  @twist += twist_rate(momentum, next)
  proof a_top_keeps_its_momentum(momentum, next, @somersault - old @somersault, @twist - old @twist)
}

// She turns like a spinning top that nothing touches. Her spine circles her momentum at
// `momentum / inertia`, which is the somersault, and she turns about her spine at
// `momentum * tilt * (1 / spine_inertia - 1 / inertia)`, which is the twist.
fn twist_rate(momentum: Int, shape: Shape) -> Int {
  (across, along) = (shape.inertia(), shape.spine_inertia())
  momentum * shape.tilt * (across - along) / (1000 * across * along)
}

// The top's two rates put the right momentum along her spine, but for what rounding takes off each.
proof fn a_top_keeps_its_momentum(momentum: Int, shape: Shape, somersault: Int, twist: Int) {
  spec (across, along, tilt) = (shape.inertia(), shape.spine_inertia(), shape.tilt)
  spec somersault_error = somersault * across - momentum
  spec twist_error = twist * (1000 * across * along) - momentum * tilt * (across - along)

  // A carry was left by her last shape, whose inertia may have been 70 more.
  require somersault_error.abs() <= across + 70 and twist_error.abs() < 1000 * across * along

  spec error = (1000 * twist + tilt * somersault) * along - tilt * momentum
  claim error.abs() <= 1400 * along

  // The momentum cancels out, which leaves just the two roundings.
  prove error * across == twist_error + tilt * somersault_error * along

  // The twist's accounts for 1000 of the 1400, and the somersault's for the rest.
  prove (tilt * somersault_error).abs() <= 400 * across
  prove error.abs() * across <= 1400 * along * across
}
