// The shapes that she can make in the air, and how hard each one is to turn.

pub const tightest = 1000
pub const steepest = 300

// This runs from 0 for a full stretch, through a pike, to `tightest` for a tuck.
pub type Fold = Int where 0 <= it <= tightest

// How far her arms have tipped her out of the somersault's plane, as a sine in thousandths. A tilt
// puts some of her momentum along her spine, and that's where a twist comes from.
pub type Tilt = Int where -steepest <= it <= steepest

pub data Shape { fold: Fold = 0, tilt: Tilt = 0 }

pub const stretch = Shape {}
pub const pike = Shape { fold: 700 }
pub const tuck = Shape { fold: tightest }

// From this fold she counts as tucked: the dial lights "tuck", and an entry is a cannonball.
pub const nearly_tucked = 800

// These are the most that she can change in a millisecond.
const fold_speed = 7
const tilt_speed = 5

// Her moment of inertia for a somersault, in thousandths of a kilogram square meter.
pub fn Shape.inertia(self) -> Int {
  claim result > 0

  14_000 - 10 * @fold
}

// Her moment of inertia about her spine, which grows as she folds.
pub fn Shape.spine_inertia(self) -> Int {
  claim 0 < result < @inertia()

  1000 + @fold
}

// The shape that she has after reaching for `wanted` for a millisecond.
pub fn Shape.toward(self, wanted: Shape) -> Shape {
  claim is_on_the_way(@fold, result.fold, wanted.fold)
  claim is_on_the_way(@tilt, result.tilt, wanted.tilt)

  Shape {
    fold: wanted.fold.clamp(@fold - fold_speed, @fold + fold_speed),
    tilt: wanted.tilt.clamp(@tilt - tilt_speed, @tilt + tilt_speed),
  }
}

// `next` is nearer to `wanted` than `now` was, if it can be, and hasn't gone past it.
spec fn is_on_the_way(now: Int, next: Int, wanted: Int) -> Bool {
  next == wanted or now < next < wanted or wanted < next < now
}

pub proof fn a_tighter_shape_is_easier_to_turn(loose: Shape, tight: Shape) {
  require loose.fold < tight.fold

  claim tight.inertia() < loose.inertia()
}
