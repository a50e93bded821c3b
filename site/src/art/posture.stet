// The angles of her joints for each shape.
import ../rules/shape { pike, tuck }
import ./geometry { ease }

// Each is the direction of a part of her body, in degrees from straight up toward her front. `curl`
// is how much her back is rounded, and `spread` how far her arms are out to the sides.
pub data Posture {
  torso: F64 = 0.0,
  curl: F64 = 0.0,
  thigh: F64 = 180.0,
  shin: F64 = 180.0,
  foot: F64 = 172.0,
  arm: F64 = 0.0,
  forearm: F64 = 0.0,
  spread: F64 = -10.0,
}

pub Posture is vector

const stretched = Posture {}

const swan_fold = 250

const swan = Posture {
  torso: 10.0,
  thigh: 168.0,
  shin: 168.0,
  foot: 160.0,
  arm: 55.0,
  forearm: 55.0,
  spread: 50.0,
}

const piked = Posture {
  torso: 62.0,
  curl: 44.0,
  thigh: 98.0,
  shin: 98.0,
  foot: 92.0,
  arm: 128.0,
  forearm: 108.0,
  spread: 0.0,
}

const tucked = Posture {
  torso: 22.0,
  curl: 62.0,
  thigh: 62.0,
  shin: 203.0,
  foot: 192.0,
  arm: 150.0,
  forearm: 165.0,
  spread: 0.0,
}

const standing = Posture { curl: -6.0, foot: 108.0, arm: 178.0, forearm: 168.0, spread: 10.0 }

const crouched = Posture {
  torso: 42.0,
  curl: 10.0,
  thigh: 122.0,
  shin: 212.0,
  foot: 108.0,
  arm: 235.0,
  forearm: 225.0,
  spread: 10.0,
}

fn blend(from: Posture, to: Posture, amount: F64) -> Posture { from + (to - from) * amount }

// She folds from a stretch through a swan and a pike to a tuck.
pub fn folded(fold: Int) -> Posture {
  if fold < swan_fold { return blend(stretched, swan, share(fold, 0, swan_fold)) }
  if fold < pike.fold { return blend(swan, piked, share(fold, swan_fold, pike.fold)) }
  blend(piked, tucked, share(fold, pike.fold, tuck.fold))
}

// How much of the way `fold` is from one fold to another.
fn share(fold: Int, from: Int, to: Int) -> F64 { F64(fold - from) / F64(to - from) }

// She stands at 0, sinks into a crouch, and is on her toes with her arms up at 1.
pub fn winding_up(progress: F64) -> Posture {
  if progress < 0.65 { return blend(standing, crouched, ease(progress / 0.65)) }
  spring = (progress - 0.65) / 0.35
  blend(crouched, stretched, spring * spring)
}
