// Everything that's settled before her feet leave the ledge.
import json { Json }

// `meters` is the ledge's height. `rise` and `reach` are the speeds, in millimeters a second, at
// which it sends her up and out. `grip` is the percentage of her effort that turns into spin,
// and `gold` is the score that wins a gold medal there.
pub table Ledge | title: Str         | meters: Int | rise: Int | reach: Int | grip: Int | gold: Int {
  harbor        | "Harbor Platform"  | 10          | 3000      | 1500       | 100       | 350
  lighthouse    | "Lighthouse Board" | 20          | 3400      | 2300       | 100       | 450
  tooth         | "Goat's Tooth"     | 17          | 1200      | 4200       | 130       | 450
  pine          | "Leaning Pine"     | 24          | 7000      | 2700       | 95        | 550
  arch          | "Moon Arch"        | 48          | 2600      | 3400       | 100       | 650
}

// `facing` is 1 if she starts facing the sea and -1 if she faces the land. `turning` is 1 if her
// head first swings out to sea. The awkward takeoffs have less `grip`.
pub table Takeoff | title: Str | facing: Int | turning: Int | grip: Int {
  forward         | "Forward"  | 1           | 1            | 100
  back            | "Back"     | -1          | 1            | 95
  reverse         | "Reverse"  | 1           | -1           | 90
  inward          | "Inward"   | -1          | -1           | 90
}

pub Ledge is Json
pub Takeoff is Json

pub type Spin = Int where 0 <= it <= 10

pub data Launch { ledge: Ledge, takeoff: Takeoff, spin: Spin }

// A place in millimeters, out from the ledge's tip and up from the water.
pub data Place { out: Int, up: Int }

// Her center is this far above her feet when she stands, and about as far from her fingertips when
// she stretches. So it's also how high her center is when she meets the water.
pub const center_height = 1000

// No fall lasts more milliseconds than this.
pub const longest_fall = 4000

// This is in millimeters a second squared.
const half_gravity = 4905

// Her angular momentum. Dividing it by a shape's inertia gives thousandths of a degree for each
// millisecond.
pub fn Launch.momentum(self) -> Int {
  claim result >= 0 and (result == 0) == (@spin == 0)

  40 * @spin * @ledge.grip * @takeoff.grip
}

// Where her center is, `ms` milliseconds after she leaves. Her shape has no way to get in here.
pub fn Ledge.center_at(self, ms: Int) -> Place {
  claim is_where_gravity_puts_her(self, ms, result)

  climb = (@rise * ms * 1000 - half_gravity * ms * ms) / 1_000_000
  Place { out: @reach * ms / 1000, up: @meters * 1000 + center_height + climb }
}

// She starts a meter above the ledge and drifts out steadily, while gravity takes 9.81 m/s from her
// rise each second. `place` is within a millimeter of that, both ways.
pub spec fn is_where_gravity_puts_her(ledge: Ledge, ms: Int, place: Place) -> Bool {
  climbed = place.up - 1000 * (ledge.meters + 1)
  (1000 * place.out - ledge.reach * ms).abs() < 1000
    and (2_000_000 * climbed - (2000 * ledge.rise * ms - 9810 * ms * ms)).abs() < 2_000_000
}

pub fn Ledge.is_in_water_at(self, ms: Int) -> Bool { @center_at(ms).up <= center_height }

// How many milliseconds the fall lasts.
pub fn Ledge.fall_time(self) -> Int {
  claim result > 0 and @is_in_water_at(result)
  claim every ms in 0..result { not @is_in_water_at(ms) }

  // It ends with her center a meter above the water, less what she falls in a millisecond.
  claim 965 <= @center_at(result).up <= 1000
  claim result <= longest_fall
  claim terminates
  claim never panics

  var ms = 0
  while not @is_in_water_at(ms) { ms += 1 }
  ms
}
