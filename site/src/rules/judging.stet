// How she met the water, and what the judges make of it.
import ./flight { Flight, degree }
import ./naming { name_of, past_half_turn }
import ./shape { Fold, nearly_tucked }

pub type Degrees = Int where -90 <= it <= 90

// A mark is in half points, so 20 is a perfect ten.
pub type Mark = Int where 0 <= it <= 20

// The sum of the three marks that count, in half points.
pub type Award = Int where 0 <= it <= 60

pub data Entry {
  // How far she is from upright. It's negative if she's short, and positive if she has gone over.
  lean: Degrees = 0,
  // How far her shoulders are from square.
  skew: Degrees = 0,
  fold: Fold = 0,
}

pub fn entry_of(flight: Flight) -> Entry {
  // The judges see how far she is from the dive that she's given, to within a degree.
  spec name = name_of(flight)
  claim (flight.somersault - 180_000 * name.half_somersaults - 1000 * result.lean).abs() < 1000
  claim ((flight.twist.abs() - 180_000 * name.half_twists).abs() - 1000 * result.skew.abs()).abs()
    < 1000
  claim result.fold == flight.shape.fold

  Entry {
    lean: past_half_turn(flight.somersault) / degree,
    skew: past_half_turn(flight.twist) / degree,
    fold: flight.shape.fold,
  }
}

// Each judge has a fault that they mind the most. The first two columns are the hundredths of a
// half point that they take off for each degree, and the last is what they take off for a tuck.
pub table Judge | per_lean: Int | per_skew: Int | for_tuck: Int {
  stickler      | 36            | 12            | 1400
  tailor        | 27            | 16            | 1300
  elder         | 30            | 10            | 1400
  dancer        | 28            | 9             | 1800
  uncle         | 25            | 7             | 1000
}

// Nobody can see a lean of this many degrees.
const unseen_lean = 2

pub fn Judge.mark(self, entry: Entry) -> Mark {
  claim if entry == Entry {} { result == 20 }
  claim if entry.lean.abs() >= 85 { result == 0 }

  for_lean = @per_lean * max(0, entry.lean.abs() - unseen_lean)
  for_skew = @per_skew * entry.skew.abs()
  for_fold = @for_tuck * entry.fold / 1000
  max(0, 20 - (for_lean + for_skew + for_fold + 50) / 100)
}

pub proof fn a_worse_entry_never_scores_more(judge: Judge, better: Entry, worse: Entry) {
  require better.lean.abs() <= worse.lean.abs() and better.skew.abs() <= worse.skew.abs()
  require better.fold <= worse.fold

  claim judge.mark(worse) <= judge.mark(better)
}

// The five marks, from the lowest to the highest.
pub fn Entry.marks(self) -> List<Mark> {
  claim result.size == 5 and is_permutation(result, Judge.all.map(judge => judge.mark(self)))
  claim every i in 1..result.size { result[i - 1] <= result[i] }

  Judge.all.map(judge => judge.mark(self)).sorted()
}

// The sum of the marks that count, which leaves out the lowest and the highest.
pub fn Entry.award(self) -> Award {
  claim result == middle_three(
    Judge.stickler.mark(self),
    Judge.tailor.mark(self),
    Judge.elder.mark(self),
    Judge.dancer.mark(self),
    Judge.uncle.mark(self),
  )

  // So the sum always fits an Award.
  claim never panics

  marks = @marks()
  marks[1] + marks[2] + marks[3]
}

spec fn middle_three(a: Int, b: Int, c: Int, d: Int, e: Int) -> Int {
  lowest = min(a, min(b, min(c, min(d, e))))
  highest = max(a, max(b, max(c, max(d, e))))
  a + b + c + d + e - lowest - highest
}

// Leaving out two marks never lets a worse entry come out ahead.
pub proof fn a_worse_entry_is_never_awarded_more(better: Entry, worse: Entry) {
  require better.lean.abs() <= worse.lean.abs() and better.skew.abs() <= worse.skew.abs()
  require better.fold <= worse.fold

  claim worse.award() <= better.award()

  prove every judge: Judge { judge.mark(worse) <= judge.mark(better) }
}

// A flat entry or a cannonball goes in neither head first nor feet first.
pub table Verdict | title: Str          | is_end_first: Bool {
  rip             | "A rip entry"       | true
  clean           | "A clean entry"     | true
  short           | "Short of upright"  | true
  over            | "Gone over"         | true
  twisted         | "Still twisting"    | true
  folded          | "Still folded"      | true
  cannonball      | "Cannonball!"       | false
  belly_flop      | "Belly flop!"       | false
  back_slap       | "Flat on her back!" | false
  side_slap       | "Flat on her side!" | false
}

// She lands flat from this lean, and on her side if her skew is past `side_skew` too.
const flat_lean = 55
const side_skew = 60

// A rip takes 27 marks, and a clean entry 22½.
const rip_award = 54
const clean_award = 45

// Below those, a fold this tight is the fault that's seen. So is a skew of over this many times
// her lean.
const seen_fold = 300
const seen_skew_per_lean = 3

// The one thing that everybody on the quay saw.
pub fn verdict_of(flight: Flight) -> Verdict {
  entry = entry_of(flight)
  if entry.fold >= nearly_tucked { return :cannonball }
  if entry.lean.abs() >= flat_lean { return flat_side(flight) }
  if entry.award() >= rip_award { return :rip }
  if entry.award() >= clean_award { return :clean }
  if entry.fold >= seen_fold { return :folded }
  if entry.skew.abs() > seen_skew_per_lean * entry.lean.abs() { return :twisted }
  if entry.lean < 0 { :short } else { :over }
}

// Which side of her a flat entry lands on. A forward takeoff starts to tip her onto her front, and
// each half somersault or half twist turns her over.
fn flat_side(flight: Flight) -> Verdict {
  (entry, name, takeoff) = (entry_of(flight), name_of(flight), flight.launch.takeoff)
  if entry.skew.abs() > side_skew { return :side_slap }
  turns_over = if (name.half_somersaults + name.half_twists) % 2 == 0 { 1 } else { -1 }
  if takeoff.facing * takeoff.turning * turns_over * entry.lean > 0 {
    :belly_flop
  } else {
    :back_slap
  }
}
