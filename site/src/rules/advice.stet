// The coach's advice on a practice dive: when to let go, for a better entry.
import ./fall { Fall, height_text, the_same_steering_gives_the_same_fall, time_text }
import ./flight { Flight }
import ./judging { Award, entry_of }
import ./naming { Name, halves_of, name_of }
import ./shape { Shape, stretch, tuck }

// She tries letting go at every hundredth of a second.
const try_every = 10

// A dive that can reach 22½ marks is worth mending. This is in halves.
const worth_mending = 45

// What came of letting go at one moment.
data Try { name: Name, award: Award }

// The player's dive, and the coach's tries so far. She makes them one at a time, so that the page
// can go on in between.
pub type Lesson { pub readonly dive: Fall, tries: List<Try> = [] }
  claim @dive.flight.has_landed() and 10 * @tries.size < @dive.duration + 10
  claim every i, made in @tries { made == try_at(@dive, 10 * i) }

pub fn Lesson.new(take dive: Fall) -> Lesson {
  require dive.flight.has_landed()

  Lesson { dive }
}

pub fn Lesson.is_done(self) -> Bool { @tries.size * try_every >= @dive.duration }

pub fn Lesson.try_next(edit self) {
  claim identical(@dive, old @dive)
  claim old @is_done() or @tries.size == old @tries.size + 1

  if not @is_done() { @tries.push(try_at(@dive, @tries.size * try_every)) }
}

// `fall` is her pick, from the ledge to the water, and `letting_go` is the moment that she names.
// `tucking` is the moment when her own tuck takes over from the player's steering, if it does.
pub data Advice { fall: Fall, letting_go: Flight, tucking: Flight? }

// This is none if she can't better the dive.
pub fn Lesson.advice(self) -> Advice? {
  require @is_done()

  claim if result is some(advice) {
    does_as_told(advice.fall, @dive, advice.letting_go.ms)
      and entry_of(advice.fall.flight).award() > entry_of(@dive.flight).award()
  }

  // The moment that she names is a hundredth of a second in that fall, before the water.
  claim if result is some(advice) {
    moment = advice.letting_go
    0 <= moment.ms < @dive.duration and moment.ms % 10 == 0 and moment.launch == @dive.flight.launch
  }

  // She says to tuck just if the player asked for nothing but a stretch from before that moment.
  claim if result is some(advice) {
    ms = advice.letting_go.ms
    (advice.tucking is not none)
      == (ms > 0 and every at in ms - 1..@dive.duration { @dive.steering[at] == stretch })
  }

  // Her pick is the player's steering up to the start of that tuck, and a tuck from there to her
  // moment. It starts just where the player stopped steering.
  claim if result is some(advice) and advice.tucking is some(start) {
    0 <= start.ms < advice.letting_go.ms
      and (start.ms == 0 or @dive.steering[start.ms - 1] != stretch)
      and every at in start.ms..@dive.duration { @dive.steering[at] == stretch }
      and every at in 0..start.ms { advice.fall.steering[at] == @dive.steering[at] }
      and every at in start.ms..advice.letting_go.ms { advice.fall.steering[at] == tuck }
  }

  // She never keeps quiet about a better try at the same dive, or offers a worse one.
  spec offered = entry_of(result?.fall.flight else @dive.flight).award()
  claim every made in @tries { made.name != name_of(@dive.flight) or made.award <= offered }

  best = try pick(@tries, name_of(@dive.flight))
  if @tries[best].award <= entry_of(@dive.flight).award() { return none }
  ms = best * try_every
  fall = attempt(@dive, ms)
  prove entry_of(fall.flight).award() == @tries[best].award
  tuck_at = steered_until(@dive)
  tucking = if tuck_at < ms { some(fall.wound_back(tuck_at).flight) } else { none }
  Advice { fall, letting_go: fall.wound_back(ms).flight, tucking }
}

pub fn Advice.words(self) -> Text {
  (ms, entry) = (@letting_go.ms, @fall.flight)
  order = match @tucking {
    some(start) if start.ms > 0 => "Tuck from {time_text(start)} until"
    some(_) => "Tuck until"
    none => "Let go at"
  }

  moment = "{ms / 1000}.{(ms % 1000 / 10).zero_pad(2)} s ({height_text(@letting_go)})"
  "{order} {moment} for {name_of(entry).title()}, {halves_of(entry_of(entry).award(), "mark")}."
}

// Whoever does as she says gets her very fall, and so its name and its marks, which beat the
// dive's.
pub proof fn following_her_advice_keeps_her_promise(lesson: Lesson, follower: Fall) {
  require lesson.is_done()

  claim if lesson.advice() returns some(advice)
      and does_as_told(follower, lesson.dive, advice.letting_go.ms) {
    follower.flight == advice.fall.flight
      and entry_of(follower.flight).award() > entry_of(lesson.dive.flight).award()
  } by {
    if lesson.advice() is some(advice) {
      the_same_steering_gives_the_same_fall(follower, advice.fall)
    }
  }
}

// `fall` has the takeoff of `dive`, and its steering until that last asked for anything but a
// stretch, and then a tuck. From `ms` on, it has a stretch all the way to the water.
spec fn does_as_told(fall: Fall, dive: Fall, ms: Int) -> Bool {
  fall.flight.launch == dive.flight.launch
    and fall.flight.has_landed()
    and every at, wanted in fall.steering {
      if at >= ms {
        wanted == stretch
      } else if any later in at..dive.steering.size { dive.steering[later] != stretch } {
        wanted == dive.steering[at]
      } else {
        wanted == tuck
      }
    }
}

// The moment after which the player asked for nothing but a stretch.
fn steered_until(dive: Fall) -> Int {
  match dive.steering.find_last_where(wanted => wanted != stretch) {
    some(last) => last + 1
    none => 0
  }
}

fn attempt(dive: Fall, let_go_at: Size) -> Fall {
  claim does_as_told(result, dive, let_go_at)
  claim terminates
  claim never panics

  var fall = dive.wound_back(min(let_go_at, steered_until(dive)))
  fall.play_until(let_go_at, tuck)
  fall.play_until(fall.duration, stretch)
  fall
}

fn try_at(dive: Fall, ms: Size) -> Try {
  claim terminates
  claim never panics

  entry = attempt(dive, ms).flight
  Try { name: name_of(entry), award: entry_of(entry).award() }
}

// Finds the best-marked of the tries that she weighs for a dive called `name`, the first in a tie.
fn pick(tries: [Try], name: Name) -> Int? {
  claim is_best(result, tries, name)

  can_be_mended = tries.any(made => made.name == name and made.award >= worth_mending)
  var best: Int? = none
  for i, made in tries {
    counts = made.name == name or (not can_be_mended and is_next_to(made.name, name))
    is_beaten = best is some(at) and tries[at].award >= made.award
    if counts and not is_beaten { best = i }
  }

  best
}

spec fn is_best(best: Int?, tries: [Try], name: Name) -> Bool {
  at = best else return every i in 0..tries.size { not is_weighed(tries[i], tries, name) }
  0 <= at < tries.size and is_weighed(tries[at], tries, name) and every i in 0..tries.size {
    not is_weighed(tries[i], tries, name)
      or tries[i].award < tries[at].award
      or (tries[i].award == tries[at].award and i >= at)
  }
}

spec fn is_weighed(made: Try, tries: [Try], name: Name) -> Bool {
  made.name == name
    or (made.name.half_twists == name.half_twists
      and made.name.half_somersaults - name.half_somersaults is -1 | 1
      and every other in tries { other.name != name or other.award < 45 })
}

// The takeoffs aren't compared, since a Reverse Dive with a half somersault fewer is a Forward
// Jump.
fn is_next_to(one: Name, other: Name) -> Bool {
  one.half_twists == other.half_twists
    and (one.half_somersaults - other.half_somersaults).abs() == 1
}
