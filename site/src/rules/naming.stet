// Reads a flight, and names the dive.
import json { Json }
import ./flight { Flight, half_turn }
import ./ledge { Takeoff }

pub type Count = Int where it >= 0

// No fall has time for more half turns of either kind than this.
const most_halves = 44

// Two dives are the same dive if they have the same Name. The ledge and the shapes that she made on
// the way aren't part of it.
pub type Name {
  pub readonly takeoff: Takeoff,
  pub readonly half_somersaults: Count,
  pub readonly half_twists: Count,
}
  // Every name that's made keeps to this, and a saved book that doesn't can't be read.
  claim @half_somersaults <= most_halves and @half_twists <= most_halves

pub Name is Json

pub fn Name.new(takeoff: Takeoff, half_somersaults: Count, half_twists: Count) -> Name {
  proved require half_somersaults <= most_halves and half_twists <= most_halves

  Name { takeoff, half_somersaults, half_twists }
}

// The whole number of half turns that's nearest to `angle`. A tie goes to the higher number.
pub fn nearest_halves(angle: Int) -> Int {
  claim -half_turn <= 2 * (angle - result * half_turn) < half_turn

  (angle + half_turn / 2).floor_div(half_turn)
}

// How far `angle` is past the nearest half turn. It's negative if it falls short.
pub fn past_half_turn(angle: Int) -> Int {
  claim -half_turn <= 2 * result < half_turn

  angle - nearest_halves(angle) * half_turn
}

pub fn name_of(flight: Flight) -> Name {
  // A dive is named for her takeoff, and a jump just for the way that she faced.
  claim if result.half_somersaults > 0 {
    result.takeoff == flight.launch.takeoff
  } else {
    result.takeoff is :forward | :back and result.takeoff.facing == flight.launch.takeoff.facing
  }

  // She's never given, or denied, more than a quarter of a turn.
  claim (flight.somersault - result.half_somersaults * 180_000).abs() <= 90_000
  claim (flight.twist.abs() - result.half_twists * 180_000).abs() <= 90_000

  (takeoff, half_somersaults) = (flight.launch.takeoff, nearest_halves(flight.somersault))
  named_for = if half_somersaults == 0 { as_jump(takeoff) } else { takeoff }
  Name(named_for, half_somersaults, nearest_halves(flight.twist.abs()))
}

// No diver knows a reverse or an inward jump.
table as_jump(takeoff: Takeoff) -> Takeoff {
  :forward or :reverse => :forward
  :back or :inward     => :back
}

// A diver who turns less than a quarter of a somersault has only jumped. Two jumps are one dive if
// they start facing the same way and have the same twists, and otherwise they're two.
pub proof fn a_jump_has_one_name(one: Flight, other: Flight) {
  require one.somersault < 90_000 and other.somersault < 90_000

  spec same_facing = one.launch.takeoff.facing == other.launch.takeoff.facing
  spec same_twists = nearest_halves(one.twist.abs()) == nearest_halves(other.twist.abs())
  claim (name_of(one) == name_of(other)) == (same_facing and same_twists)
}

pub fn Name.is_head_first(self) -> Bool { @half_somersaults % 2 == 1 }

// The difficulty is in tenths. A dive that mixes somersaults with twists gets a little extra.
pub fn Name.difficulty(self) -> Int {
  claim result >= 10

  mix = min(@half_somersaults, @half_twists)
  10 + awkwardness(@takeoff) + 3 * @half_somersaults + 2 * @half_twists + mix
}

// Nobody loses difficulty by fitting in another half somersault or half twist.
pub proof fn more_turning_is_worth_more(less: Name, more: Name) {
  require less.takeoff == more.takeoff and less != more
  require less.half_somersaults <= more.half_somersaults
  require less.half_twists <= more.half_twists

  claim less.difficulty() < more.difficulty()
}

table awkwardness(takeoff: Takeoff) -> Int {
  :forward            => 0
  :back               => 2
  :reverse or :inward => 4
}

// The dive as an announcer would say it, such as "Back 2½ Somersaults, 1½ Twists".
pub fn Name.title(self) -> Text {
  turning = match @half_somersaults {
    0 => "Jump"
    1 => "Dive"
    2 => "Somersault"
    else => halves_of(@half_somersaults, "Somersault")
  }

  twisting = if @half_twists == 0 { "" } else { ", {halves_of(@half_twists, "Twist")}" }
  "{@takeoff.title} {turning}{twisting}"
}

// The dive's number in the sport's own code, such as 107 or 5253. The code has one digit for each
// count of a twisting dive, so a count that needs two is put in brackets.
pub fn Name.number(self) -> Text {
  group = Int(@takeoff) + 1
  if @half_twists == 0 { return "{group}0{@half_somersaults}" }
  "5{group}{as_digit(@half_somersaults)}{as_digit(@half_twists)}"
}

fn as_digit(count: Int) -> Text {
  if count < 10 { "{count}" } else { "({count})" }
}

// Writes 5 halves as "2½".
pub fn in_halves(halves: Int) -> Text {
  if halves == 1 { "½" } else if halves % 2 == 1 { "{halves / 2}½" } else { "{halves / 2}" }
}

// Writes 5 halves as "2½ marks". A half or one takes the singular.
pub fn halves_of(halves: Int, noun: Str) -> Text {
  ending = if halves is 1 | 2 { "" } else { "s" }
  "{in_halves(halves)} {noun}{ending}"
}

const birds: List<Text> = [
  "Heron", "Swan", "Dipper", "Kingfisher", "Puffin", "Tern", "Petrel", "Gannet", "Skua", "Osprey",
  "Shearwater", "Cormorant", "Frigatebird", "Albatross", "Swift", "Peregrine",
]

const manners: List<Text> = [
  "Plain", "Glancing", "Turning", "Curling", "Braided", "Winding", "Spiral", "Corkscrew",
  "Whirling", "Dizzy", "Cyclone", "Maelstrom",
]

// What they'd call it on the quay. The somersaults choose a bird, and the twists its manner.
pub fn Name.nickname(self) -> Text {
  manner = manners.get(@half_twists) else "Impossible"
  bird = birds.get(@half_somersaults) else "Phoenix"
  "the {manner} {bird}"
}
