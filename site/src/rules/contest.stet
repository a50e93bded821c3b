// A contest is five dives from one ledge. Points are in hundredths.
import ./coach { Call, call_at, showpiece }
import ./judging { Award }
import ./ledge { Ledge }
import ./naming { Name, name_of }

pub const round_count = 5

// Ending on the coach's call adds this many tenths to the dive's difficulty.
pub const call_bonus = 20

pub const repeat_warning = "Already done, so worth nothing"

pub data Round { name: Name, award: Award, is_repeat: Bool = false, bonus: Int = 0 }

// Half points times tenths are twentieths of a point.
pub fn Round.points(self) -> Int {
  if @is_repeat { 0 } else { @award * (@name.difficulty() + @bonus) * 5 }
}

pub type Contest {
  pub readonly ledge: Ledge,
  pub readonly call: Call,
  pub readonly rounds: List<Round> = [],
}
  claim @rounds.size <= round_count
  // A contest keeps the ledge and the call that it began with.
  claim every method { @ledge == old @ledge and @call == old @call }
  // Only the fifth dive can have a bonus, and only if it has the called name.
  claim every i, round in @rounds {
    round.bonus == 0 or (round.bonus == 20 and i == 4 and round.name == @call.name)
  }
  // A dive that's done again never has a bonus.
  claim every later, round in @rounds {
    every earlier in 0..later { @rounds[earlier].name != round.name or round.bonus == 0 }
  }
  // No dive earns its difficulty twice.
  claim every later, round in @rounds {
    every earlier in 0..later { @rounds[earlier].name != round.name or round.points() == 0 }
  }
  // A round is a repeat just if an earlier round had that name.
  claim every later, round in @rounds {
    round.is_repeat == any earlier in 0..later { @rounds[earlier].name == round.name }
  }
  // Any other round earns its own dive's difficulty.
  claim every round in @rounds {
    round.is_repeat or round.points() == 5 * round.award * (round.name.difficulty() + round.bonus)
  }
  // No round is ever taken off the sheet, which would let its dive earn again.
  claim every method {
    @rounds.size >= old @rounds.size and @rounds[..old @rounds.size] == old @rounds
  }

pub fn Contest.new(ledge: Ledge) -> Contest {
  claim result.ledge == ledge and result.rounds.is_empty()

  // The called dive is the one that the coach shows from this ledge.
  claim result.call.name == name_of(showpiece(ledge).flight)

  Contest { ledge, call: call_at(ledge) }
}

pub fn Contest.is_over(self) -> Bool { @rounds.size == round_count }

pub fn Contest.has_one_dive_left(self) -> Bool { @rounds.size == round_count - 1 }

// Whether the next dive would be a repeat, if it had this name.
pub fn Contest.is_repeat(self, name: Name) -> Bool { @rounds.any(round => round.name == name) }

pub fn Contest.total(self) -> Int {
  // Nothing is added to the total that isn't in a round's points.
  claim result == @rounds.map(round => round.points()).sum()

  @rounds.sum(round => round.points())
}

// What would be added to the next dive's difficulty, if it had this name.
pub fn Contest.bonus_for(self, name: Name) -> Int {
  if @has_one_dive_left() and name == @call.name and not @is_repeat(name) { call_bonus } else { 0 }
}

// Adds a dive to the score sheet, unless that's full.
pub fn Contest.record(edit self, name: Name, award: Award) {
  spec is_new = every round in old @rounds { round.name != name }
  spec extra = if is_new and old @rounds.size == 4 and name == old @call.name { 20 } else { 0 }
  claim if old @rounds.size == 5 {
    identical(self, old self)
  } else {
    @rounds == old @rounds + [Round { name, award, is_repeat: not is_new, bonus: extra }]
  }

  // The bonus that's offered in the air is the one that's paid.
  claim if old @rounds.size < 5 { @rounds[old @rounds.size].bonus == old @bonus_for(name) }

  // A repeat never changes the total, and no dive lowers it.
  claim if not is_new { @total() == old @total() }
  claim @total() >= old @total()

  // A new dive adds its marks times its difficulty and any bonus. Those are in halves and in
  // tenths.
  claim if is_new and old @rounds.size < 5 {
    2 * 10 * (@total() - old @total()) == 100 * award * (name.difficulty() + extra)
  }

  if @is_over() { return }
  @rounds.push(Round { name, award, is_repeat: @is_repeat(name), bonus: @bonus_for(name) })
}

// Each medal takes a percentage of the ledge's `gold`.
pub table Medal | title: Str | percent: Int {
  bronze        | "Bronze"   | 40
  silver        | "Silver"   | 70
  gold          | "Gold"     | 100
}

pub fn Medal.points_at(self, ledge: Ledge) -> Int { ledge.gold * @percent }

pub fn medal_for(ledge: Ledge, total: Int) -> Medal? {
  claim (result == Medal.gold) == (total >= ledge.gold * 100)
  claim (result == Medal.silver) == (ledge.gold * 70 <= total < ledge.gold * 100)
  claim (result == Medal.bronze) == (ledge.gold * 40 <= total < ledge.gold * 70)
  claim never panics

  Medal.all.last_where(medal => total >= medal.points_at(ledge))
}

pub fn points_text(points: Int) -> Text {
  claim never panics

  "{points / 100}.{(points % 100).zero_pad(2)}"
}

pub fn difficulty_text(tenths: Int) -> Text { "{tenths / 10}.{tenths % 10}" }
