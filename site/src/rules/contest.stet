// A contest is five dives from one ledge. Points are in hundredths.
import ./ledge { Ledge }
import ./naming { Name }

pub const round_count = 5

// The sum of the three marks that count, in half points.
pub type Award = Int where 0 <= it <= 60

// `difficulty` is what the dive earned, which is nothing for a repeat.
pub data Round { name: Name, award: Award, difficulty: Int }

// Half points times tenths are twentieths of a point.
pub fn Round.points(self) -> Int { @award * @difficulty * 5 }

pub fn Round.is_repeat(self) -> Bool { @difficulty == 0 }

pub type Contest { pub readonly ledge: Ledge, pub readonly rounds: List<Round> = [] }
  claim @rounds.size <= round_count
  // No dive earns its difficulty twice.
  claim every later, round in @rounds {
    every earlier in 0..later { @rounds[earlier].name != round.name or round.difficulty == 0 }
  }
  // A round earns either its own dive's difficulty or nothing.
  claim every round in @rounds {
    round.difficulty == 0 or round.difficulty == round.name.difficulty()
  }

pub fn Contest.new(ledge: Ledge) -> Contest { Contest { ledge } }

pub fn Contest.is_over(self) -> Bool { @rounds.size == round_count }

pub fn Contest.has_seen(self, name: Name) -> Bool { @rounds.any(round => round.name == name) }

pub fn Contest.total(self) -> Int { @rounds.sum(round => round.points()) }

// Adds a dive to the score sheet, unless that's full.
pub fn Contest.record(edit self, name: Name, award: Award) {
  spec is_new = every round in old @rounds { round.name != name }
  spec earned = if is_new { name.difficulty() } else { 0 }
  claim @ledge == old @ledge
  claim if old @rounds.size == 5 {
    identical(self, old self)
  } else {
    @rounds == old @rounds + [Round { name, award, difficulty: earned }]
  }

  // A repeat never changes the total, and no dive lowers it.
  claim if not is_new { @total() == old @total() }
  claim @total() >= old @total()

  if @is_over() { return }
  difficulty = if @has_seen(name) { 0 } else { name.difficulty() }
  @rounds.push(Round { name, award, difficulty })
}

// Each medal takes a percentage of the ledge's `gold`.
pub table Medal | title: Str | percent: Int {
  bronze        | "Bronze"   | 40
  silver        | "Silver"   | 70
  gold          | "Gold"     | 100
}

pub fn Medal.points_at(self, ledge: Ledge) -> Int { ledge.gold * @percent }

pub fn medal_for(ledge: Ledge, total: Int) -> Medal? {
  Medal.all.last_where(medal => total >= medal.points_at(ledge))
}

pub fn points_text(points: Int) -> Text { "{points / 100}.{(points % 100).zero_pad(2)}" }

pub fn difficulty_text(tenths: Int) -> Text { "{tenths / 10}.{tenths % 10}" }
