// The dive book, which remembers every dive that the player has done, and their best contests.
import json { Json }
import ./contest { Contest }
import ./judging { Award }
import ./ledge { Ledge }
import ./naming { Name }

pub data Feat { name: Name, best_award: Award }
pub Feat is Json

pub data Record { ledge: Ledge, total: Int where it >= 0 }
pub Record is Json

pub type Book { pub readonly feats: List<Feat> = [], pub readonly records: List<Record> = [] }
  // No change loses a dive or lowers a best, not even one that's added later.
  claim every method {
    keeps_dives(old self, self) and keeps_records(old self, self)
  }

pub Book is Json

spec fn keeps_dives(was: Book, now: Book) -> Bool {
  now.feats.size >= was.feats.size and every i, feat in was.feats {
    now.feats[i].name == feat.name and now.feats[i].best_award >= feat.best_award
  }
}

spec fn keeps_records(was: Book, now: Book) -> Bool {
  every ledge: Ledge {
    if was.record_at(ledge) is some(best) { now.record_at(ledge) is some(total) and total >= best }
  }
}

pub fn Book.new() -> Book { Book {} }

// Writes down the contest's latest dive, and its total if that was the last.
pub fn Book.note_latest(edit self, contest: Contest) {
  // The dive is in the book, and no line is changed to anything but that dive with its marks.
  claim if contest.rounds.last() is some(round) {
    any feat in @feats { feat.name == round.name and feat.best_award >= round.award }
  }

  claim if contest.rounds.last() is some(round) {
    every i, feat in @feats {
      feat == Feat { name: round.name, best_award: round.award } or feat == (old @feats).get(i)
    }
  }

  // It only gets a new line if it had none.
  claim match contest.rounds.last() {
    some(round) if every feat in old @feats { feat.name != round.name } =>
      @feats.size == old @feats.size + 1
    some(_) => @feats.size == old @feats.size
    none => @feats == old @feats
  }

  // A finished contest that beats its ledge's record takes its place, and no other record changes.
  claim every ledge: Ledge {
    if ledge == contest.ledge and contest.rounds.size == 5 {
      @record_at(ledge) == max(contest.total(), old @record_at(ledge) else 0)
    } else {
      @record_at(ledge) == old @record_at(ledge)
    }
  }

  claim never panics

  round = contest.rounds.last() else return
  @note_dive(round.name, round.award)
  @note_contest(contest)
}

// Adds the dives and records of another book, keeping the better of any that both have.
pub fn Book.take_in(edit self, other: Book) {
  claim every theirs in other.feats {
    any feat in @feats {
      feat.name == theirs.name and feat.best_award >= theirs.best_award
    }
  }

  // No marks are made up.
  claim every feat in @feats { (old @feats).has(feat) or other.feats.has(feat) }
  claim every ledge: Ledge {
    @record_at(ledge) == better(old @record_at(ledge), other.record_at(ledge))
  }

  claim never panics

  for done, ledge in Ledge.all {
    invariant every place: Ledge {
      theirs = if Int(place) < done { other.record_at(place) } else { none }
      @record_at(place) == better(old @record_at(place), theirs)
    }

    if other.record_at(ledge) is some(total) { @note_total(ledge, total) }
  }

  for feat in other.feats { @note_dive(feat.name, feat.best_award) }
}

spec fn better(one: Int?, other: Int?) -> Int? {
  if one is some(a) and other is some(b) { max(a, b) } else if one is none { other } else { one }
}

fn Book.note_dive(edit self, name: Name, award: Award) {
  claim identical(@records, old @records)

  if @feats.find_where(feat => feat.name == name) is some(at) {
    @feats[at].best_award = max(@feats[at].best_award, award)
  } else {
    @feats.push(Feat { name, best_award: award })
  }
}

// Only a finished contest can set a record.
fn Book.note_contest(edit self, contest: Contest) {
  claim every ledge: Ledge {
    ledge == contest.ledge or @record_at(ledge) == old @record_at(ledge)
  }

  claim if contest.is_over() {
    @record_at(contest.ledge) == max(contest.total(), old @record_at(contest.ledge) else 0)
  }

  if contest.is_over() { @note_total(contest.ledge, contest.total()) }
}

fn Book.note_total(edit self, ledge: Ledge, total: Int) {
  claim identical(@feats, old @feats)
  claim every other: Ledge { other == ledge or @record_at(other) == old @record_at(other) }
  claim @record_at(ledge) == max(total, old @record_at(ledge) else 0)

  best = max(total, @record_at(ledge) else 0)
  @records.retain(record => record.ledge != ledge)
  @records.push(Record { ledge, total: best })
}

pub fn Book.record_at(self, ledge: Ledge) -> Int? {
  claim (result is none) == every record in @records { record.ledge != ledge }
  claim if result is some(total) {
    any record in @records { record.ledge == ledge and record.total == total }
  }

  claim never panics

  @records.first_where(record => record.ledge == ledge)?.total
}
