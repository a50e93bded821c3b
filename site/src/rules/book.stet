// The dive book, which remembers every dive that the player has done, and their best contests.
import json { Json }
import ./contest { Award, Contest }
import ./ledge { Ledge }
import ./naming { Name }

pub data Feat { name: Name, best_award: Award }
pub Feat is Json

pub data Record { ledge: Ledge, total: Int where it >= 0 }
pub Record is Json

pub type Book { pub readonly feats: List<Feat> = [], pub readonly records: List<Record> = [] }
  // No change loses a dive or lowers a best, not even one that's added later.
  claim every method {
    keeps_dives(old self, self) and keeps_records(old self, self)
  }

pub Book is Json

spec fn keeps_dives(was: Book, now: Book) -> Bool {
  now.feats.size >= was.feats.size and every i, feat in was.feats {
    now.feats[i].name == feat.name and now.feats[i].best_award >= feat.best_award
  }
}

spec fn keeps_records(was: Book, now: Book) -> Bool {
  every ledge: Ledge {
    if was.record_at(ledge) is some(best) { now.record_at(ledge) is some(total) and total >= best }
  }
}

pub fn Book.new() -> Book { Book {} }

// Writes down the contest's latest dive, and its total if that was the last.
pub fn Book.note_latest(edit self, contest: Contest) {
  // The dive is in the book, and no line is changed to anything but that dive with its marks.
  claim if contest.rounds.last() is some(round) {
    any feat in @feats { feat.name == round.name and feat.best_award >= round.award }
  }

  claim if contest.rounds.last() is some(round) {
    every i, feat in @feats {
      feat == Feat { name: round.name, best_award: round.award } or feat == (old @feats).get(i)
    }
  }

  // It only gets a new line if it had none.
  claim match contest.rounds.last() {
    some(round) if every feat in old @feats { feat.name != round.name } =>
      @feats.size == old @feats.size + 1
    some(_) => @feats.size == old @feats.size
    none => @feats == old @feats
  }

  // A finished contest that beats its ledge's record takes its place, and no other record changes.
  claim every ledge: Ledge {
    if ledge == contest.ledge and contest.rounds.size == 5 {
      @record_at(ledge) == max(contest.total(), old @record_at(ledge) else 0)
    } else {
      @record_at(ledge) == old @record_at(ledge)
    }
  }

  claim never panics

  round = contest.rounds.last() else return
  @note_dive(round.name, round.award)
  @note_contest(contest)
}

fn Book.note_dive(edit self, name: Name, award: Award) {
  claim identical(@records, old @records)

  if @feats.find_where(feat => feat.name == name) is some(at) {
    @feats[at].best_award = max(@feats[at].best_award, award)
  } else {
    @feats.push(Feat { name, best_award: award })
  }
}

// Only a finished contest can set a record.
fn Book.note_contest(edit self, contest: Contest) {
  claim every ledge: Ledge {
    ledge == contest.ledge or @record_at(ledge) == old @record_at(ledge)
  }

  claim if contest.is_over() {
    @record_at(contest.ledge) == max(contest.total(), old @record_at(contest.ledge) else 0)
  }

  if not contest.is_over() { return }
  total = max(contest.total(), @record_at(contest.ledge) else 0)
  @records.retain(record => record.ledge != contest.ledge)
  @records.push(Record { ledge: contest.ledge, total })
}

pub fn Book.record_at(self, ledge: Ledge) -> Int? {
  claim (result is none) == every record in @records { record.ledge != ledge }
  claim if result is some(total) {
    any record in @records { record.ledge == ledge and record.total == total }
  }

  claim never panics

  @records.first_where(record => record.ledge == ledge)?.total
}
