// The dive book, which remembers every dive that the player has done, and their best contests.
import json { Json }
import ./contest { Award, Contest }
import ./ledge { Ledge }
import ./naming { Name }

pub data Feat { name: Name, best_award: Award }
pub Feat is Json

pub data Record { ledge: Ledge, total: Int where it >= 0 }
pub Record is Json

pub data Book { feats: List<Feat> = [], records: List<Record> = [] }
pub Book is Json

pub fn Book.note_dive(edit self, name: Name, award: Award) {
  if @feats.find_where(feat => feat.name == name) is some(at) {
    @feats[at].best_award = max(@feats[at].best_award, award)
  } else {
    @feats.push(Feat { name, best_award: award })
  }
}

// Only a finished contest can set a record.
pub fn Book.note_contest(edit self, contest: Contest) {
  if not contest.is_over() { return }
  total = max(contest.total(), @record_at(contest.ledge) else 0)
  @records.retain(record => record.ledge != contest.ledge)
  @records.push(Record { ledge: contest.ledge, total })
}

pub fn Book.record_at(self, ledge: Ledge) -> Int? {
  @records.first_where(record => record.ledge == ledge)?.total
}
