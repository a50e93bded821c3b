import ./ledge { Takeoff }

fn dive_of(half_somersaults: Int) -> Name { Name(:forward, half_somersaults, 0) }

// The difficulties of the first five dives add up to 8.0.
fn contest_of(ledge: Ledge, rounds: Int, award: Award) -> Contest {
  var contest = Contest(ledge)
  for i in 0..rounds { contest.record(dive_of(i), award) }
  contest
}

test "a dive is listed once, with its best marks" {
  var book = Book {}
  for (halves, award) in [(1, 20), (3, 5), (1, 50), (1, 30)] {
    book.note_dive(dive_of(halves), award)
  }

  expect book.feats.map(feat => (feat.name.number(), feat.best_award)) == [("101", 50), ("103", 5)]
}

test "each ledge keeps its best finished contest" {
  var book = Book {}
  book.note_contest(contest_of(:pine, 4, 60))
  expect book.record_at(:pine) is none
  for award in [10, 30, 20] { book.note_contest(contest_of(:pine, 5, award)) }
  book.note_contest(contest_of(:arch, 5, 2))
  expect book.record_at(:pine) == 12_000 and book.record_at(:arch) == 800
  expect book.record_at(:harbor) is none
}

test "a book that takes in another has each dive once, and the better marks and record of the two" {
  var ours = Book {}, theirs = Book {}
  for (halves, award) in [(1, 20), (2, 50), (3, 5)] { ours.note_dive(dive_of(halves), award) }
  for (halves, award) in [(4, 0), (2, 30), (1, 40)] { theirs.note_dive(dive_of(halves), award) }
  for (ledge, total) in [(Ledge.pine, 9), (:arch, 1), (:tooth, 4)] { ours.note_total(ledge, total) }
  for (ledge, total) in [(Ledge.arch, 7), (:pine, 2), (:harbor, 0)] {
    theirs.note_total(ledge, total)
  }

  ours.take_in(theirs)
  expect ours.feats.map(feat => (feat.name.number(), feat.best_award))
    == [("101", 40), ("102", 50), ("103", 5), ("104", 0)]
  expect Ledge.all.map(ledge => ours.record_at(ledge)) == [0, none, 4, 9, 7]
}

type Halves = Int where 0 <= it <= 2
type Step = dive(Halves, Award) | visit(Ledge) | reload

test "the book has the best of all that was done, however often it's saved and read back" (
  steps: List<Step>,
) {
  var book = Book(), contest = Contest(:harbor)
  var dives = List<(Name, Award)>(), finished = List<(Ledge, Int)>()
  for step in steps {
    match step {
      :dive(halves, award) => {
        if contest.is_over() { contest = Contest(contest.ledge) }
        contest.record(dive_of(halves), award)
        book.note_latest(contest)
        dives.push((dive_of(halves), award))
        if contest.rounds.size == 5 { finished.push((contest.ledge, contest.total())) }
      }
      // It starts three rounds in, or few contests would finish.
      :visit(ledge) => contest = contest_of(ledge, 3, 7)
      :reload => book = json.decode<Book>(json.encode(book))
    }

    expect book.feats.size == Set.of(dives.map(dive => dive.0)).size
    for feat in book.feats {
      expect feat.best_award == dives.filter(dive => dive.0 == feat.name).map(dive => dive.1).max()
    }

    for ledge in Ledge.all {
      expect book.record_at(ledge) == finished.filter(end => end.0 == ledge).map(end => end.1).max()
    }
  }
}

test "a book with every dive that can be named reads back whole" {
  set_time_limit(120s)
  var book = Book()
  for takeoff in Takeoff.all {
    for somersaults in 0..=44 {
      for twists in 0..=44 {
        book.feats.push(Feat { name: Name(takeoff, somersaults, twists), best_award: twists })
      }
    }
  }

  expect json.decode<Book>(json.encode(book)) == book
}
