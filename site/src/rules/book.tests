fn dive_of(half_somersaults: Int) -> Name {
  Name { takeoff: :forward, half_somersaults, half_twists: 0 }
}

// The difficulties of the first five dives add up to 8.0.
fn contest_of(ledge: Ledge, rounds: Int, award: Award) -> Contest {
  var contest = Contest(ledge)
  for i in 0..rounds { contest.record(dive_of(i), award) }
  contest
}

test "a dive is listed once, with its best marks" {
  var book = Book {}
  for (halves, award) in [(1, 20), (3, 5), (1, 50), (1, 30)] {
    book.note_dive(dive_of(halves), award)
  }

  expect book.feats.map(feat => (feat.name.number(), feat.best_award)) == [("101", 50), ("103", 5)]
}

test "each ledge keeps its best finished contest" {
  var book = Book {}
  book.note_contest(contest_of(:pine, 4, 60))
  expect book.record_at(:pine) is none
  for award in [10, 30, 20] { book.note_contest(contest_of(:pine, 5, award)) }
  book.note_contest(contest_of(:arch, 5, 2))
  expect book.record_at(:pine) == 12_000 and book.record_at(:arch) == 800
  expect book.record_at(:harbor) is none
}
