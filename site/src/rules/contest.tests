const plain_dive = Name(:forward, 1, 0)

test "a repeat earns nothing, even if it's done better, and a different count earns in full" {
  var contest = Contest(:harbor)
  contest.record(plain_dive, 31)
  contest.record(Name(:forward, 1, 1), 40)
  contest.record(plain_dive, 60)
  contest.record(Name(:back, 1, 0), 40)
  contest.record(Name(:forward, 2, 0), 10)

  // These are 15.5 x 1.3, 20 x 1.6, nothing, 20 x 1.5 and 5 x 1.6.
  expect contest.rounds.map(round => round.points()) == [2015, 3200, 0, 3000, 800]
  expect contest.rounds.map(round => round.is_repeat()) == [false, false, true, false, false]
  expect contest.total() == 9015 and contest.is_over()
}

test "a sixth dive isn't recorded" {
  var contest = Contest(:harbor)
  for half_somersaults in 1..=6 { contest.record(Name(:forward, half_somersaults, 0), 20) }
  expect contest.rounds.size == 5 and contest.total() == 9500
}

type Few = Int where 0 <= it <= 1

// With so few names, most contests have a repeat, and some have the same one three times.
test "a contest scores what a plain tally does" (dives: List<(Bool, Few, Few, Award)>) {
  var contest = Contest(:pine), seen = Set<Text>(), total = 0
  for i, (is_back, half_somersaults, half_twists, award) in dives {
    name = Name(if is_back { :back } else { :forward }, half_somersaults, half_twists)
    expect contest.has_seen(name) == seen.has(name.title())
    contest.record(name, award)
    if i < 5 and not seen.has(name.title()) {
      seen.add(name.title())
      tenths = [[10, 12], [13, 16]][half_somersaults][half_twists] + if is_back { 2 } else { 0 }
      total += 100 * award * tenths / 20
    }

    expect contest.total() == total and contest.is_over() == (i >= 4)
  }
}

test "a medal is won at exactly its score" {
  (total, medal) = each(
    (13_999, none),
    (14_000, some(Medal.bronze)),
    (24_500, some(Medal.silver)),
    (34_999, some(Medal.silver)),
    (35_000, some(Medal.gold)),
  )
  expect medal_for(:harbor, total) == medal
}

expect points_text(9005) == "90.05" and points_text(0) == "0.00"
expect difficulty_text(31) == "3.1"
