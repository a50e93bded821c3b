const plain_dive = Name(:forward, 1, 0)

test "a repeat earns nothing, even if it's done better, and a different count earns in full" {
  var contest = Contest(:harbor)
  contest.record(plain_dive, 31)
  contest.record(Name(:forward, 1, 1), 40)
  contest.record(plain_dive, 60)
  contest.record(Name(:back, 1, 0), 40)
  contest.record(Name(:forward, 2, 0), 10)

  // These are 15.5 x 1.3, 20 x 1.6, nothing, 20 x 1.5 and 5 x 1.6.
  expect contest.rounds.map(round => round.points()) == [2015, 3200, 0, 3000, 800]
  expect contest.rounds.map(round => round.is_repeat) == [false, false, true, false, false]
  expect contest.total() == 9015 and contest.is_over()
}

test "a sixth dive isn't recorded" {
  var contest = Contest(:harbor)
  for half_somersaults in 1..=6 { contest.record(Name(:forward, half_somersaults, 0), 20) }
  expect contest.rounds.size == 5 and contest.total() == 9500
}

type Few = Int where 0 <= it <= 1

// With so few names, most contests have a repeat, and some have the same one three times.
test "a contest scores what a plain tally does" (dives: List<(Bool, Few, Few, Award)>) {
  var contest = Contest(:pine), seen = Set<Text>(), total = 0
  for i, (is_back, half_somersaults, half_twists, award) in dives {
    name = Name(if is_back { :back } else { :forward }, half_somersaults, half_twists)
    expect contest.is_repeat(name) == seen.has(name.title())
    contest.record(name, award)
    if i < 5 and not seen.has(name.title()) {
      seen.add(name.title())
      tenths = [[10, 12], [13, 16]][half_somersaults][half_twists] + if is_back { 2 } else { 0 }
      total += 100 * award * tenths / 20
    }

    expect contest.total() == total and contest.is_over() == (i >= 4)
  }
}

// This is the harbor's call, whose difficulty is 3.1.
const called = Name(:forward, 7, 0)

// These earn 30, 39, 48 and 57 points, which is 174.
fn after_four_dives(ledge: Ledge) -> Contest {
  var contest = Contest(ledge)
  for half_somersaults in 0..4 { contest.record(Name(:forward, half_somersaults, 0), 60) }
  contest
}

test "a fifth dive earns the bonus only with the whole name of its own ledge's call" {
  (ledge, name, points) = each(
    (Ledge.harbor, called, 15_300),
    (Ledge.harbor, Name(:back, 7, 0), 9900),
    (Ledge.harbor, Name(:forward, 8, 0), 10_200),
    (Ledge.harbor, Name(:forward, 7, 2), 11_100),
    (Ledge.tooth, called, 9300),
    (Ledge.tooth, Name(:forward, 7, 2), 17_100),
    (Ledge.arch, Name(:inward, 9, 7), 24_600),
  )
  var contest = after_four_dives(ledge)
  contest.record(name, 60)
  expect contest.rounds[4].points() == points and contest.total() == 17_400 + points
}

test "the called dive earns no bonus before the fifth, and then nothing as a repeat" {
  early = each(0..4)
  var contest = Contest(:harbor)
  for i in 0..4 {
    contest.record(if i == early { called } else { Name(:back, i, 0) }, 60)
  }

  expect contest.rounds[early].points() == 9300 and contest.bonus_for(called) == 0
  contest.record(called, 60)
  expect contest.rounds[4].points() == 0 and contest.rounds[4].is_repeat
}

test "the called dive earns nothing as a sixth" {
  var contest = after_four_dives(:harbor)
  contest.record(Name(:back, 0, 0), 0)
  expect contest.bonus_for(called) == 0
  contest.record(called, 60)
  expect contest.total() == 17_400
}

type Near = Int where 5 <= it <= 8

// A quarter of these dives are the harbor's call, so it comes early, last, twice and not at all.
test "a contest with a call scores what a plain tally does" (dives: [(Near, Award); 5]) {
  var contest = Contest(:harbor), seen = Set<Int>(), points = List<Int>()
  for i, (half_somersaults, award) in dives {
    name = Name(:forward, half_somersaults, 0)
    contest.record(name, award)
    var tenths = [25, 28, 31, 34][half_somersaults - 5]
    if i == 4 and name.title() == "Forward 3½ Somersaults" { tenths += 20 }
    points.push(if seen.has(half_somersaults) { 0 } else { 100 * award * tenths / 20 })
    seen.add(half_somersaults)
  }

  expect contest.rounds.map(round => round.points()) == points and contest.total() == points.sum()
}

test "a medal is won at exactly its score" {
  (total, medal) = each(
    (13_999, none),
    (14_000, some(Medal.bronze)),
    (24_500, some(Medal.silver)),
    (34_999, some(Medal.silver)),
    (35_000, some(Medal.gold)),
  )
  expect medal_for(:harbor, total) == medal
}

expect points_text(9005) == "90.05" and points_text(0) == "0.00"
expect difficulty_text(31) == "3.1"
