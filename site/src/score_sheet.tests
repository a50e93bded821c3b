import ./helpers { expect_agreement }
import ./rules/naming { Name }

test "the sheet's noun agrees with any marks" {
  round = Round { name: Name(:forward, 0, 0), award: each(0..=60) }
  expect_agreement(working(round), "mark")
}

test "the working shows a bonus beside the dive's own difficulty" {
  round = Round { name: Name(:forward, 7, 0), award: 41, bonus: 20 }
  expect working(round) == "20½ marks × (3.1 + 2.0)" and round.points() == 10_455
}
