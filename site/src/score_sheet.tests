import ./helpers { expect_agreement }
import ./rules/naming { Name }

test "the sheet's noun agrees with any marks" {
  round = Round { name: Name(:forward, 0, 0), award: each(0..=60), difficulty: 10 }
  expect_agreement(working(round), "mark")
}
