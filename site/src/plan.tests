import ./helpers { expect_agreement }
import ./rules/ledge { Ledge }

test "the hint's noun agrees with its last number, for any launch that has a spin" {
  launch = Launch { ledge: each(Ledge.all), takeoff: each(Takeoff.all), spin: each(1..=10) }
  expect_agreement(spin_hint(launch), "somersault")
}
