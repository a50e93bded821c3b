import test_tabs
import ./helpers { expect_agreement, open_on_ledge, text_of }
import ./rules/ledge { Ledge }

test "the hint's noun agrees with its last number, for any launch that has a spin" {
  launch = Launch { ledge: each(Ledge.all), takeoff: each(Takeoff.all), spin: each(1..=10) }
  expect_agreement(spin_hint(launch), "somersault")
}

test "the slider shows its number" with test_tabs {
  tab = open_on_ledge()
  expect text_of(tab, ".spin-number") == "6"
  for spin in ["2", "10", "0"] {
    tab.type("Spin", spin)
    expect text_of(tab, ".spin-number") == spin
  }
}
