import test_tabs { open_tab }
import ./helpers { dive, open_on_ledge, plain_dive, text_of }

with test_tabs

test "the first screen names the coach's dive" {
  tab = open_tab("/")
  expect text_of(tab, ".announcement h2") == "Forward 3½ Somersaults"
  expect text_of(tab, ".number-line").lower_ascii() == "the coach · no. 107 · difficulty 3.1"
  expect text_of(tab, ".marks li") == "10 | 10 | 10 | 10 | 10"
  expect text_of(tab, ".verdict")
    .ends_with("Head first, dead upright. She opened 4.4 m above the water.")
}

// With a spin of 6 she turns 171 degrees a second in a stretch, which is 303 in the whole fall.
test "a diver who's left alone gets the name and the marks of what she did" {
  set_time_limit(120s)
  tab = open_on_ledge()
  expect text_of(tab, ".announcement h2") == ""
  dive(tab, "up", 1s)
  expect text_of(tab, ".announcement h2") == "Forward Somersault"
  expect text_of(tab, ".marks li") == "0 | 1½ | 2½ | 2½ | 3"
  expect text_of(tab, ".marks del") == "0 | 3"
  expect text_of(tab, ".verdict strong") == "Flat on her back!"
  expect text_of(tab, ".verdict").ends_with("Feet first, 57° short.")
}

// The page plays at 0.36 of real time. A tuck adds 429 degrees a second, and a twist is 669.
test "a tuck adds somersaults, and a twist adds twists" {
  set_time_limit(120s)
  (key, time, title) = each(
    ("down", 1700ms, "Forward 1½ Somersaults"),
    ("down", 4s, "Forward 2½ Somersaults"),
    ("left", 1500ms, "Forward Somersault, 1 Twist"),
    ("right", 2250ms, "Forward Somersault, 1½ Twists"),
  )
  tab = open_on_ledge()
  dive(tab, key, time)
  expect text_of(tab, ".announcement h2") == title
}

test "a flop gives its angle, and only an upright entry says which end went in first" {
  set_time_limit(120s)
  tab = open_on_ledge()
  plain_dive(tab, "Forward", 2)
  expect text_of(tab, ".verdict") == "Belly flop! 79° short."
  plain_dive(tab, "Inward", 4)
  expect text_of(tab, ".verdict") == "A rip entry Head first, 1° over."
}
