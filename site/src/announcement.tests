import test_tabs { BoundingBox, BrowserTab, css, open_tab, wait }
import ./helpers {
  dive, dive_holding, expect_inside, expect_picture_in_sight, open_page, plain_dive, step_up_for,
  text_of, wait_for_landing, wait_for_takeoff, windows,
}
import ./rules/ledge { Launch }
import ./rules/moves { after_moves }
import ./rules/shape { Shape }

with test_tabs

test "the first screen names the coach's dive" {
  tab = open_tab("/")
  expect text_of(tab, ".announcement h2") == "Forward 3½ Somersaults"
  expect text_of(tab, ".number-line").lower_ascii() == "the coach · no. 107 · difficulty 3.1"
  expect text_of(tab, ".marks li") == "10 | 10 | 10 | 10 | 10"
  expect text_of(tab, ".verdict")
    .ends_with("Head first, dead upright. She opened 4.4 m above the water.")
}

// With a spin of 6 she turns 171 degrees a second in a stretch, which is 303 in the whole fall.
test "a diver who's left alone gets the name and the marks of what she did" {
  set_time_limit(120s)
  tab = open_page(:contest)
  expect text_of(tab, ".announcement h2") == ""
  dive(tab, "up", 1s)
  expect text_of(tab, ".announcement h2") == "Forward Somersault"
  expect text_of(tab, ".marks li") == "0 | 1½ | 2½ | 2½ | 3"
  expect text_of(tab, ".marks del") == "0 | 3"
  expect text_of(tab, ".verdict") == "Flat on her back! 57° short."
}

// The page plays at 0.36 of real time. A tuck adds 429 degrees a second, and a twist is 669.
test "a tuck adds somersaults, and a twist adds twists" {
  set_time_limit(120s)
  (key, time, title) = each(
    ("down", 1700ms, "Forward 1½ Somersaults"),
    ("down", 4s, "Forward 2½ Somersaults"),
    ("left", 1500ms, "Forward Somersault, 1 Twist"),
    ("right", 2250ms, "Forward Somersault, 1½ Twists"),
  )
  tab = open_page(:contest)
  dive(tab, key, time)
  expect text_of(tab, ".announcement h2") == title
}

test "a flop gives its angle, and only an upright entry says which end went in first" {
  set_time_limit(120s)
  tab = open_page(:contest)
  plain_dive(tab, "Forward", 2)
  expect text_of(tab, ".verdict") == "Belly flop! 79° short."
  plain_dive(tab, "Inward", 4)
  expect text_of(tab, ".verdict") == "A rip entry Head first, 1° over."
}

test "any entry gives its angle, and says which end led unless it's flat or a cannonball" (
  launch: Launch,
  moves: List<(u8, Shape)>,
  last: Shape,
) {
  var fall = after_moves(launch, moves)
  fall.play_until(9000, last)
  (entry, words) = (entry_of(fall.flight), remarks(fall).lower_ascii())

  side = if entry.lean < 0 { "short" } else { "over" }
  angle = if entry.lean == 0 { "dead upright" } else { "{entry.lean.abs()}° {side}" }
  is_head_down = 90_000 <= fall.flight.somersault % 360_000 < 270_000
  if entry.lean.abs() >= 55 or entry.fold >= 800 {
    expect words.starts_with("{angle}.") and not words.contains("first")
  } else {
    expect words.starts_with("{if is_head_down { "head" } else { "feet" }} first, {angle}.")
  }

  expect words.contains("she opened") == (fall.opening is not none)
}

// Her name, her five marks, her points, and the button or the medal that comes with them.
fn result_boxes(tab: BrowserTab) -> List<BoundingBox> {
  boxes = tab.bounding_boxes(css(".announcement h2, .marks li, .earned, .stage .buttons"))
  expect boxes.size == 8
  boxes
}

fn expect_result_in_sight(tab: BrowserTab, width: Int, height: Int) {
  expect_inside(result_boxes(tab) + [tab.bounding_box(css(".pose:last-of-type"))], width, height)
}

// Her entry is her last pose and the splash above the water.
fn expect_nothing_covered(tab: BrowserTab) {
  entry = tab.bounding_boxes(css(".pose:last-of-type, .picture .splash path:not(:first-child)"))
  boxes = result_boxes(tab) + tab.bounding_boxes(css(".number-line, .nickname, .verdict"))
  for i, box in boxes {
    expect not entry.any(part => part.overlaps(box))
    expect not boxes[..i].any(other => other.overlaps(box))
  }
}

test "on a phone held sideways, the result is in sight with the next button or the medal" {
  set_time_limit(240s)
  tab = open_page(:contest, ledge: "Moon Arch")
  tab.resize(800, 380)
  for round in 1..=5 {
    step_up_for(tab, "Forward", 10)
    dive_holding(tab, "down left")
    wait(2s)
    expect tab.is_visible(if round < 5 { "Next dive" } else { "New contest" })
    expect_result_in_sight(tab, 800, 380)
    expect_nothing_covered(tab)
  }
}

// The Goat's Tooth sends her furthest across the picture, and this dive ends in a wide splash.
fn jump_for_long_result(tab: BrowserTab) {
  step_up_for(tab, "Forward", 7)
  tab.click("Jump")
  wait_for_takeoff(tab)
  for key in ["down", "left"] {
    tab.key_down(key)
    wait(2s)
    tab.key_up(key)
  }
}

test "in any window, however it was scrolled, her entry and its result come into sight" {
  set_time_limit(240s)
  (width, height, key) = each(windows)
  tab = open_page(:contest, ledge: "Goat's Tooth")
  tab.resize(width, height)
  jump_for_long_result(tab)
  tab.press(key)
  wait_for_landing(tab)
  wait(2s)
  expect_result_in_sight(tab, width, height)
  expect_nothing_covered(tab)

  // The next dive begins with the whole picture in sight.
  tab.click("Next dive")
  expect_picture_in_sight(tab, height)
}

test "in any window, the medal covers neither her entry nor its result" {
  set_time_limit(240s)
  tab = open_page(:contest, ledge: "Goat's Tooth")
  for _ in 0..5 {
    jump_for_long_result(tab)
    wait_for_landing(tab)
  }

  wait(2s)
  expect tab.is_visible("New contest")
  for (width, height, _) in windows {
    tab.resize(width, height)
    expect_nothing_covered(tab)
  }
}

fn expect_apart_and_in_sight(tab: BrowserTab, selector: Str, width: Int, height: Int) {
  boxes = tab.bounding_boxes(css(selector))
  expect_inside(boxes, width, height)
  for i, box in boxes { expect not boxes[..i].any(other => other.overlaps(box)) }
}

test "in any window, a practice dive's result, advice and moments are in sight, and cover nothing" {
  set_time_limit(240s)
  (width, height, key) = each(windows)
  tab = open_page(:practice, ledge: "Goat's Tooth")
  tab.resize(width, height)
  jump_for_long_result(tab)
  tab.press(key)
  wait_for_landing(tab)
  wait(2s)
  controls = ".review :is(input, button), .advice, .stage .buttons"
  result = ".announcement :is(h2, li, p), .pose:last-of-type"
  expect tab.count(css(controls)) == 5
  expect_apart_and_in_sight(tab, "{controls}, {result}", width, height)

  // On a phone the strip is some way below the picture.
  tab.click(css(".strip li:nth-child(11) button"))
  moment = ".diver, .outlook, .dial :is(.time, .height)"
  expect_apart_and_in_sight(tab, "{controls}, {moment}", width, height)
}
