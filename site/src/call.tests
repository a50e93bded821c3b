import test_tabs { BrowserTab, css, open_tab, wait }
import ./helpers {
  after_the_easy_four, dive_holding, dive_tucked_until, easy_four, expect_inside, fall_until,
  jump_tucked, let_go_at, open_page, plain_dive, step_up_for, text_of, wait_for_landing, windows,
}

with test_tabs

const harbor_call = "+2.0 for Forward 3½ Somersaults"
const fifth_line = ".sheet ol li:nth-child(5)"

fn outlook(tab: BrowserTab) -> Text {
  "{text_of(tab, ".outlook small").lower_ascii()}: {text_of(tab, ".outlook strong")}"
}

// Tucks at spin 9 until `ms`, and expects no frame to offer the bonus.
fn dive_with_no_offer(tab: BrowserTab, takeoff: Str, ms: Int) {
  always(() => not outlook(tab).contains("+"), () => dive_tucked_until(tab, takeoff, 9, ms))
}

test "a contest begins with its ledge's call on the fifth line, and on no other" {
  (ledge, title) = each(
    ("Harbor Platform", "Forward 3½ Somersaults"),
    ("Lighthouse Board", "Back 2½ Somersaults, 1½ Twists"),
    ("Goat's Tooth", "Forward 3½ Somersaults, 1 Twist"),
    ("Leaning Pine", "Reverse 3½ Somersaults, 2 Twists"),
    ("Moon Arch", "Inward 4½ Somersaults, 3½ Twists"),
  )
  tab = open_page(:contest, ledge: ledge)
  expect tab.texts(css(".sheet ol li")) == ["", "", "", "", "+2.0 for {title}"]
  expect text_of(tab, ".total output") == "0.00"
}

test "the fifth dive is called on the ledge and in the air, and earns its bonus" {
  set_time_limit(120s)
  tab = open_page(:contest)
  for (takeoff, spin) in easy_four {
    step_up_for(tab, takeoff, spin)
    expect tab.count(css(".stage .call")) == 0
    dive_holding(tab, "")
    expect text_of(tab, fifth_line) == harbor_call
  }

  tab.click("Next dive")
  expect tab.texts(css(".stage .call > *")) == [harbor_call, "Try spin 9"]
  expect tab.attribute("Reverse", "aria-pressed") == "true" and tab.value("Spin") == "4"
  jump_tucked(tab, "Forward", 9)
  fall_until(tab, 1030)
  expect outlook(tab) == "open now for: Forward 3 Somersaults"
  fall_until(tab, 1310)
  expect outlook(tab) == "open now for +2.0: Forward 3½ Somersaults"
  expect text_of(tab, fifth_line) == harbor_call and tab.count(css(".call s")) == 0
  let_go_at(tab, 1310)
  wait_for_landing(tab)
  expect text_of(tab, ".number-line").lower_ascii() == "no. 107 · difficulty 3.1"
  expect text_of(tab, ".earned") == "153.00 points"
  expect text_of(tab, "{fifth_line} small") == "30 marks × (3.1 + 2.0)"
  expect text_of(tab, ".sheet .points") == "30.00 | 36.00 | 51.00 | 51.00 | 153.00"
  expect text_of(tab, ".total output") == "321.00" and tab.count(css(".call")) == 0
}

test "the medal and the record include the bonus, and the book's difficulty doesn't" {
  set_time_limit(120s)
  tab = after_the_easy_four()
  dive_tucked_until(tab, "Forward", 9, 1350)
  expect text_of(tab, "{fifth_line} small") == "20½ marks × (3.1 + 2.0)"
  expect text_of(tab, ".earned") == "104.55 points" and text_of(tab, ".total output") == "272.55"
  wait(1400ms)
  expect tab.is_visible("Silver medal") and tab.is_visible("272.55 points")
  expect text_of(tab, ".medals li") == "Bronze 140 | Silver 245 | Gold 350"

  tab.reload()
  expect text_of(tab, ".best small") == "Silver" and text_of(tab, ".best .score") == "272.55"
  tab.click("Dive book")
  expect text_of(tab, ".dive-book td")
    .starts_with("Forward 3½ Somersaults | 107 | the Plain Gannet | 3.1 | 20½ |")
}

test "another fifth dive scores as any dive does, and takes the call's place on the sheet" {
  set_time_limit(120s)
  tab = after_the_easy_four()
  dive_with_no_offer(tab, "Back", 1410)
  expect tab.texts(css("{fifth_line} :is(.title, small, .points)"))
    == ["Back 3½ Somersaults", "30 marks × 3.3", "99.00"]
  expect text_of(tab, ".total output") == "267.00" and not text_of(tab, ".sheet").contains("+2.0")
}

test "the called name has the bonus at any spin, but it's still multiplied by the marks" {
  set_time_limit(120s)
  tab = after_the_easy_four()
  step_up_for(tab, "Forward", 7)
  dive_holding(tab, "down")
  expect text_of(tab, ".verdict strong") == "Cannonball!"
  expect tab.texts(css("{fifth_line} :is(.title, small, .points)"))
    == ["Forward 3½ Somersaults", "0 marks × (3.1 + 2.0)", "0.00"]
  expect text_of(tab, ".earned") == "0.00 points" and text_of(tab, ".total output") == "168.00"
}

test "the called dive has no bonus as the first, and is then crossed out as a repeat" {
  set_time_limit(120s)
  tab = open_page(:contest)
  dive_with_no_offer(tab, "Forward", 1310)
  expect text_of(tab, ".sheet small") == "30 marks × 3.1"
  expect text_of(tab, ".earned") == "93.00 points"
  crossed_out: List<Text> = [harbor_call, "Already done, so worth nothing"]
  expect tab.texts(css("{fifth_line} :is(s, .hint)")) == crossed_out

  for (takeoff, spin) in easy_four[..3] { plain_dive(tab, takeoff, spin) }
  tab.click("Next dive")
  expect tab.texts(css(".stage .call :is(s, .hint)")) == crossed_out
  dive_with_no_offer(tab, "Forward", 1310)
  expect tab.texts(css("{fifth_line} :is(.title, small, .points)"))
    == ["Forward 3½ Somersaults", "A repeat, so no difficulty", "0.00"]
  expect text_of(tab, ".earned") == "A repeat, so no points"
  expect text_of(tab, ".total output") == "210.00"

  wait(1400ms)
  tab.click("New contest")
  expect text_of(tab, fifth_line) == harbor_call and tab.count(css(".call s")) == 0
}

test "practice has no call, even after leaving a contest at its fifth dive" {
  set_time_limit(120s)
  tab = after_the_easy_four()
  tab.click("Ledges")
  tab.click("Leave")
  tab.click("Practice")
  expect not tab.screen().contains("2.0")
  dive_with_no_offer(tab, "Forward", 1310)
  tab.type("Moment", "1310")
  expect outlook(tab) == "open now for: Forward 3½ Somersaults"
}

test "in any window, the longest call is in sight and covers nothing, and its dive scores 246" {
  set_time_limit(240s)
  tab = after_the_easy_four("Moon Arch")
  tab.resize(800, 380)
  tab.click("Next dive")
  expect tab.texts(css(".stage .call > *"))
    == ["+2.0 for Inward 4½ Somersaults, 3½ Twists", "Try spin 10"]
  for (width, height, _) in windows {
    tab.resize(width, height)
    banner = tab.bounding_box(css(".banner"))
    others = tab.bounding_boxes(css(".diver, .dial text")) + [tab.bounding_box("Jump")]
    expect_inside(tab.bounding_boxes(css(".stage .call > *")) + [banner], width, height)
    expect not tab.overflows_horizontally(css(".banner"))
    expect not others.any(other => other.overlaps(banner))
  }

  step_up_for(tab, "Inward", 10)
  tab.click("Jump")
  tab.key_down("right")
  fall_until(tab, 1300)
  tab.key_up("right")
  tab.key_down("down")
  let_go_at(tab, 2515)
  wait_for_landing(tab)
  expect text_of(tab, "{fifth_line} small") == "30 marks × (6.2 + 2.0)"
  expect text_of(tab, ".earned") == "246.00 points"
}

test "the help explains the call, before a contest and in one" {
  tab = open_tab("/")
  words = "Save it for your fifth, to add 2.0 to its difficulty."
  expect text_of(tab, ".how-to li").contains(words)
  tab.click("Start a contest")
  expect text_of(tab, ".how-to li").contains(words)
}
