import test_tabs { css, wait }
import ./helpers {
  after_the_easy_four, click_dial, dive_holding, open_page, plain_dive, step_up_for, text_of,
  wait_for_landing, wait_for_takeoff,
}

with test_tabs

test "a whole contest adds up, and its repeat earns nothing" {
  set_time_limit(120s)
  tab = open_page(:contest)
  plain_dive(tab, "Forward", 4)  // This is 21 degrees over.
  expect text_of(tab, ".earned") == "28.60 points"
  plain_dive(tab, "Forward", 0)
  plain_dive(tab, "Forward", 3)
  expect text_of(tab, ".earned") == "A repeat, so no points"
  plain_dive(tab, "Inward", 4)  // This is 1 degree over.
  wait(1400ms)
  expect tab.is_visible("Next dive") and not tab.is_visible("Bronze medal")
  plain_dive(tab, "Reverse", 8)  // This is 3 degrees over.

  expect tab.texts(css(".sheet .title"))
    == ["Forward Dive", "Forward Jump", "Forward Dive", "Inward Dive", "Reverse Somersault"]
  expect text_of(tab, ".sheet small")
    == "22 marks × 1.3 | 30 marks × 1.0 | "
      + "A repeat, so no difficulty | 30 marks × 1.7 | 30 marks × 2.0"
  expect text_of(tab, ".sheet .points") == "28.60 | 30.00 | 0.00 | 51.00 | 60.00"
  expect text_of(tab, ".total output") == "169.60" and text_of(tab, ".medals .won") == "Bronze 140"
  wait(1400ms)
  expect tab.is_visible("Bronze medal") and tab.is_visible("169.60 points")
  expect not tab.is_visible("Next dive")

  // A new contest has a clean sheet, so the same dive counts again.
  tab.click("New contest")
  plain_dive(tab, "Forward", 0)
  expect text_of(tab, ".sheet .points") == "30.00"

  // Only the finished contest is remembered.
  tab.reload()
  expect text_of(tab, ".best small") == "Bronze" and text_of(tab, ".best .score") == "169.60"
}

test "she's warned in the air that the dive would be a repeat" {
  set_time_limit(120s)
  tab = open_page(:contest)
  plain_dive(tab, "Forward", 7)
  tab.click("Next dive")
  tab.click("Jump")
  wait_for_takeoff(tab)
  expect text_of(tab, ".outlook.repeat strong") == "Forward Somersault"
  expect tab.count(css(".needle.upright")) == 1
  tab.key_down("down")
  wait(700ms)
  expect text_of(tab, ".outlook:not(.repeat) strong") == "Forward 1½ Somersaults"
  expect tab.count(css(".needle.upright")) == 0

  // What the banner says is what she gets.
  tab.key_up("down")
  wait_for_landing(tab)
  expect text_of(tab, ".announcement h2") == "Forward 1½ Somersaults"
}

test "the takeoff and the spin can't be changed once she has jumped" {
  tab = open_page(:contest)
  expect tab.is_enabled("Spin") and tab.is_enabled("Back")
  tab.click("Jump")
  expect tab.is_disabled("Spin") and tab.is_disabled("Back") and tab.is_disabled("Ledges")
}

test "the hint says how far the spin will take her" {
  tab = open_page(:contest)
  tab.type("Spin", "10")
  expect text_of(tab, ".spin-hint")
    == "At spin 10 she can turn between 1½ and 4½ somersaults, by how long she tucks."
  tab.type("Spin", "0")
  expect text_of(tab, ".spin-hint").starts_with("With no spin")
}

test "leaving a contest that has a score asks first" {
  set_time_limit(120s)
  tab = open_page(:contest)
  plain_dive(tab, "Forward", 0)
  tab.click("Ledges")
  tab.click("Keep diving")
  expect text_of(tab, ".total output") == "30.00"
  tab.click("Ledges")
  tab.click("Leave")
  tab.click("Start a contest")
  expect text_of(tab, ".total output") == "0.00"
}

test "the coach's dive can be interrupted, and is never scored" {
  set_time_limit(120s)
  tab = open_page(:first)
  tab.click("Watch the coach")
  wait(3s)
  tab.click("Moon Arch")
  wait(10s)
  expect text_of(tab, ".announcement h2") == "Inward 4½ Somersaults, 3½ Twists"
  tab.click("Watch the coach")
  wait(3s)
  tab.click("Start a contest")
  wait(15s)
  expect text_of(tab, ".height") == "48.0 m" and text_of(tab, ".total output") == "0.00"
  expect text_of(tab, ".masthead .badge") == "0"
}

test "the coach flies her own dive to the end, whatever keys are held, and nothing is written down" {
  set_time_limit(120s)
  tab = open_page(:first)
  tab.click("Watch the coach")
  tab.key_down("left")
  wait_for_takeoff(tab)
  wait_for_landing(tab)
  expect text_of(tab, ".announcement h2") == "Forward 3½ Somersaults"
  expect text_of(tab, ".earned") == "" and tab.stored(:local, "dive-book") is none
}

test "a reload ends a contest" {
  set_time_limit(120s)
  tab = open_page(:contest)
  plain_dive(tab, "Forward", 0)
  tab.reload()
  expect tab.count(css(".sheet")) == 0 and text_of(tab, ".best") == ""
  tab.click("Start a contest")
  expect text_of(tab, ".total output") == "0.00"
}

test "nothing that's pressed in midair starts her fall again" {
  set_time_limit(120s)
  tab = open_page(:contest)
  tab.click("Jump")
  wait_for_takeoff(tab)
  wait(4s)
  expect tab.texts(css("button:not(:disabled)")) == ["Sound"]
  for key in ["space", "enter", "escape"] { tab.press(key) }
  click_dial(tab, 0.0, -0.95)
  expect text_of(tab, ".height") == "4.1 m"
  wait_for_landing(tab)
  expect text_of(tab, ".sheet .title") == "Forward Somersault"
}

test "the space that brought up each next dive doesn't wipe the sheet after the last" {
  set_time_limit(120s)
  tab = after_the_easy_four()
  plain_dive(tab, "Inward", 4)
  tab.press("space")
  expect text_of(tab, ".total output") == "168.00"
}

// The points come up 1.3 seconds after she lands, and the medal after them.
test "nothing on the stage can be pressed until the last dive's result is up" {
  set_time_limit(120s)
  tab = after_the_easy_four()
  plain_dive(tab, "Inward", 4)
  for _ in 0..6 {
    expect tab.count(css(".stage button:not(:disabled)")) == 0
    for key in ["space", "enter"] { tab.press(key) }
    expect text_of(tab, ".total output") == "168.00"
    wait(200ms)
  }

  wait(300ms)
  expect tab.is_visible("Bronze medal") and tab.is_focused("New contest")
  tab.press("space")
  expect text_of(tab, ".total output") == "0.00"
}

test "a jump has one name for each way that she faces, and scores once" {
  set_time_limit(120s)
  tab = open_page(:contest)
  var warnings = List<Text>()
  for takeoff in ["Forward", "Reverse", "Back", "Inward"] {
    step_up_for(tab, takeoff, 0)
    tab.click("Jump")
    wait_for_takeoff(tab)
    warnings.push(text_of(tab, ".outlook.repeat strong"))
    wait_for_landing(tab)
  }

  expect text_of(tab, ".sheet .title") == "Forward Jump | Forward Jump | Back Jump | Back Jump"
  expect text_of(tab, ".sheet .points") == "30.00 | 0.00 | 36.00 | 0.00"
  expect text_of(tab, ".total output") == "66.00" and text_of(tab, ".masthead .badge") == "2"
  expect warnings == ["", "Forward Jump", "", "Back Jump"]
}

test "a reverse or inward takeoff turns her its own way, but is only named for it if she dives" {
  set_time_limit(120s)
  tab = open_page(:contest)
  step_up_for(tab, "Reverse", 1)
  tab.click("Jump")
  wait_for_takeoff(tab)
  expect tab.attribute(css(".needle"), "transform") == "rotate(-45.4)"
  wait_for_landing(tab)
  expect text_of(tab, ".number-line").lower_ascii() == "no. 100 · difficulty 1.0"
  plain_dive(tab, "Reverse", 4)
  expect text_of(tab, ".sheet .title") == "Forward Jump | Reverse Dive"
  expect text_of(tab, ".sheet small") == "11½ marks × 1.0 | 30 marks × 1.7"
  expect text_of(tab, ".sheet .points") == "11.50 | 51.00"

  step_up_for(tab, "Inward", 1)
  dive_holding(tab, "left")
  expect text_of(tab, ".announcement h2") == "Back Jump, ½ Twist"
  expect text_of(tab, ".number-line").lower_ascii() == "no. 5201 · difficulty 1.4"
}

test "a half or one takes the singular, in the hint and on the sheet" {
  set_time_limit(120s)
  tab = open_page(:contest)
  step_up_for(tab, "Forward", 2)
  expect text_of(tab, ".spin-hint").contains("between ½ and 1 somersault,")
  plain_dive(tab, "Back", 9)
  plain_dive(tab, "Forward", 5)
  expect text_of(tab, ".sheet small") == "1 mark × 1.8 | ½ mark × 1.3"
}

test "a contest that wins no medal is left without asking, and is still the ledge's best" {
  set_time_limit(120s)
  tab = open_page(:contest)
  for _ in 0..5 { plain_dive(tab, "Forward", 0) }
  wait(1400ms)
  expect tab.texts(css(".finale p > *")) == ["No medal this time", "30.00 points"]
  tab.click("Ledges")
  expect tab.count(css("dialog")) == 0
  expect text_of(tab, ".ledge:has(.at-harbor) .best > *") == "Best | 30.00"
}

test "the takeoff and the spin are kept from practice to another ledge's contest, until a reload" {
  tab = open_page(:practice)
  step_up_for(tab, "Reverse", 3)
  for button in ["Ledges", "Moon Arch", "Start a contest"] { tab.click(button) }
  expect text_of(tab, ".panel h2, .plan [aria-pressed=true]") == "Moon Arch, 48 m | Reverse"
  expect tab.value("Spin") == "3"
  tab.reload()
  tab.click("Start a contest")
  expect text_of(tab, ".panel h2, .plan [aria-pressed=true]") == "Harbor Platform, 10 m | Forward"
  expect tab.value("Spin") == "6"
}
