import random
import test_tabs { BrowserTab, css, wait }
import ./helpers {
  click_dial, click_mouse, dive_holding, fall_until, let_go_at, lit, open_page, outline_at, picture,
  point_at_dial, start_practice_again, step_up_for, text_of, wait_for_landing, wait_for_takeoff,
}

with test_tabs

test "the pointer tucks in the middle, twists at the sides and stretches at the rim" {
  tab = open_page(:contest)
  for (x, y, words) in [(0.1, 0.1, "tuck"), (-0.9, 0.1, "twist"), (0.2, -0.95, "stretch stretch")] {
    point_at_dial(tab, x, y)
    expect lit(tab) == words
  }
}

test "a press on the dial makes her jump, and one outside it doesn't" {
  tab = open_page(:contest)
  click_dial(tab, 1.2, 0.0)
  expect tab.is_visible("Jump")
  click_dial(tab, 0.0, 0.0)
  expect not tab.is_visible("Jump") and lit(tab) == "tuck"
}

test "the arrow keys steer while they're held" {
  tab = open_page(:contest)
  tab.press("space")
  wait_for_takeoff(tab)
  tab.key_down("down")
  expect lit(tab) == "tuck"
  tab.key_up("down")
  tab.key_down("left")
  expect lit(tab) == "twist" and tab.attribute(css(".dial text.active"), "x") == "-212"
  tab.key_down("right")
  expect lit(tab) == "stretch stretch"
}

test "she opens when a finger is lifted, or when its touch is canceled" {
  tab = open_page(:contest, has_touch_screen: true)
  tab.finger_down(css(picture), 0.0, 0.0)
  expect lit(tab) == "tuck" and not tab.is_visible("Jump")
  tab.finger_up()
  expect lit(tab) == "stretch stretch"
  tab.finger_down(css(picture), 0.0, 0.0)
  expect lit(tab) == "tuck"
  tab.cancel_touch()
  expect lit(tab) == "stretch stretch"
}

test "she waits in the air while the tab is hidden, and the keys are let go" {
  tab = open_page(:contest)
  tab.click("Jump")
  wait_for_takeoff(tab)
  tab.key_down("down")
  tab.hide()
  wait(1m)
  tab.show()
  wait(100ms)
  expect tab.texts(css(".height")) == ["10.2 m"] and lit(tab) == "stretch stretch"
}

test "a nudge of the mouse doesn't take over from a held key, but a press does" {
  tab = open_page(:contest)
  tab.click("Jump")
  tab.key_down("left")
  point_at_dial(tab, 0.0, 0.1)
  expect lit(tab) == "twist"
  tab.pointer_down()
  expect lit(tab) == "tuck"
}

// Clicks on her to jump at spin 9, and holds down from before the takeoff until `ms` after it.
fn click_and_tuck_until(ms: Int) -> BrowserTab {
  tab = open_page(:contest)
  step_up_for(tab, "Forward", 9)
  click_dial(tab, 0.0, 0.0)
  tab.key_down("down")
  let_go_at(tab, ms)
  tab
}

test "a nudge of the mouse doesn't wreck a dive once its keys are let go, but steers the next" {
  set_time_limit(120s)
  tab = click_and_tuck_until(1310)
  point_at_dial(tab, 0.01, 0.0)  // This is two pixels.
  wait_for_landing(tab)
  expect text_of(tab, ".sheet :is(.title, .points)") == "Forward 3½ Somersaults | 93.00"

  tab.click("Next dive")
  tab.click("Jump")
  point_at_dial(tab, 0.0, 0.0)
  expect lit(tab) == "tuck"
}

test "a press takes a dive over from the keys, and the mouse then steers the rest of it" {
  set_time_limit(120s)
  tab = click_and_tuck_until(1000)
  click_mouse(tab)
  fall_until(tab, 1310)
  point_at_dial(tab, 0.0, -1.0)
  wait_for_landing(tab)
  expect text_of(tab, ".sheet :is(.title, .points)") == "Forward 3½ Somersaults | 93.00"
}

test "on the ledge the mouse lights the dial, whatever keys were used before" {
  set_time_limit(120s)
  tab = open_page(:contest)
  dive_holding(tab, "down")
  tab.click("Next dive")
  tab.press("left")
  point_at_dial(tab, 0.0, 0.0)
  expect lit(tab) == "tuck"
}

test "a finger that stays down steers again when it moves after the keys are let go" {
  tab = open_page(:contest, has_touch_screen: true)
  tab.finger_down(css(picture), 0.0, 0.0)
  tab.press("up")
  expect lit(tab) == "stretch stretch"
  tab.finger_move(css(picture), 280.0, 0.0)
  expect lit(tab) == "twist"
}

type Step = toggle_down | toggle_up | move_mouse | click | tap

// A plain model of what's steering her. Here the mouse always asks for a twist, and no key does.
type Hands {
  pressed: Set<Text> = Set(),  // The keys that are down.
  held: Set<Text> = Set(),     // Those that no press on the picture has taken over from.
  has_used_keys: Bool = false,
  is_mouse_steering: Bool = false,
  mouse_x: F64 = 0.9,
}

fn Hands.take_step(edit self, tab: BrowserTab, step: Step) {
  match step {
    :toggle_down => @toggle(tab, "down")
    :toggle_up => @toggle(tab, "up")
    :move_mouse => {
      @mouse_x = -@mouse_x
      point_at_dial(tab, @mouse_x, 0.0)
      if @held.is_empty() and not @has_used_keys { @is_mouse_steering = true }
    }
    :click => {
      click_dial(tab, @mouse_x, 0.0)
      (@held, @is_mouse_steering) = (Set<Text>(), true)
    }
    :tap => {
      tab.tap(css(picture))
      (@held, @is_mouse_steering) = (Set<Text>(), false)
    }
  }
}

fn Hands.toggle(edit self, tab: BrowserTab, key: Str) {
  if @pressed.has(key) {
    tab.key_up(key)
    @pressed.swap_remove(key)
    @held.swap_remove(key)
  } else {
    tab.key_down(key)
    @pressed.add(key)
    @held.add(key)
    (@has_used_keys, @is_mouse_steering) = (true, false)
  }
}

fn Hands.words(self) -> Str {
  if @is_mouse_steering { "twist" } else if @held.has("down") { "tuck" } else { "stretch stretch" }
}

test "whatever is pressed or moved, before a dive or in it, she obeys what the player steers with" {
  set_time_limit(120s)
  button = each("Jump", "Dive on from here")
  var rng = random.new(each(1, 2))
  tab = open_page(:practice, has_touch_screen: true)
  dive_holding(tab, "")
  var hands = Hands {}
  for _ in 0..8 {
    if button == "Jump" { start_practice_again(tab) } else { tab.type("Moment", "1760") }
    for _ in 0..3 { hands.take_step(tab, Step.all[rng.below(3)]) }
    tab.click(button)
    (hands.has_used_keys, hands.is_mouse_steering) = (not hands.held.is_empty(), false)
    for _ in 0..12 {
      hands.take_step(tab, Step.all[rng.weighted([2.0, 2.0, 4.0, 1.0, 1.0]) else panic("no step")])
      expect lit(tab) == hands.words()
    }

    for key in copy hands.pressed { hands.toggle(tab, key) }
    if button != "Jump" { wait_for_landing(tab) }
  }
}

test "a dive that's steered with the mouse is flown and scored once, however often it's pressed" {
  set_time_limit(120s)
  tab = open_page(:contest)
  point_at_dial(tab, 0.0, 0.0)
  for _ in 0..4 {
    click_mouse(tab)
    wait(1s)
  }

  point_at_dial(tab, 0.0, -1.0)
  wait_for_landing(tab)
  expect text_of(tab, ".sheet .title") == "Forward 2 Somersaults"
}

test "a flick of the mouse that ends below the picture opens her" {
  tab = open_page(:contest)
  click_dial(tab, 0.0, 0.0)
  wait_for_takeoff(tab)
  expect lit(tab) == "tuck"
  tab.hover(css(".strip li:nth-child(7)"))
  expect lit(tab) == "stretch stretch"
}

// Whether the line that shows where she's being pulled ends at this pixel of the window.
fn is_pulled_to(tab: BrowserTab, x: F64, y: F64) -> Bool {
  end = tab.bounding_box(css(".tether circle"))
  (end.x + end.width / 2.0 - x).hypot(end.y + end.height / 2.0 - y) < 1.5
}

test "she's pulled to wherever the mouse is in the window, with its button up or down" {
  set_time_limit(120s)
  is_held = each(false, true)
  tab = open_page(:contest)
  point_at_dial(tab, 0.0, 0.0)
  tab.pointer_down()
  if not is_held { tab.pointer_up() }
  wait_for_takeoff(tab)

  // These are on the picture, the strip, the masthead and the panel's disabled controls.
  for x in [5.0, 464.0, 1000.0, 1275.0] {
    for y in [5.0, 170.0, 500.0, 740.0] {
      tab.point_at(css("main"), x, y)
      expect is_pulled_to(tab, x, y)
    }
  }
}

test "a mouse that's nudged beside the picture doesn't steer a dive that the keys began" {
  tab = open_page(:contest)
  point_at_dial(tab, 0.0, 0.0)
  tab.press("space")
  wait_for_takeoff(tab)
  tab.hover(css(".sheet"))
  expect lit(tab) == "stretch stretch" and tab.count(css(".tether")) == 0
}

test "a thumb that brushes the picture doesn't open a tuck that a finger is holding" {
  tab = open_page(:contest, has_touch_screen: true)
  tab.finger_down(css(picture), 0.0, 0.0)
  tab.finger_down(css(picture), 450.0, 100.0, finger: 2)
  tab.finger_up(finger: 2)
  expect lit(tab) == "tuck"
}

table Finger | x: F64 | y: F64 | words: Str {
  tucking    | 0.0    | 0.0    | "tuck"
  stretching | 0.0    | -280.0 | "stretch stretch"
  twisting   | 280.0  | 0.0    | "twist"
}

test "she obeys the latest finger that's still down, whatever order they're lifted in" {
  set_time_limit(120s)
  tab = open_page(:contest, has_touch_screen: true)

  // A mouse that was left on her counts for nothing once a finger has steered.
  point_at_dial(tab, 0.0, 0.1)
  for order in [[1, 2, 3], [1, 3, 2], [2, 1, 3], [2, 3, 1], [3, 1, 2], [3, 2, 1]] {
    var down = List<Finger>()
    for i, finger in Finger.all {
      tab.finger_down(css(picture), finger.x, finger.y, finger: i + 1)
      down.push(finger)
      expect lit(tab) == finger.words
    }

    for number in order {
      tab.finger_up(finger: number)
      down.retain(finger => finger != Finger.all[number - 1])
      expect lit(tab) == (down.last()?.words else "stretch stretch")
    }
  }
}

test "down with left flies the same dive as the pointer, and down alone is still a full tuck" {
  set_time_limit(120s)
  tab = open_page(:contest, ledge: "Moon Arch")
  step_up_for(tab, "Forward", 10)
  dive_holding(tab, "down left")
  expect text_of(tab, ".announcement h2") == "Forward 3½ Somersaults, 7 Twists"
  last_pose = outline_at(tab, ".pose:last-of-type")

  tab.click("Next dive")
  tab.click("Jump")
  point_at_dial(tab, -0.65, 0.0)
  wait_for_landing(tab)
  expect text_of(tab, ".announcement h2") == "Forward 3½ Somersaults, 7 Twists"
  expect outline_at(tab, ".pose:last-of-type") == last_pose

  tab.click("Next dive")
  dive_holding(tab, "down")
  expect text_of(tab, ".announcement h2") == "Forward 9½ Somersaults"
}

test "the help says what down does together with left or right" {
  expect text_of(open_page(:contest), ".how-to li")
    .contains("↓ with ← or → for a full twist in a loose fold.")
}

test "a press on the dial with the right button doesn't make her jump" {
  tab = open_page(:contest)
  point_at_dial(tab, 0.0, 0.0)
  tab.right_click(css(picture))
  wait(2s)
  expect tab.is_visible("Jump") and lit(tab) == "tuck"
}

test "down doesn't steer her with Ctrl, Alt or Meta, but does with Shift" {
  tab = open_page(:contest)
  tab.click("Jump")
  wait_for_takeoff(tab)
  for modifier in ["ctrl", "alt", "meta", "shift"] {
    tab.key_down(modifier)
    tab.key_down("down")
    expect lit(tab) == (if modifier == "shift" { "tuck" } else { "stretch stretch" })
    tab.key_up("down")
    tab.key_up(modifier)
  }
}

test "a jump from the dial keeps a finger that was already down, and the Jump button drops it" {
  (is_by_dial, words) = each((true, "twist"), (false, "stretch stretch"))
  tab = open_page(:contest, has_touch_screen: true)
  tab.finger_down(css(picture), 450.0, 0.0)
  if is_by_dial {
    tab.finger_down(css(picture), 0.0, 0.0, finger: 2)
    tab.finger_up(finger: 2)
  } else {
    tab.press_in("Jump", "enter")
  }

  expect not tab.is_visible("Jump") and lit(tab) == words
}
