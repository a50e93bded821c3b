import test_tabs { BrowserTab, becomes_true, css, wait }
import ./helpers { open_page, shows, step_up_for, text_of, wait_for_landing, wait_for_takeoff }
import ./rules/fall { Fall }
import ./rules/ledge { Launch, Ledge }
import ./rules/naming { name_of }
import ./rules/shape { Shape }

with test_tabs

// The numbers in an attribute such as "translate(1 2) scale(3)" or "M1 2L3 4".
fn numbers_in(tab: BrowserTab, selector: Str, attribute: Str) -> List<F64> {
  var text = tab.attribute(css(selector), attribute) else panic("{selector} has no {attribute}")
  for mark in ["translate(", "scale(", ")", "M", "L"] { text = text.replace(mark, " ") }
  text.words().list().map(word => word.to_float() else panic("{word} isn't a number"))
}

fn place_at(tab: BrowserTab, selector: Str) -> Point {
  numbers = numbers_in(tab, selector, "transform")
  Point { x: numbers[0], y: numbers[1] }
}

fn scale_at(tab: BrowserTab, selector: Str) -> F64 { numbers_in(tab, selector, "transform")[2] }

// Where the schoolbook formula puts her center, against the scenery as it's drawn.
fn on_parabola(tab: BrowserTab, ledge: Ledge, ms: Int) -> Point {
  seconds = F64(ms) / 1000.0
  out = F64(ledge.reach) / 1000.0 * seconds
  up = F64(ledge.meters + 1) + F64(ledge.rise) / 1000.0 * seconds - 4.905 * seconds * seconds
  place_at(tab, ".world") + Point { x: out, y: -up } * (100.0 * scale_at(tab, ".world"))
}

// Places are printed to a tenth of a unit, and worked out to a millimeter, which is about the same.
fn is_at(seen: Point, wanted: Point) -> Bool { (seen - wanted).length() < 0.3 }

// The keys go down before the takeoff, so the page should fly just what the rules do.
test "the page draws the fall that the rules give, on the path that gravity gives" {
  set_time_limit(120s)
  (launch, keys, shape) = each(
    (
      Launch { ledge: :tooth, takeoff: :back, spin: 9 },
      "down left",
      Shape { fold: 370, tilt: -300 },
    ),
    (Launch { ledge: :pine, takeoff: :reverse, spin: 3 }, "right", Shape { tilt: 300 }),
  )
  ledge = launch.ledge
  tab = open_page(:contest, ledge: ledge.title)
  step_up_for(tab, launch.takeoff.title, launch.spin)
  tab.click("Jump")
  for key in keys.words() { tab.key_down(key) }
  wait_for_takeoff(tab)

  var fall = Fall(launch)
  wait(2500ms)
  fall.play_until(900, shape)
  expect shows(tab, ".diver", fall.flight)
  expect is_at(place_at(tab, ".diver"), on_parabola(tab, ledge, 900))
  expect tab.count(css(".afterimages > g")) == fall.poses.size
  for i, pose in fall.poses {
    afterimage = ".afterimages > g:nth-of-type({i + 1})"
    expect shows(tab, afterimage, pose)
    expect is_at(place_at(tab, afterimage), on_parabola(tab, ledge, pose.ms))
  }

  // She sinks straight down from where she went in, and the splash is there too.
  fall.play_until(9000, shape)
  expect becomes_true(10s, () => tab.count(css(".picture .splash")) == 1)
  entry = on_parabola(tab, ledge, fall.duration)
  expect shows(tab, ".diver", fall.flight)
  expect is_at(Point { ..place_at(tab, ".diver"), y: entry.y }, entry)
  expect is_at(Point { ..place_at(tab, ".picture > g:has(> .splash)"), y: entry.y }, entry)

  wait_for_landing(tab)
  wait(2s)
  expect text_of(tab, ".sheet .title") == name_of(fall.flight).title()

  // Her center is a meter above her feet, so an enlarged pose is lifted by the meter's growth.
  lift = Point { y: 100.0 * (scale_at(tab, ".pose:first-of-type") - scale_at(tab, ".world")) }
  for i, pose in fall.poses {
    on_stage = ".poses > g:nth-of-type({i + 1})"
    expect shows(tab, on_stage, pose) and shows(tab, ".strip li:nth-child({i + 1})", pose)
    expect is_at(place_at(tab, on_stage) + lift, on_parabola(tab, ledge, pose.ms))
  }

  line = numbers_in(tab, ".poses .path", "d")
  expect line.size == 82
  for i in 0..=40 {
    seen = Point { x: line[2 * i], y: line[2 * i + 1] }
    expect is_at(seen + lift, on_parabola(tab, ledge, fall.duration * i / 40))
  }
}

test "the camera glides between the wide view and the close one, or cuts for reduced motion" {
  set_time_limit(120s)
  is_reduced = each(false, true)
  tab = open_page(:first)
  tab.set_reduced_motion(is_reduced)
  var scales: List<F64> = [scale_at(tab, ".world")]
  for button in ["Start a contest", "Jump"] {
    tab.click(button)
    for _ in 0..90 {
      scale = scale_at(tab, ".world")
      if scale != scales.last() { scales.push(scale) }
      wait(100ms)
    }
  }

  (wide, close) = (0.6371, 1.1)
  if is_reduced {
    expect scales == [wide, close, wide]
  } else {
    // Each glide takes a second, which is ten frames.
    expect scales.size == 21 and [scales[0], scales[10], scales[20]] == [wide, close, wide]
  }
}
