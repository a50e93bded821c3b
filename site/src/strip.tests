import test_tabs { css, open_tab, wait }
import ./art/splash { splash_of }
import ./helpers { open_page, outline_at, poses_on_strip, wait_for_landing }
import ./rules/flight { Flight }
import ./rules/ledge { Launch }
import ./rules/steering { forecast }

with test_tabs

// These are 10 + 3t - 4.905t² at eleven equal steps up to 1.767 seconds.
const heights = "10.0 10.4 10.5 10.3 9.9 9.2 8.3 7.2 5.8 4.1 2.2 0.0"

test "the strip is blank until she lands, and then has her height in each pose" {
  set_time_limit(120s)
  tab = open_page(:contest)
  tab.click("Jump")
  tab.key_down("down")
  wait(3s)
  expect tab.count(css(".strip li svg")) == 0 and tab.is_disabled("Save the strip")
  wait_for_landing(tab)
  expect tab.texts(css(".strip small")).join(" ").replace(" m", "") == "{heights} splash"
  expect tab.is_visible("1.77 seconds of falling, in 12 poses")
}

test "each plate has the same pose as the stage, and the saved file has them too" {
  tab = open_tab("/")
  tab.click("Save the strip")
  [file] = tab.downloads() else panic("there should be one file")
  expect file.name == "dive-107.svg" and file.text().contains(">Forward 3½ Somersaults<")

  poses = poses_on_strip(tab)
  for i, pose in poses {
    expect outline_at(tab, ".poses > g:nth-of-type({i + 1})") == pose and file.text().contains(pose)
  }

  expect Set.of(poses).size == 12
}

test "the saved file has the poses from left to right, each above its own height" {
  tab = open_tab("/")
  tab.click("Save the strip")
  plates = tab.downloads()[0].text().lines().filter(line => line.starts_with("<g "))
  expect plates.size == 13
  poses = poses_on_strip(tab)
  for i, height in heights.words().list() {
    expect plates[i].starts_with("<g transform='translate({160 + 250 * i} 240)'>")
    expect plates[i].contains(poses[i]) and plates[i].ends_with(">{height} m</text></g>")
  }
}

test "pointing at a plate picks out its pose on the stage" {
  tab = open_tab("/")
  tab.hover(css(".strip li:nth-child(4)"))
  expect tab.count(css(".pose.faded")) == 11 and tab.count(css(".pose:nth-of-type(4).faded")) == 0

  // Otherwise only the poses that are bunched at the top of her jump are faded.
  tab.hover("Save the strip")
  expect tab.count(css(".pose.faded")) == 4 and tab.count(css(".pose:nth-of-type(n+7).faded")) == 0
}

test "the stage, the strip and the saved file all have the splash of her own entry" {
  set_time_limit(120s)
  flop = forecast(Flight(Launch { ledge: :harbor, takeoff: :forward, spin: 6 }))
  spray = splash_of(flop).layers(1.0)[2].outline
  tab = open_page(:contest)
  tab.click("Jump")
  wait_for_landing(tab)
  expect tab.attribute(css(".picture .splash path:last-child"), "d") == spray
  expect tab.attribute(css(".strip .splash path:last-child"), "d") == spray
  tab.click("Save the strip")
  expect tab.downloads()[0].text().contains(spray)
}
