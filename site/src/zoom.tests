// Zooming, by button, wheel or pinch.
import test_tabs { BrowserTab, css, wait }
import ./helpers {
  chosen, click_each, click_sky, clock, color_from_middle, day, open_page, open_paused, pinch,
  text_of,
}
import ./rules/moons { Moon }

with test_tabs

// Whether a moon's disc is on the line from the middle of the sky to its foot. This looks
// just beside the line, along which the moon's own trail runs.
fn is_on_its_line(tab: BrowserTab, moon: Moon) -> Bool {
  foot = (tab.bounding_box(css("#sky")).height / 2.0).to_int_clamped()
  for down in 0..foot by 6 {
    if color_from_middle(tab, 2, down) == moon.color { return true }
  }

  false
}

fn press_and_settle(tab: BrowserTab, buttons: [Str]) {
  click_each(tab, buttons)
  wait(3s)
}

test "the view zooms out until it shows every moon, and choosing a moon fits it again" {
  tab = open_page()
  click_each(tab, ["Pause", "Stand on Bolero"])

  // Bolero is at 351 / 1.22 pixels when it's fitted, and two fifths of that when all is shown.
  for (button, pixels) in [("Zoom out", 144), ("Show all", 115), ("Watch Polka", 288)] {
    tab.click(button)
    wait(3s)
    expect color_from_middle(tab, 0, pixels) == "#ff9f5a"
  }
}

test "a pinch zooms, and doesn't pick the orbit that it began on" {
  tab = open_paused()
  wait(1s)
  expect tab.is_disabled("Zoom out")
  pinch(tab, rest: (448.0, 701.0), from: (448.0, 600.0), to: (448.0, 500.0))
  expect tab.is_enabled("Zoom out") and chosen(tab) == ""
}

test "zooming in at a close pass keeps both moons on the sky, and zooming back restores the view" {
  set_time_limit(120s)
  tab = open_paused()
  press_and_settle(tab, ["Stand on Jig", "Watch Reel", "Next close pass"])
  fitted = [color_from_middle(tab, 0, 276), color_from_middle(tab, -89, 265)]
  expect fitted == [Moon.jig.color, Moon.reel.color]

  // Jig comes halfway to the middle, Reel is twice as far from it, and the mark runs under Jig.
  press_and_settle(tab, ["Zoom in"])
  expect color_from_middle(tab, 0, 138) == Moon.jig.color
  expect color_from_middle(tab, -178, 116) == Moon.reel.color
  expect any down in 155..=159 { color_from_middle(tab, 0, down)[1..3] > "b0" }
  expect clock(tab) == "Day 155, 08:30" and text_of(tab, ".at-pass") == "Close pass: 62,000 km"

  press_and_settle(tab, ["Zoom in"])
  expect tab.is_disabled("Zoom in") and is_on_its_line(tab, :jig)
  press_and_settle(tab, ["Zoom out", "Zoom out"])
  expect [color_from_middle(tab, 0, 276), color_from_middle(tab, -89, 265)] == fitted
}

test "another view starts fitted, and coming back to Turning doesn't bring back its zoom" {
  set_time_limit(120s)
  tab = open_paused()
  press_and_settle(tab, ["Stand on Jig", "Watch Reel"])
  expect color_from_middle(tab, 0, 288) == Moon.jig.color
  press_and_settle(tab, ["Zoom in", "Zoom in"])
  expect tab.is_disabled("Zoom in")
  press_and_settle(tab, ["Pinned"])
  expect color_from_middle(tab, 0, 0) == Moon.jig.color and tab.is_enabled("Zoom in")
  press_and_settle(tab, ["Turning"])
  expect color_from_middle(tab, 0, 288) == Moon.jig.color and clock(tab) == "Day 144, 00:00"
}

test "the wheel and a pinch close in on her moon too" {
  set_time_limit(120s)
  tab = open_paused()
  tab.click("Stand on Jig")
  if each(true, false) {
    for _ in 0..8 { tab.scroll_by(css("#sky"), 0.0, -200.0) }
  } else {
    pinch(tab, rest: (100.0, 400.0), from: (150.0, 400.0), to: (400.0, 400.0))
  }

  wait(3s)
  expect tab.is_disabled("Zoom in") and is_on_its_line(tab, :jig)
}

test "zoomed in, a click still picks a moon or its trail" {
  set_time_limit(120s)
  tab = open_paused()
  press_and_settle(tab, ["Stand on Jig", "Watch Reel", "Next close pass"])
  press_and_settle(tab, ["Watch Reel", "Zoom in"])
  (right, down) = each((-178.0, 116.0), (-330.0, 90.0))
  click_sky(tab, right, down)
  expect chosen(tab) == "Jig|Reel"
}

test "zoomed all the way in, Tango stays on the sky round its oval orbit" {
  set_time_limit(120s)
  tab = open_paused()
  (width, height) = each((1280, 840), (390, 844))
  tab.resize(width, height)
  press_and_settle(tab, ["Stand on Tango", "Zoom in", "Zoom in"])
  expect tab.is_disabled("Zoom in")
  click_each(tab, ["3×", "Play"])
  while day(tab) < 156 {
    wait(250ms)
    expect is_on_its_line(tab, :tango)
  }
}
