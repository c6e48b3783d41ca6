import test_tabs { BrowserTab, becomes_true, css, open_blank_tab, wait }
import ./helpers {
  chosen, click_each, click_sky, color_from_middle, day, distances, open_page, open_paused, pinch,
  text_of,
}
import ./rules/vector { Vector }

with test_tabs

test "days pass at the chosen speed, and not while the sky is paused" {
  tab = open_page()
  expect day(tab) == 144
  wait(2500ms)
  expect day(tab) == 146
  tab.click("8×")
  wait(2s)
  expect day(tab) == 162
  tab.click("Pause")
  wait(2s)
  expect day(tab) == 162
}

test "¼× and 3× are what they say, and choosing a speed doesn't end a pause" {
  set_time_limit(120s)
  (speed, days) = each(("¼×", 1), ("3×", 13))
  tab = open_page()
  click_each(tab, ["Pause", speed])
  wait(1s)
  tab.click("Play")
  wait(4500ms)
  expect day(tab) == 144 + days
}

test "the sky waits while its tab is hidden, and doesn't race to catch up" {
  tab = open_page()
  wait(1s)
  tab.hide()
  wait(10m)
  tab.show()
  wait(1500ms)
  expect day(tab) == 146
}

test "the sky starts paused for someone who has asked for less motion" {
  tab = open_blank_tab()
  tab.set_reduced_motion(true)
  tab.visit("/")
  expect tab.is_visible("Play")
}

test "picking a moon turns the view with it, and the moon then holds still" {
  tab = open_page()
  expect tab.is_disabled("Turning") and not tab.is_visible("Watch Waltz")
  tab.click("Stand on Pavane")
  expect tab.is_disabled("Watch Pavane") and tab.is_visible("Watch Waltz")
  expect text_of(tab, ".caption") == "The view is turning with Pavane's orbit."

  // Pavane is 4.75 units out, and the 5.1 units of the whole system take about 351 pixels.
  for _ in 0..2 {
    wait(3s)
    expect color_from_middle(tab, 0, 327) == "#a3a8ff"
  }

  tab.click("Pinned")
  wait(3s)
  expect color_from_middle(tab, 0, 0) == "#a3a8ff"
}

test "the caption says what each view shows" {
  tab = open_paused()
  expect text_of(tab, ".caption")
    == "From above, twelve moons go round in dull circles. Pick one, and look again."
  tab.click("Stand on Hora")
  for (button, caption) in [
    ("Pinned", "The view is pinned to Hora, so the planet seems to circle it."),
    ("Surface", "You're on Hora, where the planet is always overhead."),
    ("Walk to the far side", "You're on the far side of Hora, where the planet never rises."),
    (
      "Above",
      "From above, they're only circles again. Nothing has changed but your point of view.",
    ),
  ] {
    tab.click(button)
    expect text_of(tab, ".caption") == caption
  }
}

// Counts the times that Reel's green trail crosses a line going up (-1) or down (1) from the
// planet. It keeps a little to the left, clear of both moons and their names.
fn lanes_crossed(tab: BrowserTab, direction: Int) -> Int {
  var count = 0, was_on_trail = false
  for distance in 230..340 by 2 {
    color = color_from_middle(tab, -50, direction * distance)
    is_on_trail = color[1..3] < "70" and color[3..5] > "70"
    if is_on_trail and not was_on_trail { count += 1 }
    was_on_trail = is_on_trail
  }

  count
}

test "from Jig, Reel's trail has two lanes on the far side, and a gap at Jig" {
  tab = open_page()
  click_each(tab, ["Pause", "Stand on Jig", "Watch Reel"])
  wait(3s)
  expect (lanes_crossed(tab, -1), lanes_crossed(tab, 1)) == (2, 0)
}

fn is_bright_green(color: Str) -> Bool {
  color[3..5] > "80" and color[3..5] > color[1..3] and color[3..5] > color[5..7]
}

// How many pixels Galop's trail spans, on a line from the planet that's this far ahead of Bolero.
fn tadpole_width(tab: BrowserTab, degrees: F64) -> Int? {
  var hits = List<Int>()
  for distance in 245..335 {
    point = Vector.polar(F64(distance), (90.0 - degrees).to_radians())
    if is_bright_green(color_from_middle(tab, point.x.to_int_clamped(), point.y.to_int_clamped())) {
      hits.push(distance)
    }
  }

  (try hits.last()) - (try hits.first())
}

test "Galop's tadpole is drawn ahead of Bolero, and is thin at its true width" {
  tab = open_page()
  click_each(tab, ["Pause", "Stand on Bolero", "Watch Galop"])
  wait(3s)
  expect tadpole_width(tab, -60.0) is none
  expect 45 <= (tadpole_width(tab, 60.0) else 0) <= 65

  // Swinging 30 degrees each way every 13 laps takes 2.7% of the orbit's 288 pixels on each side.
  tab.click("Widen this lane 4×")
  wait(3s)
  expect 12 <= (tadpole_width(tab, 60.0) else 0) <= 19
}

fn kilometers(tab: BrowserTab) -> Int {
  text_of(tab, ".range").words().list()[2].replace(",", "").to_int()
    else panic("no distance is shown")
}

test "from Jig's surface, Reel approaches, stops short and retreats" {
  tab = open_page()
  click_each(tab, ["Stand on Jig", "Watch Reel", "Surface", "3×"])
  wait(1s)
  expect text_of(tab, ".range").ends_with("km away and approaching.")
  expect becomes_true(5s, () => text_of(tab, ".range").ends_with("km away and retreating."))

  // They turn back 19.5 degrees apart on an orbit of 190,000 km, and a frame may come a little
  // late.
  expect 64_000 <= kilometers(tab) <= 80_000

  // Reel is then behind Jig, so it's 10 degrees above the horizon on the left, and 76 pixels wide.
  for across in [-22, 0, 22] {
    expect is_bright_green(color_from_middle(tab, across - 335, 166))
    expect not is_bright_green(color_from_middle(tab, across + 335, 166))
  }

  tab.click("Walk to the far side")
  expect text_of(tab, ".range").contains("below the horizon")
}

// One visitor does `wander`, while another sits still. Both then pause, on `last_day`.
fn expect_same_motion(last_day: Int, wander: fn(BrowserTab)) {
  (restless, still) = (open_page(browser: "restless"), open_page(browser: "still"))
  wander(restless)
  restless.click("Pause")
  still.click("Pause")
  expect day(still) == last_day
  expect distances(restless) == distances(still)
}

// Time passes after each click, so that a change in the clock's rate would show.
fn linger_on_each(tab: BrowserTab, buttons: [Str]) {
  for button in buttons {
    tab.click(button)
    wait(500ms)
  }
}

test "a visitor who keeps changing the view sees the same motion as one who sits still" {
  set_time_limit(120s)
  expect_same_motion(147, tab => linger_on_each(tab, [
    "Stand on Jig", "Widen this lane 4×", "Watch Waltz", "Pinned", "Stand on Tango", "Surface",
    "Above",
  ]))
}

test "a visitor who taps the sky and zooms sees the same motion" {
  set_time_limit(120s)
  expect_same_motion(149, tab => {
    wait(500ms)
    click_sky(tab, 0.0, 327.0)
    wait(1500ms)
    click_sky(tab, 0.0, -305.0)
    expect chosen(tab) == "Pavane|Minuet"

    // Show all is offered only once the view has been zoomed.
    linger_on_each(tab, ["Zoom in", "Show all"])
    expect tab.is_disabled("Show all")
    tab.scroll_by(css("#sky"), 0.0, -200.0)
    wait(500ms)
    linger_on_each(tab, ["Show all"])

    pinch(tab, rest: (448.0, 701.0), from: (448.0, 600.0), to: (448.0, 500.0), hold: 1s)
    linger_on_each(tab, ["Show all"])
  })
}

test "a visitor who changes places and walks to the far side sees the same motion" {
  set_time_limit(120s)
  expect_same_motion(147, tab => linger_on_each(tab, [
    "Stand on Polka", "Watch Bolero", "Change places", "Surface", "Walk to the far side",
    "Walk to the far side", "Turning",
  ]))
}

test "a visitor who uses the field guide, a lead and the logbook sees the same motion" {
  set_time_limit(120s)
  expect_same_motion(150, tab => {
    linger_on_each(tab, [css(".guide button", showing: "Tadpole"), "Hear each lap"])
    linger_on_each(tab, ["Tadpole", "Log it", "Give me a lead"])
    expect chosen(tab) == "Bolero|Polka"
    linger_on_each(tab, [css(".tally"), css(".entries button", showing: "See it again")])
    expect chosen(tab) == "Bolero|Galop"
    linger_on_each(tab, ["Hear each lap", css(".tally"), "Start a new logbook", "Erase", "Observe"])
  })
}

test "the page fits a phone, held either way" {
  tab = open_page()
  (width, height) = each((360, 740), (780, 360))
  tab.resize(width, height)
  click_each(tab, ["Stand on Jig", "Watch Reel", "Surface", "Horseshoe", "Log it"])
  expect text_of(tab, ".tally") == "1 of 17"
  expect not tab.overflows_horizontally(css("html, .leaf, .moons button, .stage > footer"))
}

test "nothing that a visitor does at random breaks the page" {
  set_time_limit(120s)
  open_page().run_random_steps(80)
}
