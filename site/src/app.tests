import test_tabs { BrowserTab, becomes_true, css, open_blank_tab, wait }
import ./helpers { click_each, color_from_middle, day, open_page, text_of }
import ./rules/moons { Moon }

with test_tabs

test "days pass at the chosen speed, and not while the sky is paused" {
  tab = open_page()
  expect day(tab) == 144
  wait(2500ms)
  expect day(tab) == 146
  tab.click("8×")
  wait(2s)
  expect day(tab) == 162
  tab.click("Pause")
  wait(2s)
  expect day(tab) == 162
}

test "the sky starts paused for someone who has asked for less motion" {
  tab = open_blank_tab()
  tab.set_reduced_motion(true)
  tab.visit("/")
  expect tab.is_visible("Play")
}

test "picking a moon turns the view with it, and the moon then holds still" {
  tab = open_page()
  expect tab.is_disabled("Turning") and not tab.is_visible("Watch Waltz")
  tab.click("Stand on Pavane")
  expect tab.is_disabled("Watch Pavane") and tab.is_visible("Watch Waltz")
  expect text_of(tab, ".caption") == "The view is turning with Pavane's orbit."

  // Pavane is 4.75 units out, and the 5.1 units of the whole system take about 351 pixels.
  for _ in 0..2 {
    wait(3s)
    expect color_from_middle(tab, 0, 327) == "#a3a8ff"
  }

  tab.click("Pinned")
  wait(3s)
  expect color_from_middle(tab, 0, 0) == "#a3a8ff"
}

// Counts the times that Reel's green trail crosses a line going up (-1) or down (1) from the
// planet. It keeps a little to the left, clear of both moons and their names.
fn lanes_crossed(tab: BrowserTab, direction: Int) -> Int {
  var count = 0, was_on_trail = false
  for distance in 230..340 by 2 {
    color = color_from_middle(tab, -50, direction * distance)
    is_on_trail = color[1..3] < "70" and color[3..5] > "70"
    if is_on_trail and not was_on_trail { count += 1 }
    was_on_trail = is_on_trail
  }

  count
}

test "from Jig, Reel's trail has two lanes on the far side, and a gap at Jig" {
  tab = open_page()
  click_each(tab, ["Pause", "Stand on Jig", "Watch Reel"])
  wait(3s)
  expect (lanes_crossed(tab, -1), lanes_crossed(tab, 1)) == (2, 0)
}

fn kilometers(tab: BrowserTab) -> Int {
  text_of(tab, ".range").words().list()[2].replace(",", "").to_int()
    else panic("no distance is shown")
}

test "from Jig's surface, Reel approaches, stops short and retreats" {
  tab = open_page()
  click_each(tab, ["Stand on Jig", "Watch Reel", "Surface", "3×"])
  wait(1s)
  expect text_of(tab, ".range").ends_with("km away and approaching.")
  expect becomes_true(5s, () => text_of(tab, ".range").ends_with("km away and retreating."))

  // They turn back 19.5 degrees apart on an orbit of 190,000 km, and a frame may come a little
  // late.
  expect 64_000 <= kilometers(tab) <= 80_000
  tab.click("Walk to the far side")
  expect text_of(tab, ".range").contains("below the horizon")
}

// Where every moon is, as measured from Hora.
fn distances(tab: BrowserTab) -> List<Text> {
  click_each(tab, ["Stand on Hora", "Surface"])
  Moon.all.filter(moon => moon != :hora).map(moon => {
    tab.click("Watch {moon.title}")
    text_of(tab, ".day, .range, .laps")
  })
}

test "a visitor who keeps changing the view sees the same motion as one who sits still" {
  set_time_limit(120s)
  (restless, still) = (open_page(browser: "restless"), open_page(browser: "still"))
  for button in [
    "Stand on Jig", "Widen this lane 4×", "Watch Waltz", "Pinned", "Stand on Tango", "Surface",
    "Above",
  ] {
    restless.click(button)
    wait(500ms)
  }

  restless.click("Pause")
  still.click("Pause")
  expect day(still) == 147
  expect distances(restless) == distances(still)
}

test "the page fits a phone, held either way" {
  tab = open_page()
  (width, height) = each((360, 740), (780, 360))
  tab.resize(width, height)
  click_each(tab, ["Stand on Jig", "Watch Reel", "Surface", "Log it"])
  expect text_of(tab, ".tally") == "1 of 17"
  expect not tab.overflows_horizontally(css("html, .leaf, .moons button, .stage > footer"))
}

test "nothing that a visitor does at random breaks the page" {
  set_time_limit(120s)
  open_page().run_random_steps(80)
}
