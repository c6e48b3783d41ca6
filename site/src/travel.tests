// The clock, and the controls that move it.
import test_tabs { BrowserTab, css, wait }
import ./helpers {
  ask_for_day, chosen, click_each, clock, day, distances, finish_trip, go_to_day, is_traveling,
  open_page, open_paused, text_of,
}
import ./rules/horizon
import ./rules/sky { Sky }

with test_tabs

test "the clock shows the half hour, and a paused sky is that of the time shown" {
  set_time_limit(120s)
  tab = open_paused()
  expect clock(tab) == "Day 144, 00:00"
  click_each(tab, ["Stand on Jig", "Watch Polka", "Surface", "¼×"])

  // Twelve half hours pass in a second, so the pause comes between the 17th and the 18th.
  tab.set_frame_rate(10)
  wait(1s)
  tab.click("Play")
  wait(1450ms)
  tab.click("Pause")
  expect clock(tab) == "Day 144, 08:30"
  var then = Sky()
  then.go_to(144 * 48 + 17)
  expect text_of(tab, ".range") == horizon.report(then, :jig, :near, :polka)
}

fn faces_backward(tab: BrowserTab) -> Bool {
  tab.attribute("Run backward", "aria-pressed") == "true"
}

test "the clock runs backward at each speed, and forward again" {
  set_time_limit(120s)
  tab = open_paused()
  click_each(tab, ["8×", "Play"])
  wait(2s)
  expect clock(tab) == "Day 160, 00:00"
  tab.click("Run backward")
  for (speed, time) in [
    ("8×", "Day 152, 00:00"),
    ("3×", "Day 149, 00:00"),
    ("1×", "Day 148, 00:00"),
    ("¼×", "Day 147, 18:00"),
  ] {
    tab.click(speed)
    wait(1s)
    expect clock(tab) == time and faces_backward(tab)
  }

  tab.click("Run backward")
  wait(1s)
  expect clock(tab) == "Day 148, 00:00" and not faces_backward(tab)
}

test "a clock that's sent backward from the earliest moment pauses, and faces forward" {
  set_time_limit(120s)
  tab = open_paused()
  click_each(tab, ["Run backward", "Play"])
  wait(1s)
  expect clock(tab) == "Day 144, 00:00" and not faces_backward(tab)
  tab.click("Play")
  wait(1500ms)
  expect day(tab) == 145
}

test "running back from day 146 stops at the earliest moment, and a bad day changes nothing" {
  set_time_limit(120s)
  tab = open_paused()
  go_to_day(tab, 146)
  expect clock(tab) == "Day 146, 00:00"
  click_each(tab, ["Run backward", "3×", "Play"])
  wait(2s)
  expect clock(tab) == "Day 144, 00:00" and tab.is_visible("Play") and not faces_backward(tab)
  for typed in ["143", "2001", "200.5", "soon", ""] {
    ask_for_day(tab, typed)
    expect text_of(tab, ".travel p") == "Enter a whole number from 144 to 2,000."
    expect clock(tab) == "Day 144, 00:00" and not is_traveling(tab)
    go_to_day(tab, 144)
    expect text_of(tab, ".travel p") == ""
  }

  tab.click("Play")
  ask_for_day(tab, "soon")
  wait(1500ms)
  expect day(tab) == 148
}

test "a newer trip replaces an unfinished one, and a half-made name outlasts both" {
  set_time_limit(120s)
  tab = open_paused()
  click_each(tab, ["Stand on Pavane", "Watch Minuet", "Rhythm"])
  tab.type("Minuet's laps", "5")
  tab.type("Pavane's laps", "3")
  ask_for_day(tab, "2000")
  expect is_traveling(tab)
  go_to_day(tab, 200)
  wait(12s)
  expect clock(tab) == "Day 200, 00:00"
  tab.click("Log it")
  expect text_of(tab, ".credit :is(small, h3)") == "Logged on day 200|5:3 rhythm"
}

test "a long trip says so, and ends paused where it was bound, whatever else she does" {
  set_time_limit(120s)
  tab = open_page()
  click_each(tab, ["Stand on Jig", "Watch Reel"])
  ask_for_day(tab, "2,000")
  wait(500ms)
  click_each(
    tab,
    each(
      ["Watch Polka", "Surface", "Give me a lead"],
      ["Zoom in", "Logbook 0 of 17", "Observe"],
      ["Pinned", "8×", "Play"],
    ),
  )
  tab.click("Stand on Hora")
  ask_for_day(tab, "soon")
  expect text_of(tab, ".traveling") == "Traveling to day 2,000, 00:00…"
  expect chosen(tab) == "Hora|Reel"
  finish_trip(tab)
  wait(1s)
  expect clock(tab) == "Day 2,000, 00:00" and tab.is_visible("Play")
}

test "a trip keeps the speed, the direction, the viewpoint and the round of leads" {
  set_time_limit(120s)
  tab = open_paused()
  go_to_day(tab, 200)
  click_each(tab, ["Stand on Bolero", "3×", "Run backward"])
  var leads = Set<Text>()
  for wanted in [300, 150, 220, 144] {
    click_each(tab, ["Give me a lead", "Pinned", "Play"])
    pair = chosen(tab)
    go_to_day(tab, wanted)
    expect clock(tab) == "Day {wanted}, 00:00" and tab.is_visible("Play") and chosen(tab) == pair
    expect text_of(tab, "footer [aria-pressed=true]") == "Pinned|Run backward|3×"
    leads.add(pair)
  }

  expect leads.size == 4
}

// The slider's least, present and greatest values.
fn slider(tab: BrowserTab) -> Text {
  "{tab.attribute("Day", "min") else ""} {tab.value("Day")} {tab.attribute("Day", "max") else ""}"
}

test "the slider spans the days reached, and an arrow key moves it a day" {
  set_time_limit(120s)
  tab = open_page()
  expect slider(tab) == "144 144 288"
  wait(1500ms)
  for (key, reached) in [("right", 146), ("up", 147), ("left", 146), ("end", 288), ("right", 288)] {
    tab.press_in("Day", key)
    finish_trip(tab)
    expect clock(tab) == "Day {reached}, 00:00" and tab.is_visible("Play")
  }

  // A day that she only set out for hasn't been reached.
  ask_for_day(tab, "2000")
  go_to_day(tab, 500)
  expect slider(tab) == "144 500 500"
  tab.click("Play")
  wait(2s)
  expect slider(tab) == "144 502 502"
  go_to_day(tab, 150)
  expect slider(tab) == "144 150 502"
  go_to_day(tab, 1500)
  expect slider(tab) == "144 1500 1500"
}

test "the sky follows the slider before she lets go" {
  set_time_limit(120s)
  tab = open_page()
  box = tab.bounding_box("Day")
  tab.point_at("Day", 8.0, box.height / 2.0)
  tab.pointer_down()
  for (share, reached) in [(0.5, 216), (1.0, 288), (0.5, 216), (0.0, 144)] {
    tab.point_at("Day", box.width * share, box.height / 2.0)
    wait(250ms)
    expect clock(tab) == "Day {reached}, 00:00"
  }
}

// The three sketches of trails, a chart of the record, the places and the lap counts.
fn everything(tab: BrowserTab) -> List<Text> {
  click_each(tab, ["Logbook 0 of 17", "Observe"])
  var lines =
    [1, 2, 3].map(at => tab.attribute(css(".guide button:nth-of-type({at}) polyline"), "points"))
  click_each(tab, ["Stand on Jig", "Watch Reel", "Surface"])
  lines.push(tab.attribute(css(".chart polyline"), "points"))
  for _ in 0..2 {
    expect text_of(tab, ".range, .day") == "Reel is 72,000 km away and approaching.|Day 300, 00:00"
    tab.click("Run backward")
  }

  seen = lines.map(points => points else panic("a line has points")) + distances(tab)
  tab.close()
  seen
}

test "day 300 is the same by any road" {
  set_time_limit(300s)
  patient = open_paused()
  click_each(patient, ["8×", "Play"])
  wait(19_500ms)
  patient.click("Pause")
  expected = everything(patient)

  direct = open_paused()
  go_to_day(direct, 300)
  expect everything(direct) == expected

  roundabout = open_paused()
  go_to_day(roundabout, 2000)
  go_to_day(roundabout, 300)
  expect everything(roundabout) == expected

  backward = open_paused()
  go_to_day(backward, 310)
  click_each(backward, ["Run backward", "8×", "Play"])
  wait(2250ms)
  expect day(backward) == 292
  backward.type("Day", "300")
  expect everything(backward) == expected
}

fn chimes(tab: BrowserTab) -> Text? { tab.attribute("Hear each lap", "data-chimes") }

test "the moons chime as the clock runs either way, and never for a trip" {
  set_time_limit(120s)
  tab = open_paused()
  click_each(tab, ["Stand on Jig", "Watch Reel", "Hear each lap", "Play"])

  // Each makes a lap a day.
  wait(2s)
  expect chimes(tab) == "4"
  go_to_day(tab, 400)
  tab.type("Day", "200")
  wait(1s)

  // This trip ends while the clock is running, too slowly for either moon to finish a lap.
  click_each(tab, ["¼×", "Stand on Pavane", "Watch Waltz"])
  ask_for_day(tab, "1500")
  tab.click("Play")
  expect is_traveling(tab)
  finish_trip(tab)
  click_each(tab, ["Stand on Jig", "Watch Reel", "1×", "Run backward", "Play"])
  expect chimes(tab) == "4"
  wait(2s)
  expect chimes(tab) == "8"
}
