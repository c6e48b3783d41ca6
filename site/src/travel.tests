// The clock, and the controls that move it.
import test_tabs { BrowserTab, wait }
import ./helpers {
  ask_for_day, chosen, click_each, clock, day, finish_trip, go_to_day, is_traveling, open_page,
  open_paused, text_of,
}
import ./rules/horizon
import ./rules/sky { Sky }

with test_tabs

test "the clock shows the half hour, and a paused sky is that of the time shown" {
  set_time_limit(120s)
  tab = open_paused()
  expect clock(tab) == "Day 144, 00:00"
  click_each(tab, ["Stand on Jig", "Watch Polka", "Surface", "¼×"])

  // Twelve half hours pass in a second, so the pause comes between the 17th and the 18th.
  tab.set_frame_rate(10)
  wait(1s)
  tab.click("Play")
  wait(1450ms)
  tab.click("Pause")
  expect clock(tab) == "Day 144, 08:30"
  var then = Sky()
  then.go_to(144 * 48 + 17)
  expect text_of(tab, ".range") == horizon.report(then, :jig, :near, :polka)
}

fn faces_backward(tab: BrowserTab) -> Bool {
  tab.attribute("Run backward", "aria-pressed") == "true"
}

test "the clock runs backward at each speed, and forward again" {
  set_time_limit(120s)
  tab = open_paused()
  click_each(tab, ["8×", "Play"])
  wait(2s)
  expect clock(tab) == "Day 160, 00:00"
  tab.click("Run backward")
  for (speed, time) in [
    ("8×", "Day 152, 00:00"),
    ("3×", "Day 149, 00:00"),
    ("1×", "Day 148, 00:00"),
    ("¼×", "Day 147, 18:00"),
  ] {
    tab.click(speed)
    wait(1s)
    expect clock(tab) == time and faces_backward(tab)
  }

  tab.click("Run backward")
  wait(1s)
  expect clock(tab) == "Day 148, 00:00" and not faces_backward(tab)
}

test "a clock that's sent backward from the earliest moment pauses, and faces forward" {
  set_time_limit(120s)
  tab = open_paused()
  click_each(tab, ["Run backward", "Play"])
  wait(1s)
  expect clock(tab) == "Day 144, 00:00" and not faces_backward(tab)
  tab.click("Play")
  wait(1500ms)
  expect day(tab) == 145
}

test "running back from day 146 stops at the earliest moment, and a bad day changes nothing" {
  set_time_limit(120s)
  tab = open_paused()
  go_to_day(tab, 146)
  expect clock(tab) == "Day 146, 00:00"
  click_each(tab, ["Run backward", "3×", "Play"])
  wait(2s)
  expect clock(tab) == "Day 144, 00:00" and tab.is_visible("Play") and not faces_backward(tab)
  for typed in ["143", "2001", "200.5", "soon", ""] {
    ask_for_day(tab, typed)
    expect text_of(tab, ".travel p") == "Enter a whole number from 144 to 2,000."
    expect clock(tab) == "Day 144, 00:00" and not is_traveling(tab)
    go_to_day(tab, 144)
    expect text_of(tab, ".travel p") == ""
  }

  tab.click("Play")
  ask_for_day(tab, "soon")
  wait(1500ms)
  expect day(tab) == 148
}

test "a newer trip replaces an unfinished one, and a half-made name outlasts both" {
  set_time_limit(120s)
  tab = open_paused()
  click_each(tab, ["Stand on Pavane", "Watch Minuet", "Rhythm"])
  tab.type("Minuet's laps", "5")
  tab.type("Pavane's laps", "3")
  ask_for_day(tab, "2000")
  expect is_traveling(tab)
  go_to_day(tab, 200)
  wait(12s)
  expect clock(tab) == "Day 200, 00:00"
  tab.click("Log it")
  expect text_of(tab, ".credit :is(small, h3)") == "Logged on day 200|5:3 rhythm"
}

test "a long trip says so, and ends paused where it was bound, whatever else she does" {
  set_time_limit(120s)
  tab = open_page()
  click_each(tab, ["Stand on Jig", "Watch Reel"])
  ask_for_day(tab, "2,000")
  wait(500ms)
  click_each(
    tab,
    each(
      ["Watch Polka", "Surface", "Give me a lead"],
      ["Zoom in", "Logbook 0 of 17", "Observe"],
      ["Pinned", "8×", "Play"],
    ),
  )
  tab.click("Stand on Hora")
  ask_for_day(tab, "soon")
  expect text_of(tab, ".traveling") == "Traveling to day 2,000, 00:00…"
  expect chosen(tab) == "Hora|Reel"
  finish_trip(tab)
  wait(1s)
  expect clock(tab) == "Day 2,000, 00:00" and tab.is_visible("Play")
}

test "a trip keeps the speed, the direction, the viewpoint and the round of leads" {
  set_time_limit(120s)
  tab = open_paused()
  go_to_day(tab, 200)
  click_each(tab, ["Stand on Bolero", "3×", "Run backward"])
  var leads = Set<Text>()
  for wanted in [300, 150, 220, 144] {
    click_each(tab, ["Give me a lead", "Pinned", "Play"])
    pair = chosen(tab)
    go_to_day(tab, wanted)
    expect clock(tab) == "Day {wanted}, 00:00" and tab.is_visible("Play") and chosen(tab) == pair
    expect text_of(tab, "footer [aria-pressed=true]") == "Pinned|Run backward|3×"
    leads.add(pair)
  }

  expect leads.size == 4
}
