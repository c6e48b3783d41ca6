import test_tabs { BrowserTab, css, wait }
import ./helpers {
  ask_for_day, click_each, clock, color_from_middle, day, finish_trip, go_to_day, is_traveling,
  open_paused, text_of,
}

with test_tabs

// The clock, and what's said of a close pass.
fn now(tab: BrowserTab) -> Text { "{clock(tab)}|{text_of(tab, ".at-pass")}" }

fn jump(tab: BrowserTab, way: Str) -> Text {
  tab.click("{way} close pass")
  now(tab)
}

test "Jig and Reel's passes are the same from either moon, and lead past day 2,000" {
  set_time_limit(120s)
  tab = open_paused()
  click_each(tab, ["Stand on Jig", "Watch Reel"])
  expect jump(tab, "Previous") == "Day 144, 00:00|"
  expect text_of(tab, ".no-pass")
    == "There's no close pass before day 144, 00:00, back to the earliest moment."
  for (mode, time) in [
    ("Above", "155, 08:30"), ("Surface", "176, 06:00"), ("Pinned", "196, 17:30"),
  ] {
    tab.click(mode)
    expect jump(tab, "Next") == "Day {time}|Close pass: 62,000 km"
    expect text_of(tab, ".no-pass") == ""
  }

  tab.click("Stand on Reel")
  expect now(tab) == "Day 196, 17:30|Close pass: 62,000 km"
  expect jump(tab, "Previous") == "Day 176, 06:00|Close pass: 62,000 km"
  go_to_day(tab, 2000)
  expect jump(tab, "Previous") == "Day 1,999, 17:30|Close pass: 62,000 km"
  expect jump(tab, "Next") == "Day 2,020, 08:00|Close pass: 62,000 km"
  go_to_day(tab, 2020)
  go_to_day(tab, 2021)
  expect now(tab) == "Day 2,020, 00:00|"
  expect text_of(tab, ".travel p") == "Enter a whole number from 144 to 2,020."
}

test "Polka keeps away from Bolero, and not from Galop" {
  set_time_limit(120s)
  tab = open_paused()
  click_each(tab, ["Stand on Bolero", "Watch Polka"])
  expect text_of(tab, ".nearest") == "The nearest in the last 144 days was 162,000 km."
  expect jump(tab, "Next") == "Day 144, 10:00|Close pass: 163,000 km"
  expect jump(tab, "Next") == "Day 150, 00:30|Close pass: 163,000 km"
  tab.click("Stand on Galop")
  expect now(tab) == "Day 150, 00:30|" and text_of(tab, ".nearest b") == "8,000 km"
  expect jump(tab, "Next") == "Day 151, 15:30|Close pass: 141,000 km"
  expect jump(tab, "Next") == "Day 156, 13:00|Close pass: 35,000 km"
  go_to_day(tab, 300)
  expect text_of(tab, ".nearest b") == "23,000 km"
  go_to_day(tab, 930)
  expect jump(tab, "Next") == "Day 932, 22:00|Close pass: 7,000 km"
  tab.click("Surface")
  expect text_of(tab, ".nearest b") == "7,000 km"
  expect text_of(tab, ".range").starts_with("Polka is 7,000 km away")
}

test "if there's no pass, a paused clock stays, a running one runs on, and a trip goes on" {
  set_time_limit(120s)
  tab = open_paused()
  click_each(tab, ["Stand on Galop", "Watch Conga"])
  expect jump(tab, "Next") == "Day 144, 00:00|" and tab.is_visible("Play")
  expect text_of(tab, ".no-pass") == "There's no close pass within 60 days after day 144, 00:00."
  tab.click("Watch Polka")
  expect text_of(tab, ".no-pass") == ""
  click_each(tab, ["Watch Conga", "Play", "Next close pass"])
  wait(1500ms)
  expect day(tab) == 145 and tab.is_visible("Pause")

  go_to_day(tab, 300)
  expect jump(tab, "Previous") == "Day 300, 00:00|"
  expect text_of(tab, ".no-pass") == "There's no close pass within 60 days before day 300, 00:00."
  ask_for_day(tab, "2000")
  tab.click("Next close pass")
  expect is_traveling(tab)
  finish_trip(tab)
  expect day(tab) == 2000 and text_of(tab, ".no-pass") != ""

  go_to_day(tab, 600)
  expect jump(tab, "Next") == "Day 637, 21:30|Close pass: 527,000 km"
}

test "a search backward names the earliest moment just if that's within its 60 days" {
  set_time_limit(120s)
  tab = open_paused()
  click_each(tab, ["Stand on Galop", "Watch Conga"])
  for (from, refusal) in [
    (204, "There's no close pass before day 204, 00:00, back to the earliest moment."),
    (205, "There's no close pass within 60 days before day 205, 00:00."),
  ] {
    go_to_day(tab, from)
    expect jump(tab, "Previous") == "Day {from}, 00:00|" and text_of(tab, ".no-pass") == refusal
  }
}

test "from either side of Pavane, Minuet's distance is the same, and leads to their next pass" {
  set_time_limit(120s)
  tab = open_paused()
  click_each(tab, ["Stand on Pavane", "Watch Minuet", "Surface"])
  go_to_day(tab, 1000)
  expect text_of(tab, ".range") == "Minuet is 1,587,000 km away and retreating."
  expect text_of(tab, ".nearest b") == "402,000 km"
  tab.click("Walk to the far side")
  expect text_of(tab, ".range") == "Minuet is 1,587,000 km away, below the horizon, and retreating."
  expect jump(tab, "Next") == "Day 1,006, 21:30|Close pass: 505,000 km"
}

test "a jump goes by the pair and the time that showed at the press, and replaces a trip" {
  set_time_limit(120s)
  tab = open_paused()
  go_to_day(tab, 200)
  click_each(tab, ["Stand on Jig", "Watch Reel"])
  if each(false, true) { ask_for_day(tab, "2000") }
  click_each(tab, ["Next close pass", "Watch Polka"])
  expect clock(tab) == "Day 217, 16:30" and not is_traveling(tab)
}

test "a pass that the clock runs onto is announced only once it rests there" {
  set_time_limit(120s)
  tab = open_paused()
  go_to_day(tab, 176)
  click_each(tab, ["Stand on Jig", "Watch Reel", "Play"])
  wait(250ms)
  expect now(tab) == "Day 176, 06:00|"
  tab.click("Pause")
  expect now(tab) == "Day 176, 06:00|Close pass: 62,000 km"
  click_each(tab, ["Run backward", "Play"])
  expect jump(tab, "Next") == "Day 196, 17:30|Close pass: 62,000 km" and tab.is_visible("Play")
}

// Whether there's a gold line just under Bolero, which is this far below the middle.
fn is_marked(tab: BrowserTab, bolero: Int) -> Bool {
  any down in 16..=22 { color_from_middle(tab, 0, bolero + down)[1..3] > "b0" }
}

test "each view from overhead marks a pass on the sky, and nothing else" {
  set_time_limit(120s)
  tab = open_paused()
  click_each(tab, ["Stand on Bolero", "Watch Polka", "Next close pass"])
  for (mode, bolero) in [("Turning", 288), ("Above", 137), ("Pinned", 0)] {
    tab.click(mode)
    wait(2s)
    expect is_marked(tab, bolero)
  }

  go_to_day(tab, 145)
  expect not is_marked(tab, 0)
}

// Whether the mark's pale gold is anywhere in a patch of the sky. Jig's own yellow has less blue.
fn has_outline(tab: BrowserTab, left: Int, top: Int, width: Int, height: Int) -> Bool {
  for y in top..top + height {
    for x in left..left + width by 2 {
      color = tab.color_at(css("#sky"), F64(x), F64(y))
      if color.r > 150 and color.r > color.g and 54 <= 100 * color.b / color.r <= 75 { return true }
    }
  }

  false
}

test "the mark's outline keeps clear of the words beside it" {
  set_time_limit(120s)
  tab = open_paused()
  click_each(tab, ["Stand on Jig", "Watch Reel", "Next close pass"])
  wait(3s)
  expect now(tab) == "Day 155, 08:30|Close pass: 62,000 km"

  // It goes under Jig, left of Reel, and between the two names.
  expect has_outline(tab, 444, 670, 8, 6) and has_outline(tab, 337, 636, 6, 6)
  expect has_outline(tab, 404, 624, 6, 8)

  // These are "behind", "Jig" and "Reel".
  expect not has_outline(tab, 379, 657, 42, 12)
  expect not has_outline(tab, 436, 621, 23, 16)
  expect not has_outline(tab, 341, 609, 36, 13)
}

test "the mark's outline spares a name that has moved aside" {
  set_time_limit(120s)
  tab = open_paused()
  click_each(tab, ["Stand on Polka", "Watch Conga", "Next close pass"])
  wait(3s)

  // It goes under Conga, and would cross the start of its name, on its right.
  expect has_outline(tab, 450, 668, 10, 8)
  expect not has_outline(tab, 468, 647, 14, 12)
}
