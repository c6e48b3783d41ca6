// Logging, and the entries that the Logbook tab lists.
import test_tabs { css, wait }
import ./helpers {
  chosen, click_each, clock, day, finish_trip, go_to_day, listed, log_horseshoe, log_rhythm,
  open_page, open_paused, text_of,
}
import ./saved_text { saved_horseshoe, saved_logbook }

with test_tabs

test "the logbook lists what's been credited, newest first, and can show it again" {
  tab = open_page()
  expect listed(tab) == "" and text_of(tab, ".tally") == "0 of 17"
  click_each(tab, ["Observe", "Stand on Jig", "Watch Reel", "Horseshoe"])
  tab.double_click("Log it")
  log_rhythm(tab, "Waltz", 5, "Pavane", 3)
  log_rhythm(tab, "Minuet", 5, "Pavane", 3)
  expect text_of(tab, ".tally") == "2 of 17"
  expect listed(tab)
    == "Minuet makes 5 laps to Pavane's 3.|Day 144|"
      + "Reel trades lanes with Jig each time that they meet.|Day 144"

  // The sketch has Minuet's trail, and Pavane as its pin.
  expect tab.attribute(css(".entries li:first-child polyline"), "stroke") == "#e59bff"
  expect tab.attribute(css(".entries li:first-child circle:last-child"), "fill") == "#a3a8ff"

  tab.click(css(".entries button", showing: "Horseshoe"))
  expect chosen(tab) == "Jig|Reel"
}

test "each entry keeps the day on which it was judged, and a refusal leaves what's saved alone" {
  set_time_limit(120s)
  tab = open_page()
  log_rhythm(tab, "Polka", 3, "Bolero", 2)
  tab.click("8×")
  wait(2s)
  tab.click("Pause")
  saved = tab.stored(:local, "logbook")
  log_rhythm(tab, "Pavane", 2, "Samba", 1)
  expect saved is not none and tab.stored(:local, "logbook") == saved
  log_rhythm(tab, "Waltz", 2, "Samba", 3)
  expect day(tab) == 160
  tab.reload()
  expect listed(tab)
    == "Waltz makes 2 laps to Samba's 3.|Day 160|Polka makes 3 laps to Bolero's 2.|Day 144"
  expect text_of(tab, ".entries small") == "Day 160 · See it again|Day 144 · See it again"
}

test "two tabs that log at once keep each other's entries, and don't repeat a pair" {
  set_time_limit(120s)
  (first, second) = (open_page(browser: "one"), open_page(browser: "other"))
  log_rhythm(first, "Samba", 2, "Pavane", 1)
  log_horseshoe(first, "Reel", "Jig")

  // The second tab's storage changes under it, before it has heard.
  click_each(second, ["Stand on Reel", "Watch Jig", "Horseshoe"])
  second.store(:local, "logbook", first.stored(:local, "logbook"), is_heard: false)
  second.click("Log it")
  expect listed(second) == listed(first) and text_of(second, ".tally") == "2 of 17"
}

test "entries are dated by the time shown, stay in the order of logging, and offer their days" {
  set_time_limit(120s)
  tab = open_paused()
  go_to_day(tab, 500)
  log_horseshoe(tab, "Reel", "Jig")
  go_to_day(tab, 150)
  log_rhythm(tab, "Polka", 3, "Bolero", 2)
  expect text_of(tab, ".tally") == "2 of 17" and listed(tab).starts_with("Polka makes")
  expect text_of(tab, ".entries small") == "Day 150 · See it again|Day 500 · See it again"
  tab.click(css(".entries button", showing: "Horseshoe"))
  expect chosen(tab) == "Jig|Reel" and clock(tab) == "Day 150, 00:00"

  tab.reload()
  expect day(tab) == 144
  click_each(tab, [css(".tally"), "Go to day 500"])
  finish_trip(tab)
  expect chosen(tab) == "Jig|Reel" and clock(tab) == "Day 500, 00:00" and tab.is_visible("Play")

  tab.click(css(".tally"))
  tab.press_in("Go to day 150", "enter")
  expect chosen(tab) == "Bolero|Polka" and clock(tab) == "Day 150, 00:00"
  expect tab.count(css("main :focus")) == 1
}

test "an entry whose day is out of range is kept, and offers no trip until that day is reached" {
  set_time_limit(120s)
  tab = open_paused()
  for (logged_on, offer) in [
    (9000, ""),
    (Int.max_value(), ""),
    (144, "Go to day 144"),
    (2000, "Go to day 2,000"),
    (2001, ""),
  ] {
    tab.store(:local, "logbook", saved_logbook([saved_horseshoe("reel", "jig", day: logged_on)]))
    expect listed(tab)
      == "Reel trades lanes with Jig each time that they meet.|Day {logged_on.with_commas()}"
    expect text_of(tab, ".entries [form]") == offer
  }

  go_to_day(tab, 2000)
  tab.click("Play")
  wait(1500ms)
  expect text_of(tab, ".entries [form]") == "Go to day 2,001"
}
