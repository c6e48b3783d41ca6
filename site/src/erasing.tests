// Erasing the logbook by "Start a new logbook", and undoing that.
import test_tabs { BrowserTab, css, wait }
import ./helpers {
  chosen, click_each, clock, erase, go_to_day, listed, log_horseshoe, log_rhythm, one_left_out,
  open_page, open_paused, reload_with, saved_entries, tally_and_notice, text_of,
}
import ./saved_text {
  saved_horseshoe, saved_logbook, saved_minuet, saved_polka, saved_rhythm, saved_samba,
}

with test_tabs

const horseshoe = "Reel trades lanes with Jig each time that they meet."
const polka = "Polka makes 3 laps to Bolero's 2."
const samba = "Samba makes 2 laps to Pavane's 1."

fn tally_and_offer(tab: BrowserTab) -> (Text, Bool) {
  tab.click(css(".tally"))
  (text_of(tab, ".tally"), tab.is_visible("Undo erase"))
}

test "the logbook is erased only if the visitor confirms it" {
  tab = open_page()
  log_horseshoe(tab, "Reel", "Jig")
  click_each(tab, [css(".tally"), "Start a new logbook", "Cancel"])
  expect text_of(tab, ".tally") == "1 of 17"
  click_each(tab, ["Start a new logbook", "Erase"])
  tab.reload()
  expect text_of(tab, ".tally") == "0 of 17"
}

test "undoing brings back each entry as it was, and leaves the clock and the viewpoint alone" {
  set_time_limit(120s)
  tab = open_paused()
  expect tally_and_offer(tab) == ("0 of 17", false)
  tab.click("Observe")
  go_to_day(tab, 500)
  log_horseshoe(tab, "Reel", "Jig")
  go_to_day(tab, 150)
  log_rhythm(tab, "Polka", 3, "Bolero", 2)
  saved = tab.stored(:local, "logbook")
  click_each(tab, [css(".tally"), "Start a new logbook"])
  expect tab.is_visible("You can undo this until you reload or leave the page.")
  tab.click("Cancel")
  expect tally_and_offer(tab) == ("2 of 17", false)
  erase(tab)
  expect tally_and_offer(tab) == ("0 of 17", true)

  tab.click("Undo erase")
  expect tally_and_offer(tab) == ("2 of 17", false)
  expect listed(tab) == "{polka}|Day 150|{horseshoe}|Day 500"
  tab.click("Observe")
  expect clock(tab) == "Day 150, 00:00" and tab.is_visible("Play") and chosen(tab) == "Bolero|Polka"
  tab.reload()
  expect listed(tab) == "{polka}|Day 150|{horseshoe}|Day 500"
  expect saved_entries(tab) == saved
}

test "what was logged since stays as the newest, and the ticks and the leads follow" {
  set_time_limit(120s)
  tab = open_paused()
  log_horseshoe(tab, "Reel", "Jig")
  log_rhythm(tab, "Minuet", 5, "Pavane", 3)
  erase(tab)
  go_to_day(tab, 200)
  click_each(tab, [
    "Observe", "Stand on Bolero", "Watch Galop", "Tadpole", "Log it", "Stand on Jig",
  ])
  expect text_of(tab, ".moons .logged") == ""
  expect tally_and_offer(tab) == ("1 of 17", true)

  tab.click("Undo erase")
  expect tally_and_offer(tab) == ("3 of 17", false)
  expect listed(tab)
    == "Galop is trapped ahead of Bolero.|Day 200|Minuet makes 5 laps to Pavane's 3.|Day 144|"
      + "{horseshoe}|Day 144"
  tab.click("Observe")
  expect text_of(tab, ".moons .logged") == "Reel"
  expect tab.is_visible("All of Jig's relationships are logged.")
}

test "a pair that has been logged again, from either moon, keeps its newer entry" {
  set_time_limit(120s)
  tab = open_paused()
  log_horseshoe(tab, "Reel", "Jig")
  log_rhythm(tab, "Polka", 3, "Bolero", 2)
  erase(tab)
  go_to_day(tab, 200)
  (home, partner) = each(("Jig", "Reel"), ("Reel", "Jig"))
  tab.click("Observe")
  log_horseshoe(tab, partner, home)
  click_each(tab, [css(".tally"), "Undo erase"])
  expect tally_and_offer(tab) == ("2 of 17", false)
  expect listed(tab)
    == "{partner} trades lanes with {home} each time that they meet.|Day 200|{polka}|Day 144"
}

test "only the latest erasing can be undone, and one that's canceled doesn't count" {
  set_time_limit(120s)
  tab = open_paused()
  log_horseshoe(tab, "Reel", "Jig")
  erase(tab)
  tab.click("Observe")
  log_rhythm(tab, "Polka", 3, "Bolero", 2)
  answer = each("Erase", "Cancel")
  click_each(tab, [css(".tally"), "Start a new logbook", answer, "Undo erase"])
  if answer == "Erase" {
    expect tally_and_offer(tab) == ("1 of 17", false) and listed(tab) == "{polka}|Day 144"
  } else {
    expect listed(tab) == "{polka}|Day 144|{horseshoe}|Day 144"
  }
}

test "a reload ends the offer" {
  tab = open_paused()
  log_horseshoe(tab, "Reel", "Jig")
  erase(tab)
  expect tally_and_offer(tab) == ("0 of 17", true)
  tab.reload()
  expect tally_and_offer(tab) == ("0 of 17", false)
}

test "leaving the page ends the offer, even if the browser keeps the page, and hiding it doesn't" {
  tab = open_paused()
  log_horseshoe(tab, "Reel", "Jig")
  erase(tab)
  tab.hide()
  wait(10m)
  tab.show()
  expect tally_and_offer(tab) == ("0 of 17", true)
  tab.fire_event(css("main"), "pagehide")
  expect tally_and_offer(tab) == ("0 of 17", false)
}

test "only the tab that erased makes the offer, and its undo keeps the other's entry" {
  set_time_limit(120s)
  (first, second) = (open_paused(), open_paused())
  log_horseshoe(first, "Reel", "Jig")
  erase(first)
  expect tally_and_offer(second) == ("0 of 17", false)
  second.click("Observe")
  log_rhythm(second, "Samba", 2, "Pavane", 1)
  first.click("Undo erase")
  for tab in [first, second] {
    expect tally_and_offer(tab) == ("2 of 17", false)
    expect listed(tab) == "{samba}|Day 144|{horseshoe}|Day 144"
  }
}

test "two tabs that have both erased can each undo their own erasing" {
  set_time_limit(120s)
  (first, second) = (open_paused(), open_paused())
  log_horseshoe(first, "Reel", "Jig")
  erase(first)
  log_rhythm(second, "Samba", 2, "Pavane", 1)
  erase(second)
  second.click("Undo erase")
  first.click("Undo erase")
  expect listed(second) == "{samba}|Day 144|{horseshoe}|Day 144"
}

fn undo_in_both(a: BrowserTab, b: BrowserTab, is_a_first: Bool) {
  for tab in if is_a_first { [a, b] } else { [b, a] } { tab.click("Undo erase") }
}

test "whichever tab undoes first, a pair keeps the entry that was logged later" {
  set_time_limit(120s)
  (a, b) = (open_paused(), open_paused())
  go_to_day(a, 500)
  log_horseshoe(a, "Reel", "Jig")
  erase(a)
  go_to_day(b, 200)
  log_horseshoe(b, "Jig", "Reel")
  erase(b)
  undo_in_both(a, b, each(true, false))
  later = "Jig trades lanes with Reel each time that they meet.|Day 200"
  for tab in [a, b] {
    expect listed(tab) == later and text_of(tab, ".tally") == "1 of 17"
  }

  a.reload()
  expect listed(a) == later and text_of(a, ".tally") == "1 of 17"
}

test "whichever tab undoes first, the entries are in the order of logging" {
  set_time_limit(120s)
  (a, b) = (open_paused(), open_paused())
  go_to_day(a, 500)
  log_horseshoe(a, "Reel", "Jig")
  erase(a)
  go_to_day(b, 200)
  log_rhythm(b, "Samba", 2, "Pavane", 1)
  erase(b)
  go_to_day(b, 150)
  b.click("Observe")
  log_rhythm(b, "Polka", 3, "Bolero", 2)
  b.click(css(".tally"))
  undo_in_both(a, b, each(true, false))
  for tab in [a, b] {
    expect listed(tab) == "{polka}|Day 150|{samba}|Day 200|{horseshoe}|Day 500"
  }
}

test "an entry that was left out doesn't come back, and one whose day is out of range does" {
  tab = open_page()
  reload_with(tab, saved_logbook([saved_rhythm("polka", 3, "bolero", 2, day: 9000), "7"]))
  expect tally_and_notice(tab) == ("1 of 17", one_left_out)
  erase(tab)
  tab.click("Undo erase")
  expect tally_and_notice(tab) == ("1 of 17", "")
  expect listed(tab) == "{polka}|Day 9,000"
  expect tab.count(css(".entries [form]")) == 0
  expect saved_entries(tab) == saved_logbook([saved_rhythm("polka", 3, "bolero", 2, day: 9000)])
}

test "an erasing and its undoing both allow for saves that this tab has yet to hear of" {
  tab = open_page()
  reload_with(tab, saved_logbook([saved_polka]))
  tab.store(:local, "logbook", saved_logbook([saved_polka, saved_minuet]), is_heard: false)
  erase(tab)
  tab.store(:local, "logbook", saved_logbook([saved_samba, "7"]), is_heard: false)
  tab.click("Undo erase")
  expect saved_entries(tab) == saved_logbook([saved_polka, saved_minuet, saved_samba])
  expect tally_and_notice(tab) == ("3 of 17", one_left_out)
}

test "an undo that can't be saved shows all the same, and the next save includes it" {
  tab = open_page()
  reload_with(tab, saved_logbook([saved_polka, saved_minuet]))
  erase(tab)
  tab.set_storage_full(true)
  tab.click("Undo erase")
  expect text_of(tab, ".tally") == "2 of 17" and saved_entries(tab) == saved_logbook([])
  expect tab.screen().contains("Your changes couldn't be saved")
  tab.set_storage_full(false)
  tab.click("Observe")
  log_rhythm(tab, "Samba", 2, "Pavane", 1)
  expect saved_entries(tab)
    == saved_logbook([saved_polka, saved_minuet, saved_rhythm("samba", 2, "pavane", 1, day: 144)])
}

test "after a failed save, erasing spares another tab's entry that it couldn't bring back" {
  tab = open_page()
  tab.set_storage_full(true)
  log_rhythm(tab, "Polka", 3, "Bolero", 2)
  tab.set_storage_full(false)
  tab.store(:local, "logbook", saved_logbook([saved_samba]))
  erase(tab)
  expect tab.screen().contains("Your changes couldn't be saved")
  tab.click("Undo erase")
  expect listed(tab) == "{polka}|Day 144"
  expect tab.stored(:local, "logbook") == saved_logbook([saved_samba])
}

test "a logbook that an earlier version saved keeps its order through an erasing and its undoing" {
  set_time_limit(120s)
  tab = open_page()
  reload_with(tab, saved_logbook([
    saved_horseshoe("reel", "jig", day: 500),
    saved_rhythm("minuet", 5, "pavane", 3, day: 144),
  ]))
  tab.click("Pause")
  expect tally_and_notice(tab) == ("2 of 17", "")
  erase(tab)
  tab.click("Observe")
  log_rhythm(tab, "Polka", 3, "Bolero", 2)
  click_each(tab, [css(".tally"), "Undo erase"])
  tab.reload()
  expect listed(tab)
    == "{polka}|Day 144|Minuet makes 5 laps to Pavane's 3.|Day 144|{horseshoe}|Day 500"
}
