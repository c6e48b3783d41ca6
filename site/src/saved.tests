// What the page makes of a saved logbook that has been damaged.
import test_tabs { BrowserTab, css }
import ./helpers {
  click_each, erase, listed, log_rhythm, open_page, reload_with, saved_entries, text_of,
}
import ./rules/saved_text {
  saved_horseshoe, saved_logbook, saved_minuet, saved_polka, saved_rhythm, saved_samba,
}

with test_tabs

const one_left_out = "1 saved entry was left out of your logbook."

fn tally_and_notice(tab: BrowserTab) -> (Text, Text) {
  (text_of(tab, ".tally"), text_of(tab, ".desk [role=alert]"))
}

test "one damaged entry is left out and announced, and the others keep their days" {
  set_time_limit(120s)
  tab = open_page()
  for damaged in [
    saved_minuet.replace("minuet", "foxtrot"),
    saved_minuet.replace("minuet", "hora"),
    saved_minuet.replace("minuet", "waltz"),
    "7",
    saved_rhythm("minuet", 8, "waltz", 4, day: 150),
  ] {
    edited = saved_logbook([saved_polka, damaged, saved_samba])
    reload_with(tab, edited)
    expect tally_and_notice(tab) == ("2 of 17", one_left_out)
    expect listed(tab)
      == "Samba makes 2 laps to Pavane's 1.|Day 160|Polka makes 3 laps to Bolero's 2.|Day 170"

    tab.click("Observe")
    log_rhythm(tab, "Minuet", 5, "Waltz", 4)
    expect tally_and_notice(tab) == ("3 of 17", "")
    tab.reload()
    expect tally_and_notice(tab) == ("3 of 17", "")
    expect tab.stored(:local, "logbook.replaced") == edited
  }
}

test "a pair's first sound entry is kept, after a false one and before a repeat" {
  tab = open_page()
  horseshoe = saved_horseshoe("polka", "bolero", day: 145)
  reload_with(tab, saved_logbook([
    horseshoe,
    saved_polka,
    saved_minuet,
    saved_samba,
    saved_rhythm("bolero", 2, "polka", 3, day: 200),
  ]))
  expect tally_and_notice(tab) == ("3 of 17", "2 saved entries were left out of your logbook.")
  expect listed(tab)
    == "Samba makes 2 laps to Pavane's 1.|Day 160|Minuet makes 5 laps to Waltz's 4.|Day 150|"
      + "Polka makes 3 laps to Bolero's 2.|Day 170"
}

test "a saved 6:4 is left out, and not reduced" {
  tab = open_page()
  reload_with(tab, saved_logbook([
    saved_rhythm("polka", 6, "bolero", 4, day: 170),
    saved_minuet,
    saved_samba,
  ]))
  expect tally_and_notice(tab) == ("2 of 17", one_left_out)
}

test "text that's cut short is refused whole, and text that's whole gets no notice" {
  tab = open_page()
  whole = saved_logbook([saved_polka, saved_minuet, saved_samba])
  reload_with(tab, whole.first_bytes(whole.size - 9))
  expect tally_and_notice(tab)
    == (
      "0 of 17",
      "Your saved logbook can't be read. The next relationship that you log will replace it.",
    )
  reload_with(tab, whole)
  expect tally_and_notice(tab) == ("3 of 17", "")
}

test "the notice outlasts a refusal, which saves nothing, and goes when the logbook is erased" {
  tab = open_page()
  edited = saved_logbook([saved_polka, "7"])
  reload_with(tab, edited)
  log_rhythm(tab, "Minuet", 3, "Waltz", 2)
  expect tally_and_notice(tab) == ("1 of 17", one_left_out)
  expect tab.stored(:local, "logbook") == edited
  erase(tab)
  expect tally_and_notice(tab) == ("0 of 17", "")
  expect tab.stored(:local, "logbook.replaced") == edited
}

test "the notice outlasts a save that fails" {
  tab = open_page()
  edited = saved_logbook([saved_polka, "7"])
  reload_with(tab, edited)
  tab.set_storage_full(true)
  log_rhythm(tab, "Minuet", 5, "Waltz", 4)
  expect tally_and_notice(tab) == ("2 of 17", one_left_out)
  tab.set_storage_full(false)
  log_rhythm(tab, "Samba", 2, "Pavane", 1)
  expect tally_and_notice(tab) == ("3 of 17", "")
  expect tab.stored(:local, "logbook.replaced") == edited
}

test "damage that's done while the page is open is announced, even if a save is the first to meet it" {
  tab = open_page()
  reload_with(tab, saved_logbook([saved_polka]))
  is_heard = each(true, false)
  tab.store(:local, "logbook", saved_logbook([saved_polka, "7"]), is_heard: is_heard)
  if not is_heard { log_rhythm(tab, "Minuet", 5, "Waltz", 4) }
  expect tally_and_notice(tab).1 == one_left_out
  log_rhythm(tab, "Samba", 2, "Pavane", 1)
  expect tally_and_notice(tab).1 == ""
}

test "an entry that was left out doesn't come back, and one whose day is out of range does" {
  tab = open_page()
  reload_with(tab, saved_logbook([saved_rhythm("polka", 3, "bolero", 2, day: 9000), "7"]))
  expect tally_and_notice(tab) == ("1 of 17", one_left_out)
  erase(tab)
  tab.click("Undo erase")
  expect tally_and_notice(tab) == ("1 of 17", "")
  expect listed(tab) == "Polka makes 3 laps to Bolero's 2.|Day 9,000"
  expect tab.count(css(".entries [form]")) == 0
  expect saved_entries(tab) == saved_logbook([saved_rhythm("polka", 3, "bolero", 2, day: 9000)])
}

test "an erasing and its undoing both allow for saves that this tab has yet to hear of" {
  tab = open_page()
  reload_with(tab, saved_logbook([saved_polka]))
  tab.store(:local, "logbook", saved_logbook([saved_polka, saved_minuet]), is_heard: false)
  erase(tab)
  tab.store(:local, "logbook", saved_logbook([saved_samba, "7"]), is_heard: false)
  tab.click("Undo erase")
  expect saved_entries(tab) == saved_logbook([saved_polka, saved_minuet, saved_samba])
  expect tally_and_notice(tab) == ("3 of 17", one_left_out)
}

test "an undo that can't be saved shows all the same, and the next save includes it" {
  tab = open_page()
  reload_with(tab, saved_logbook([saved_polka, saved_minuet]))
  erase(tab)
  tab.set_storage_full(true)
  tab.click("Undo erase")
  expect text_of(tab, ".tally") == "2 of 17" and saved_entries(tab) == saved_logbook([])
  expect tab.screen().contains("Your changes couldn't be saved")
  tab.set_storage_full(false)
  tab.click("Observe")
  log_rhythm(tab, "Samba", 2, "Pavane", 1)
  expect saved_entries(tab)
    == saved_logbook([saved_polka, saved_minuet, saved_rhythm("samba", 2, "pavane", 1, day: 144)])
}

test "after a failed save, erasing spares another tab's entry that it couldn't bring back" {
  tab = open_page()
  tab.set_storage_full(true)
  log_rhythm(tab, "Polka", 3, "Bolero", 2)
  tab.set_storage_full(false)
  tab.store(:local, "logbook", saved_logbook([saved_samba]))
  erase(tab)
  expect tab.screen().contains("Your changes couldn't be saved")
  tab.click("Undo erase")
  expect listed(tab) == "Polka makes 3 laps to Bolero's 2.|Day 144"
  expect tab.stored(:local, "logbook") == saved_logbook([saved_samba])
}

test "a logbook that an earlier version saved keeps its order through an erasing and its undoing" {
  set_time_limit(120s)
  tab = open_page()
  horseshoe = saved_horseshoe("reel", "jig", day: 500)
  reload_with(tab, saved_logbook([horseshoe, saved_rhythm("minuet", 5, "pavane", 3, day: 144)]))
  tab.click("Pause")
  expect tally_and_notice(tab) == ("2 of 17", "")
  erase(tab)
  tab.click("Observe")
  log_rhythm(tab, "Polka", 3, "Bolero", 2)
  click_each(tab, [css(".tally"), "Undo erase"])
  tab.reload()
  expect listed(tab)
    == "Polka makes 3 laps to Bolero's 2.|Day 144|Minuet makes 5 laps to Pavane's 3.|Day 144|"
      + "Reel trades lanes with Jig each time that they meet.|Day 500"
}

test "an entry from before day 144 is left out and doesn't use up its pair, and a late one is kept" {
  tab = open_page()
  reload_with(tab, saved_logbook([
    saved_horseshoe("reel", "jig", day: -5),
    saved_horseshoe("jig", "reel", day: 144),
    saved_rhythm("minuet", 5, "pavane", 3, day: 143),
    saved_rhythm("polka", 3, "bolero", 2, day: 9000),
  ]))
  expect tally_and_notice(tab) == ("2 of 17", "2 saved entries were left out of your logbook.")
  expect listed(tab)
    == "Polka makes 3 laps to Bolero's 2.|Day 9,000|"
      + "Jig trades lanes with Reel each time that they meet.|Day 144"
}
