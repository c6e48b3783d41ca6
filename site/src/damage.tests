// What the page makes of a saved logbook that has been damaged, and the notice that it gives.
import test_tabs { css }
import ./helpers {
  click_each, erase, listed, log_horseshoe, log_rhythm, one_left_out, open_page, open_paused,
  reload_with, tally_and_notice, text_of,
}
import ./saved_text {
  saved_horseshoe, saved_logbook, saved_minuet, saved_polka, saved_rhythm, saved_samba,
}

with test_tabs

const unreadable =
  "Your saved logbook can't be read. The next relationship that you log will replace it."

test "a damaged logbook gives way to a new one" {
  tab = open_page()
  reload_with(tab, "[oops")
  log_horseshoe(tab, "Reel", "Jig")
  expect text_of(tab, ".tally") == "1 of 17"
}

test "a visitor whose logbook can't be read is told so, until she has started another" {
  tab = open_page()
  reload_with(tab, "[oops")
  expect text_of(tab, ".desk [role=alert]") == unreadable
  log_rhythm(tab, "Polka", 3, "Bolero", 2)
  expect text_of(tab, ".desk [role=alert]") == ""
  expect tab.stored(:local, "logbook.unread") == "[oops"
}

test "a refusal leaves unreadable text where it is, and the visitor is still told" {
  tab = open_paused()
  reload_with(tab, "[oops")
  log_horseshoe(tab, "Polka", "Hora")
  expect text_of(tab, ".objection") != "" and tally_and_notice(tab) == ("0 of 17", unreadable)
  expect tab.stored(:local, "logbook") == "[oops" and tab.stored(:local, "logbook.unread") is none
}

test "text that's cut short is refused whole, and text that's whole gets no notice" {
  tab = open_page()
  whole = saved_logbook([saved_polka, saved_minuet, saved_samba])
  reload_with(tab, whole.first_bytes(whole.size - 9))
  expect tally_and_notice(tab) == ("0 of 17", unreadable)
  reload_with(tab, whole)
  expect tally_and_notice(tab) == ("3 of 17", "")
}

test "one damaged entry is left out and announced, and the others keep their days" {
  set_time_limit(120s)
  tab = open_page()
  for damaged in [
    saved_minuet.replace("minuet", "foxtrot"),
    saved_minuet.replace("minuet", "hora"),
    saved_minuet.replace("minuet", "waltz"),
    "7",
    saved_rhythm("minuet", 8, "waltz", 4, day: 150),
  ] {
    edited = saved_logbook([saved_polka, damaged, saved_samba])
    reload_with(tab, edited)
    expect tally_and_notice(tab) == ("2 of 17", one_left_out)
    expect listed(tab)
      == "Samba makes 2 laps to Pavane's 1.|Day 160|Polka makes 3 laps to Bolero's 2.|Day 170"

    tab.click("Observe")
    log_rhythm(tab, "Minuet", 5, "Waltz", 4)
    expect tally_and_notice(tab) == ("3 of 17", "")
    tab.reload()
    expect tally_and_notice(tab) == ("3 of 17", "")
    expect tab.stored(:local, "logbook.replaced") == edited
  }
}

test "however one entry is damaged, another never vanishes without a word" {
  set_time_limit(120s)
  tab = open_page()
  log_rhythm(tab, "Polka", 3, "Bolero", 2)
  log_rhythm(tab, "Minuet", 5, "Waltz", 4)
  saved = tab.stored(:local, "logbook") else panic("nothing was saved")
  cut_short = saved.first_bytes(saved.size - 9)
  for damaged in [
    cut_short,
    saved.replace("minuet", "foxtrot"),
    saved.replace("minuet", "waltz"),
    saved.replace("minuet", "hora"),
    saved.replace("minuet", "polka").replace("waltz", "bolero"),
    saved.replace(":5", ":8"),
  ] {
    reload_with(tab, damaged)
    kept = if damaged == cut_short { "" } else { "Polka makes 3 laps to Bolero's 2.|Day 144" }
    expect listed(tab) == kept and tab.is_visible(css(".desk [role=alert]"))
  }
}

test "a saved logbook that pairs a moon with itself is neither listed nor counted" {
  tab = open_page()
  tab.store(:local, "logbook", saved_logbook([saved_horseshoe("reel", "jig")]))
  expect listed(tab) == "Reel trades lanes with Jig each time that they meet.|Day 150"

  // A page that's already open goes on showing the last logbook that it could read.
  tab.store(:local, "logbook", "[oops")
  expect listed(tab) == "Reel trades lanes with Jig each time that they meet.|Day 150"

  tab.store(:local, "logbook", saved_logbook([saved_horseshoe("jig", "jig")]))
  expect listed(tab) == "" and tab.is_visible(one_left_out)
  tab.reload()
  expect listed(tab) == "" and text_of(tab, ".tally") == "0 of 17"
}

test "a saved pair that isn't one of the seventeen is neither listed nor counted" {
  tab = open_page()
  tab.store(:local, "logbook", saved_logbook([saved_horseshoe("hora", "jig")]))
  log_rhythm(tab, "Samba", 2, "Pavane", 1)
  expect listed(tab) == "Samba makes 2 laps to Pavane's 1.|Day 144"
  expect text_of(tab, ".tally") == "1 of 17"
}

test "a saved name that the angles don't bear out isn't credited, and doesn't use up its pair" {
  tab = open_page()
  wrong = saved_logbook([saved_horseshoe("polka", "bolero")])
  tab.store(:local, "logbook", wrong)
  if each(false, true) { tab.reload() }
  expect text_of(tab, ".tally") == "0 of 17"
  log_rhythm(tab, "Polka", 3, "Bolero", 2)
  tab.reload()
  expect listed(tab) == "Polka makes 3 laps to Bolero's 2.|Day 144"
  expect tab.stored(:local, "logbook.replaced") == wrong
}

test "a pair's first sound entry is kept, after a false one and before a repeat" {
  tab = open_page()
  horseshoe = saved_horseshoe("polka", "bolero", day: 145)
  reload_with(tab, saved_logbook([
    horseshoe,
    saved_polka,
    saved_minuet,
    saved_samba,
    saved_rhythm("bolero", 2, "polka", 3, day: 200),
  ]))
  expect tally_and_notice(tab) == ("3 of 17", "2 saved entries were left out of your logbook.")
  expect listed(tab)
    == "Samba makes 2 laps to Pavane's 1.|Day 160|Minuet makes 5 laps to Waltz's 4.|Day 150|"
      + "Polka makes 3 laps to Bolero's 2.|Day 170"
}

test "a saved 6:4 is left out, and not reduced" {
  tab = open_page()
  reload_with(tab, saved_logbook([
    saved_rhythm("polka", 6, "bolero", 4, day: 170),
    saved_minuet,
    saved_samba,
  ]))
  expect tally_and_notice(tab) == ("2 of 17", one_left_out)
}

test "an entry from before day 144 is left out and doesn't use up its pair, and a late one is kept" {
  tab = open_page()
  reload_with(tab, saved_logbook([
    saved_horseshoe("reel", "jig", day: -5),
    saved_horseshoe("jig", "reel", day: 144),
    saved_rhythm("minuet", 5, "pavane", 3, day: 143),
    saved_rhythm("polka", 3, "bolero", 2, day: 9000),
  ]))
  expect tally_and_notice(tab) == ("2 of 17", "2 saved entries were left out of your logbook.")
  expect listed(tab)
    == "Polka makes 3 laps to Bolero's 2.|Day 9,000|"
      + "Jig trades lanes with Reel each time that they meet.|Day 144"
}

// This spells out the saved text, since logbooks in visitors' browsers depend on its field names.
test "an entry with a damaged erasing number is left out, and the sound numbers are saved again" {
  tab = open_page()
  horseshoe =
    `{"relationship":{"home":"jig","partner":"reel","bond":"horseshoe"},"day":500,"first_erased":5}`
  tadpole = `{"relationship":{"home":"bolero","partner":"galop","bond":{"tadpole":"ahead"}},`
    + `"day":300,"first_erased":"x"}`
  polka = `{"relationship":{"home":"bolero","partner":"polka",`
    + `"bond":{"rhythm":{"partner":3,"home":2}}},"day":150}`
  samba = `{"relationship":{"home":"pavane","partner":"samba",`
    + `"bond":{"rhythm":{"partner":2,"home":1}}},"day":144}`
  reload_with(tab, `{"entries":[` + [horseshoe, tadpole, polka].join(",") + `],"last_erased":9}`)
  expect tally_and_notice(tab) == ("2 of 17", one_left_out)
  expect listed(tab)
    == "Polka makes 3 laps to Bolero's 2.|Day 150|"
      + "Reel trades lanes with Jig each time that they meet.|Day 500"
  click_each(tab, ["Pause", "Observe"])
  log_rhythm(tab, "Samba", 2, "Pavane", 1)
  expect tab.stored(:local, "logbook")
    == `{"entries":[` + [horseshoe, polka, samba].join(",") + `],"last_erased":9}`
}

test "the notice outlasts a refusal, which saves nothing, and goes when the logbook is erased" {
  tab = open_page()
  edited = saved_logbook([saved_polka, "7"])
  reload_with(tab, edited)
  log_rhythm(tab, "Minuet", 3, "Waltz", 2)
  expect tally_and_notice(tab) == ("1 of 17", one_left_out)
  expect tab.stored(:local, "logbook") == edited
  erase(tab)
  expect tally_and_notice(tab) == ("0 of 17", "")
  expect tab.stored(:local, "logbook.replaced") == edited
}

test "the notice outlasts a save that fails" {
  tab = open_page()
  edited = saved_logbook([saved_polka, "7"])
  reload_with(tab, edited)
  tab.set_storage_full(true)
  log_rhythm(tab, "Minuet", 5, "Waltz", 4)
  expect tally_and_notice(tab) == ("2 of 17", one_left_out)
  tab.set_storage_full(false)
  log_rhythm(tab, "Samba", 2, "Pavane", 1)
  expect tally_and_notice(tab) == ("3 of 17", "")
  expect tab.stored(:local, "logbook.replaced") == edited
}

test "damage that's done while the page is open is announced, even if a save is the first to meet it" {
  tab = open_page()
  reload_with(tab, saved_logbook([saved_polka]))
  is_heard = each(true, false)
  tab.store(:local, "logbook", saved_logbook([saved_polka, "7"]), is_heard: is_heard)
  if not is_heard { log_rhythm(tab, "Minuet", 5, "Waltz", 4) }
  expect tally_and_notice(tab).1 == one_left_out
  log_rhythm(tab, "Samba", 2, "Pavane", 1)
  expect tally_and_notice(tab).1 == ""
}

test "damage that an erasing is the first to meet is announced only if the erasing isn't saved" {
  tab = open_page()
  reload_with(tab, saved_logbook([saved_polka]))
  tab.store(:local, "logbook", saved_logbook([saved_polka, "7"]), is_heard: false)
  is_full = each(false, true)
  tab.set_storage_full(is_full)
  erase(tab)
  expect tally_and_notice(tab) == ("0 of 17", if is_full { one_left_out } else { "" })
}
