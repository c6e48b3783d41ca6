import test_tabs { BrowserTab, css, wait }
import ./helpers { click_each, log_horseshoe, log_rhythm, open_page, open_paused, text_of }

with test_tabs

test "the lap counts and the beat show which rhythm is right" {
  tab = open_page()
  click_each(tab, ["Pause", "Stand on Pavane", "Watch Waltz", "Rhythm"])

  // Waltz takes 7.755 days, and Pavane 10.34.
  expect text_of(tab, ".laps") == "In 144 days, Waltz made 18.6 laps and Pavane 13.9."
  tab.type("Waltz's laps", "3")
  tab.type("Pavane's laps", "2")
  expect text_of(tab, "figcaption") == "The 3:2 beat slips by 4.6 turns."
  line = tab.attribute(css(".chart polyline"), "points") else ""
  expect line.starts_with("0,0 ") and line.ends_with(" 340,84")

  tab.type("Waltz's laps", "8")
  tab.type("Pavane's laps", "6")
  expect text_of(tab, "figcaption").starts_with("The 4:3 beat stays within")
}

test "a half-made name doesn't carry over to another pair" {
  tab = open_page()
  click_each(tab, ["Stand on Pavane", "Watch Waltz", "Rhythm"])
  tab.type("Pavane's laps", "3")
  tab.click("Watch Samba")
  expect tab.is_disabled("Log it")
  tab.click("Rhythm")
  expect tab.value("Pavane's laps") == "1"
}

test "a half-made name outlasts a look at the logbook, and not a change of moon" {
  tab = open_page()
  click_each(tab, ["Stand on Pavane", "Watch Minuet", "Rhythm"])
  tab.type("Minuet's laps", "5")
  tab.type("Pavane's laps", "3")
  click_each(tab, [css(".tally"), "Observe"])
  expect text_of(tab, ".naming [aria-pressed=true]") == "Rhythm"
  tab.click("Log it")
  expect text_of(tab, ".credit h3") == "5:3 rhythm"

  click_each(tab, ["Watch Waltz", "Rhythm"])
  tab.type("Waltz's laps", "4")
  tab.type("Pavane's laps", "3")
  tab.click("Watch Samba")
  expect text_of(tab, ".naming [aria-pressed=true]") == ""
}

fn fill_in_the_form(tab: BrowserTab) {
  click_each(tab, ["Stand on Polka", "Watch Bolero", "Tadpole"])
  tab.type("Side", "behind")
  tab.click("Rhythm")
  tab.type("Bolero's laps", "4")
  tab.type("Polka's laps", "6")
}

// The kind, the side and the two numbers. Reading them leaves Rhythm chosen.
fn answers(tab: BrowserTab) -> Text {
  kind = text_of(tab, ".naming [aria-pressed=true]")
  tab.click("Tadpole")
  side = tab.value("Side")
  tab.click("Rhythm")
  laps = [1, 2].map(place => tab.value(css(".proposal select:nth-of-type({place})")))
  "{kind}|{side}|{laps.join(":")}"
}

test "every answer stays for as long as both moons do" {
  set_time_limit(120s)
  tab = open_page()
  fill_in_the_form(tab)
  detours: List<List<Str>> = [
    ["Pinned", "Zoom in", "Surface", "Walk to the far side", "Above"],
    ["Stand on Polka", "Pause", "Hear each lap"],
    ["Tadpole", "Log it", "Rhythm"],
    ["Logbook 0 of 17", "Observe"],
    ["Logbook 0 of 17", "Pinned", "Observe"],
  ]

  for detour in detours {
    click_each(tab, detour)
    expect answers(tab) == "Rhythm|behind|4:6"
  }
}

test "every answer goes when either moon changes, even if it changes back" {
  set_time_limit(120s)
  tab = open_page()
  moves: List<List<Str>> = [
    ["Stand on Tango"],
    ["Watch Tango", "Watch Bolero"],
    ["Watch Bolero", "Watch Bolero"],
    ["Change places"],
    ["Give me a lead"],
    ["Logbook 0 of 17", "Change places", "Observe", "Stand on Polka"],
  ]

  for move in moves {
    fill_in_the_form(tab)
    click_each(tab, move)
    expect answers(tab) == "|ahead|1:1"
    tab.reload()
  }
}

test "a rhythm is credited in lowest terms" {
  tab = open_page()
  log_rhythm(tab, "Polka", 6, "Bolero", 4)
  expect text_of(tab, ".credit :is(small, h3, p:not(.aside))")
    == "Logged on day 144|3:2 rhythm|Polka makes 3 laps to Bolero's 2."
  log_rhythm(tab, "Tango", 2, "Bolero", 4)
  expect tab.is_visible("1:2 rhythm") and tab.is_visible("Tango makes 1 lap to Bolero's 2.")
}

test "a rhythm is refused if it's the wrong way up, or only close" {
  tab = open_page()
  log_rhythm(tab, "Polka", 2, "Bolero", 3)
  expect text_of(tab, ".objection").starts_with("That beat slips.")

  // Bolero makes 1.294 laps to Hora's one, and 9:7 is 1.286.
  log_rhythm(tab, "Bolero", 9, "Hora", 7)
  expect text_of(tab, ".objection").starts_with("That beat slips.")
}

test "the form says that rhythms stop at 9, and a refusal promises no more" {
  tab = open_page()
  click_each(tab, ["Stand on Pavane", "Watch Bolero", "Rhythm"])
  expect text_of(tab, ".naming .aside")
    == "Only rhythms with both numbers up to 9 count. See if any levels the line."

  // Bolero makes 11 laps to Pavane's 3.
  tab.type("Bolero's laps", "7")
  tab.type("Pavane's laps", "2")
  tab.click("Log it")
  expect text_of(tab, ".objection")
    == "That beat slips. If they keep a rhythm with both numbers up to 9, it will level the line."
  expect text_of(tab, ".tally") == "0 of 17"
}

test "a wrong rhythm of slow moons is refused for slipping, and not for want of laps" {
  tab = open_page()
  log_rhythm(tab, "Waltz", 7, "Pavane", 5)
  expect text_of(tab, "figcaption") == "The 7:5 beat slips by 4.6 turns."
  expect text_of(tab, ".objection").starts_with("That beat slips.")
}

test "each wrong name gets its own reason, which goes when the name is changed" {
  tab = open_page()
  log_horseshoe(tab, "Conga", "Bolero")
  expect text_of(tab, ".objection") == "Conga doesn't swing far enough there and back for that."
  tab.click("Rhythm")
  expect text_of(tab, ".objection") == ""
  tab.click("Log it")
  expect text_of(tab, ".objection").starts_with("Moons that go lap for lap")
  click_each(tab, ["Tadpole", "Log it"])
  expect text_of(tab, ".objection").starts_with("Conga keeps to the other side of Bolero.")
  tab.type("Side", "behind")
  tab.click("Log it")
  expect tab.is_visible("Conga is trapped behind Bolero.")
}

test "moons that pass aren't a horseshoe, and a horseshoe isn't a tadpole on either side" {
  tab = open_paused()
  log_horseshoe(tab, "Polka", "Hora")
  expect text_of(tab, ".objection")
    == "Polka and Hora pass each other, so they don't share an orbit."
  click_each(tab, ["Stand on Jig", "Watch Reel", "Tadpole"])
  for side in ["ahead", "behind"] {
    tab.type("Side", side)
    tab.click("Log it")
    expect text_of(tab, ".objection")
      == "Reel comes at Jig from both sides, but a tadpole keeps to one."
  }

  expect text_of(tab, ".tally") == "0 of 17"
}

test "a credit says where the same thing happens in our own solar system" {
  tab = open_paused()
  log_horseshoe(tab, "Reel", "Jig")
  expect text_of(tab, ".credit .aside")
    == "Saturn's moons Janus and Epimetheus do this every four years."
  log_rhythm(tab, "Bolero", 2, "Polka", 3)
  expect text_of(tab, ".credit :is(h3, .aside)")
    == "2:3 rhythm|Neptune and Pluto keep this time, which is why they never meet."
}

test "a logged pair can't be logged again from its other moon, even after a reload" {
  tab = open_page()
  log_horseshoe(tab, "Reel", "Jig")
  tab.reload()
  click_each(tab, ["Stand on Reel", "Watch Jig"])
  expect text_of(tab, ".credit h3") == "Horseshoe" and not tab.is_visible("Log it")
}

test "the sound is off until it's asked for, and then stays on from one pair to the next" {
  tab = open_page()
  click_each(tab, ["Stand on Bolero", "Watch Polka"])
  expect tab.attribute("Hear each lap", "aria-pressed") == "false"
  tab.click("Hear each lap")
  wait(3s)
  tab.click("Watch Tango")
  wait(3s)
  expect tab.attribute("Hear each lap", "aria-pressed") == "true"
}
