import test_tabs { BrowserTab, css, role }
import ./helpers { chosen, chosen_moons, click_each, open_page, text_of }

with test_tabs

test "the guide's examples are what it says they are" {
  tab = open_page()
  shape = each("Horseshoe", "Tadpole")
  click_each(tab, [css(".guide button", showing: shape), role(:button, shape), "Log it"])
  expect text_of(tab, ".credit h3") == shape
}

test "each moon says how much it has left to find" {
  tab = open_page()
  tab.click("Stand on Hora")
  expect text_of(tab, ".leads p") == "Hora keeps time with no other moon."
  tab.click("Stand on Bolero")
  expect text_of(tab, ".leads p") == "Bolero has 4 relationships left to find."
  click_each(tab, ["Stand on Reel", "Give me a lead", "Horseshoe", "Log it"])
  expect text_of(tab, ".leads p") == "All of Reel's relationships are logged."
  expect text_of(tab, ".moons .logged") == "Jig"
}

test "a visitor who would see only a circle is offered the other moon" {
  tab = open_page()
  click_each(tab, ["Stand on Polka", "Watch Bolero", "Change places"])
  expect chosen(tab) == "Bolero|Polka"
  expect not tab.is_visible("Change places")
}

test "the focus stays in the page when a button goes as it's pressed" {
  set_time_limit(120s)
  tab = open_page()
  for button in [
    css(".guide button", showing: "Tadpole"),
    "Tadpole",
    "Log it",
    "Stand on Polka",
    "Change places",
    css("[role=tab]", showing: "Logbook"),
    css(".entries .plate"),
    css("[role=tab]", showing: "Logbook"),
    "Start a new logbook",
    "Erase",
  ] {
    tab.press_in(button, "enter")
    expect tab.count(css("main :focus")) == 1
  }
}

// Names the pair as a visitor would, from the lap counts.
fn name_the_pair(tab: BrowserTab) {
  moons = chosen_moons(tab)
  laps = tab.texts(css(".laps b")).filter_map(count => count.to_float())
  if laps[0].is_near(laps[1], 1.0) { return name_the_shared_orbit(tab) }
  for home_laps in 1..=9 {
    partner_laps = F64(home_laps) * laps[0] / laps[1]
    if not partner_laps.is_near(partner_laps.round(), 0.05) { continue }
    tab.click("Rhythm")
    tab.type("{moons[0]}'s laps", "{home_laps}")
    tab.type("{moons[1]}'s laps", partner_laps.to_fixed(0))
    return tab.click("Log it")
  }
}

fn name_the_shared_orbit(tab: BrowserTab) {
  click_each(tab, ["Horseshoe", "Log it"])
  if tab.is_visible("Log it") { click_each(tab, ["Tadpole", "Log it"]) }
  if tab.is_visible("Log it") {
    tab.type("Side", "behind")
    tab.click("Log it")
  }
}

test "following the leads fills the logbook" {
  set_time_limit(180s)
  tab = open_page()
  tab.click("Stand on Jig")
  for count in 1..=17 {
    tab.click("Give me a lead")
    name_the_pair(tab)
    expect text_of(tab, ".tally") == "{count} of 17"
  }

  expect not tab.is_visible("Give me a lead") and tab.is_visible("The dance card is full")
  tab.click(css(".tally"))
  expect tab.count(css(".entries li")) == 17
}

// The pair that each lead shows, with its moons in alphabetical order.
fn take_leads(tab: BrowserTab, count: Int) -> List<Text> {
  List.filled_by(count, _ => {
    tab.click("Give me a lead")
    chosen_moons(tab).sorted().join(" ")
  })
}

const with_bolero: List<Text> = ["Bolero Conga", "Bolero Galop", "Bolero Polka", "Bolero Tango"]

test "a round of leads starts with her moon's, and reaches all seventeen past a look at the logbook" {
  set_time_limit(120s)
  tab = open_page()
  tab.click("Stand on Bolero")
  var leads = take_leads(tab, 6)
  click_each(tab, [css(".tally"), "Observe"])
  leads += take_leads(tab, 12)
  expect leads[..4].sorted() == with_bolero
  expect Set.of(leads[..17]).size == 17 and leads[17] != leads[16]
}

test "logging a lead doesn't end the round, and that pair never comes again" {
  set_time_limit(120s)
  tab = open_page()
  tab.click("Stand on Bolero")
  var leads = take_leads(tab, 2)
  name_the_pair(tab)
  expect text_of(tab, ".tally") == "1 of 17"
  leads += take_leads(tab, 32)
  expect Set.of(leads[..17]).size == 17
  expect Set.of(leads[17..]).size == 16 and not leads[17..].has(leads[1])
}

test "moving to another moon begins a new round, even if she comes straight back" {
  set_time_limit(120s)
  tab = open_page()
  tab.click("Stand on Bolero")
  _ = take_leads(tab, 3)
  click_each(tab, ["Stand on Hora", "Stand on Bolero"])
  expect take_leads(tab, 4).sorted() == with_bolero
}
