import test_tabs { css }
import ./helpers { click_each, open_page, text_of }

with test_tabs

test "the lap counts and the beat show which rhythm is right" {
  tab = open_page()
  click_each(tab, ["Pause", "Stand on Pavane", "Watch Waltz", "Rhythm"])

  // Waltz takes 7.755 days, and Pavane 10.34.
  expect text_of(tab, ".laps") == "In 144 days, Waltz made 18.6 laps and Pavane 13.9."
  tab.type("Waltz's laps", "3")
  tab.type("Pavane's laps", "2")
  expect text_of(tab, "figcaption") == "The 3:2 beat slips by 4.6 turns."
  line = tab.attribute(css(".chart polyline"), "points") else ""
  expect line.starts_with("0,0 ") and line.ends_with(" 340,84")

  tab.type("Waltz's laps", "8")
  tab.type("Pavane's laps", "6")
  expect text_of(tab, "figcaption").starts_with("The 4:3 beat stays within")
}

test "a half-made name doesn't carry over to another pair" {
  tab = open_page()
  click_each(tab, ["Stand on Pavane", "Watch Waltz", "Rhythm"])
  tab.type("Pavane's laps", "3")
  click_each(tab, ["Watch Samba", "Rhythm"])
  expect tab.value("Pavane's laps") == "1"
}
