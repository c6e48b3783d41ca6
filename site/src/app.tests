import test_tabs { open_blank_tab, wait }
import ./helpers { day, open_page }

with test_tabs

test "days pass at the chosen speed, and not while the sky is paused" {
  tab = open_page()
  expect day(tab) == 144
  wait(2500ms)
  expect day(tab) == 146
  tab.click("8×")
  wait(2s)
  expect day(tab) == 162
  tab.click("Pause")
  wait(2s)
  expect day(tab) == 162
}

test "the sky starts paused for someone who has asked for less motion" {
  tab = open_blank_tab()
  tab.set_reduced_motion(true)
  tab.visit("/")
  expect tab.is_visible("Play")
}
