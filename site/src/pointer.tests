// Picking a moon on the sky, by a click or a touch.
import test_tabs { css, wait }
import ./helpers { chosen, click_each, click_sky, open_page, open_paused }
import ./rules/sky { Sky }

with test_tabs

test "a click on an orbit stands on its moon, and a click on a figure watches its moon" {
  tab = open_paused()
  wait(1s)
  click_sky(tab, 420.0, -300.0)
  expect chosen(tab) == ""
  click_sky(tab, 0.0, 327.0)
  expect chosen(tab) == "Pavane"

  // The petal that points straight away from Pavane is Minuet's.
  wait(3s)
  click_sky(tab, 0.0, -305.0)
  expect chosen(tab) == "Pavane|Minuet"
}

test "a click on a fast moon's trail picks it, even halfway between two of its fixes" {
  tab = open_page()
  click_each(tab, ["Pause", "Zoom in", "Zoom in"])
  wait(3s)

  // Polka was last at its fastest 70 ticks ago. A unit is now 276 pixels.
  opening = Sky()
  halfway = (opening.seen(:polka, 70).position() + opening.seen(:polka, 71).position()) / 2.0
  click_sky(tab, 276.0 * halfway.x, -276.0 * halfway.y)
  expect chosen(tab) == "Polka"
}

test "from the surface, a click picks a moon that's in sight, and not one behind the planet" {
  tab = open_page()
  click_each(tab, ["Pause", "Stand on Jig", "Watch Hora", "Surface"])
  wait(1s)
  click_sky(tab, 0.0, -117.0)
  expect chosen(tab) == "Jig|Hora"
  click_sky(tab, 303.0, 70.0)
  expect chosen(tab) == "Jig|Bolero"
}

test "a touch that's interrupted picks nothing, and the next one works" {
  tab = open_paused()
  wait(1s)
  tab.finger_down(css("#sky"), 448.0, 701.0)
  tab.cancel_touch()
  expect chosen(tab) == ""
  tab.finger_down(css("#sky"), 448.0, 701.0)
  tab.finger_up()
  expect chosen(tab) == "Pavane"
}
