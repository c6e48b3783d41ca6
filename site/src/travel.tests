// The clock, and the controls that move it.
import test_tabs { BrowserTab, wait }
import ./helpers { click_each, clock, day, open_paused, text_of }
import ./rules/horizon
import ./rules/sky { Sky }

with test_tabs

test "the clock shows the half hour, and a paused sky is that of the time shown" {
  tab = open_paused()
  expect clock(tab) == "Day 144, 00:00"
  click_each(tab, ["Stand on Jig", "Watch Polka", "Surface", "¼×"])

  // Twelve half hours pass in a second, so the pause comes between the 17th and the 18th.
  tab.set_frame_rate(10)
  wait(1s)
  tab.click("Play")
  wait(1450ms)
  tab.click("Pause")
  expect clock(tab) == "Day 144, 08:30"
  var then = Sky()
  then.go_to(144 * 48 + 17)
  expect text_of(tab, ".range") == horizon.report(then, :jig, :near, :polka)
}

fn faces_backward(tab: BrowserTab) -> Bool {
  tab.attribute("Run backward", "aria-pressed") == "true"
}

test "the clock runs backward at each speed, and forward again" {
  set_time_limit(120s)
  tab = open_paused()
  click_each(tab, ["8×", "Play"])
  wait(2s)
  expect clock(tab) == "Day 160, 00:00"
  tab.click("Run backward")
  for (speed, time) in [
    ("8×", "Day 152, 00:00"),
    ("3×", "Day 149, 00:00"),
    ("1×", "Day 148, 00:00"),
    ("¼×", "Day 147, 18:00"),
  ] {
    tab.click(speed)
    wait(1s)
    expect clock(tab) == time and faces_backward(tab)
  }

  tab.click("Run backward")
  wait(1s)
  expect clock(tab) == "Day 148, 00:00" and not faces_backward(tab)
}

test "a clock that's sent backward from the earliest moment pauses, and faces forward" {
  tab = open_paused()
  click_each(tab, ["Run backward", "Play"])
  wait(1s)
  expect clock(tab) == "Day 144, 00:00" and not faces_backward(tab)
  tab.click("Play")
  wait(1500ms)
  expect day(tab) == 145
}
