// What's in sight once the visitor has picked a pair, or erased her logbook.
import test_tabs { BoundingBox, BrowserTab, css, open_blank_tab, wait }
import ./helpers {
  chosen, click_each, click_sky, color_from_middle, erase, go_to_day, log_horseshoe, log_rhythm,
  open_page, saved_entries, text_of,
}
import ./rules/sky { Sky }
import ./rules/survey

with test_tabs

fn open_at(width: Int, height: Int) -> BrowserTab {
  tab = open_page()
  tab.resize(width, height)
  tab.click("Pause")
  tab
}

fn is_within(tab: BrowserTab, target: Str, frame: Str) -> Bool {
  (inner, outer) = (tab.bounding_box(target), tab.bounding_box(css(frame)))
  max(outer.y, 0.0) <= inner.y and inner.y + inner.height <= outer.y + outer.height
}

// `last` is the three kinds, or the logged name.
fn can_name(tab: BrowserTab, last: Str = ".naming .segmented") -> Bool {
  in_panel = ["Give me a lead", css("h2", text: "Name what you see"), css(last)]
  [css("#sky"), css(".leaf")].all(target => is_within(tab, target, "main"))
    and in_panel.all(target => is_within(tab, target, ".leaf"))
}

// This changes whenever the panel scrolls.
fn place(tab: BrowserTab) -> F64 { tab.bounding_box(css("h2", text: "Stand on a moon")).y }

fn scroll_panel(tab: BrowserTab, pixels: F64) {
  tab.scroll_by(css(".leaf"), 0.0, pixels)
  wait(500ms)
}

test "on a phone, the field guide and each lead bring the form into sight" {
  set_time_limit(120s)
  (width, height) = each((390, 844), (320, 568), (780, 360))
  tab = open_at(width, height)
  tab.click(css(".guide button", showing: "Horseshoe"))
  expect can_name(tab)
  for _ in 0..3 {
    tab.click("Give me a lead")
    expect can_name(tab)
  }

  // This puts the button at the screen's lower edge.
  scroll_panel(tab, tab.bounding_box("Give me a lead").y + 30.0 - F64(height))
  expect is_within(tab, "Give me a lead", ".leaf") and not can_name(tab)
  tab.click("Give me a lead")
  expect can_name(tab)
}

test "on a wide screen, the same presses leave the panel at its top" {
  tab = open_at(1440, 900)
  top = place(tab)
  for button in [
    css(".guide button", showing: "Horseshoe"),
    "Give me a lead",
    "Give me a lead",
    "Give me a lead",
  ] {
    tab.click(button)
    expect can_name(tab) and place(tab) == top
  }
}

test "the panel stays put for the grids of moons, and for a lead whose form already shows" {
  tab = open_at(390, 844)
  top = place(tab)
  click_each(tab, ["Stand on Bolero", "Watch Polka", "Stand on Galop"])
  expect not can_name(tab) and place(tab) == top
  scroll_panel(tab, 200.0)
  tab.click("Give me a lead")
  expect can_name(tab) and place(tab) == top - 200.0
}

test "an entry in the logbook brings its name into sight" {
  set_time_limit(120s)
  tab = open_at(390, 844)
  log_horseshoe(tab, "Reel", "Jig")
  tab.click(css(".tally"))
  tab.click(css(each(".entries .plate", ".entries [form]")))
  expect can_name(tab, last: ".credit h3")
}

test "a tap on the sky brings the form into sight, from above it, below it or the logbook" {
  set_time_limit(120s)
  tab = open_at(390, 844)
  click_each(tab, ["Stand on Pavane", "Watch Samba"])
  match each(0, 1, 2) {
    0 => scroll_panel(tab, -1000.0)
    1 => scroll_panel(tab, 1000.0)
    else => tab.click(css(".tally"))
  }

  wait(3s)
  click_sky(tab, 0.0, -150.0)
  expect chosen(tab) == "Pavane|Minuet" and can_name(tab)
}

test "a tap that picks no pair leaves the logbook open" {
  tab = open_at(390, 844)
  click_each(tab, ["Stand on Pavane", "Watch Minuet", css(".tally")])
  wait(3s)

  // The first is on her own moon, and the second stops watching Minuet.
  for down in [161.0, -150.0] {
    click_sky(tab, 0.0, down)
    expect not tab.is_visible("Stand on Jig")
  }

  tab.click("Observe")
  expect chosen(tab) == "Pavane"
}

fn log_everything(tab: BrowserTab) {
  for found in survey.relationships_in(Sky().record) {
    (home, partner) = (found.home.title, found.partner.title)

    // Pressing the partner that she's still watching would stop watching it.
    if chosen(tab).ends_with("|{partner}") { tab.click("Watch {partner}") }
    match found.bond {
      :rhythm(ratio) => log_rhythm(tab, partner, ratio.partner, home, ratio.home)
      :horseshoe => log_horseshoe(tab, partner, home)
      :tadpole(side) => {
        click_each(tab, ["Stand on {home}", "Watch {partner}", "Tadpole"])
        tab.type("Side", side.name)
        tab.click("Log it")
      }
    }
  }
}

test "on a phone, the offer to undo is in sight after a full logbook is erased, and takes a key" {
  set_time_limit(240s)
  tab = open_at(390, 844)
  log_everything(tab)
  saved = tab.stored(:local, "logbook")
  erase(tab)
  expect text_of(tab, ".tally") == "0 of 17" and not tab.is_visible("The dance card is full")
  expect is_within(tab, "Undo erase", ".leaf") and is_within(tab, "Undo erase", "main")
  tab.press("tab")
  expect tab.is_focused("Undo erase")
  tab.press("enter")
  expect text_of(tab, ".tally") == "17 of 17" and is_within(tab, css(".credit h3"), ".leaf")
  expect tab.is_visible("The dance card is full") and tab.is_focused(css(".leaf"))
  expect saved_entries(tab) == saved
}

// The box round "behind" and "ahead", which flank Bolero, with 12 pixels to spare.
fn room_for_labels(tab: BrowserTab) -> BoundingBox {
  sky = tab.bounding_box(css("#sky"))
  down = 0.47 * min(sky.width, sky.height) / 1.22
  expect color_from_middle(tab, 0, down.to_int_clamped()) == "#ff9f5a"
  (x, y) = (sky.x + sky.width / 2.0, sky.y + sky.height / 2.0 + down)
  BoundingBox { x: x - 82.0, y: y - 10.0, width: 174.0, height: 40.0 }
}

test "a phone has room for the clock, the form and the labels, even on day 2,000" {
  set_time_limit(120s)
  tab = open_blank_tab()
  if each(false, true) { tab.add_touch_screen() }
  tab.set_frame_rate(4)
  tab.resize(390, 844)
  tab.visit("/")
  click_each(tab, ["Pause", "Stand on Bolero", "Give me a lead"])
  wait(2s)
  for wanted in [144, 2000, 2001] {
    go_to_day(tab, wanted)
    expect chosen(tab) == "Bolero|Polka" and can_name(tab) and is_within(tab, css(".day"), "main")
    expect not tab.overflows_horizontally(css("html, .leaf, .passes button, .stage > footer"))
    labels = room_for_labels(tab)
    for control in tab.bounding_boxes(css(".stage :is(button, input, label, .day)")) {
      expect not control.overlaps(labels) and 0.0 <= control.x <= 390.0 - control.width
    }
  }

  tab.click("Next close pass")
  notice = tab.bounding_box(css(".at-pass span"))
  expect is_within(tab, css(".at-pass span"), "main") and is_within(tab, css("#sky"), "main")
  expect not tab.bounding_boxes(css(".window :is(button, label)")).any(box => box.overlaps(notice))
}
