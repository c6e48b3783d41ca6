import test_tabs { BrowserTab, becomes_true, css, open_blank_tab, wait }
import ./rules/moons { Moon }

const digits = ascii_set("0123456789")

// Four frames a second keep a long wait quick. The window leaves the sky 896 pixels by 748.
pub fn open_page(browser: Str = "tab") -> BrowserTab {
  tab = open_blank_tab(browser: browser)
  tab.set_frame_rate(4)
  tab.resize(1280, 840)
  tab.visit("/")
  tab
}

// The clock is at day 144, 00:00.
pub fn open_paused(browser: Str = "tab") -> BrowserTab {
  tab = open_page(browser: browser)
  tab.click("Pause")
  tab
}

pub fn click_each(tab: BrowserTab, buttons: [Str]) {
  for button in buttons { tab.click(button) }
}

// These two take their arguments in the order of the entry's sentence.
pub fn log_horseshoe(tab: BrowserTab, partner: Str, home: Str) {
  click_each(tab, ["Stand on {home}", "Watch {partner}", "Horseshoe", "Log it"])
}

pub fn log_rhythm(tab: BrowserTab, partner: Str, partner_laps: Int, home: Str, home_laps: Int) {
  tab.click("Stand on {home}")
  tab.click("Watch {partner}")
  tab.click("Rhythm")
  tab.type("{partner}'s laps", "{partner_laps}")
  tab.type("{home}'s laps", "{home_laps}")
  tab.click("Log it")
}

pub fn text_of(tab: BrowserTab, selector: Str) -> Text { tab.texts(css(selector)).join("|") }

// Each entry's sentence and day, with the last that was logged first.
pub fn listed(tab: BrowserTab) -> Text {
  tab.click(css(".tally"))
  text_of(tab, ".entries :is(span > span, small)").replace(" · See it again", "")
}

pub const one_left_out = "1 saved entry was left out of your logbook."

pub fn tally_and_notice(tab: BrowserTab) -> (Text, Text) {
  (text_of(tab, ".tally"), text_of(tab, ".desk [role=alert]"))
}

pub fn erase(tab: BrowserTab) {
  click_each(tab, [css(".tally"), "Start a new logbook", "Erase"])
}

pub fn reload_with(tab: BrowserTab, saved: Str) {
  tab.store(:local, "logbook", saved)
  tab.reload()
}

// The saved logbook, less the numbers of its erasings, which depend on the time.
pub fn saved_entries(tab: BrowserTab) -> Text {
  var saved = tab.stored(:local, "logbook") else panic("nothing is saved")
  for field in [`,"first_erased":`, `,"last_erased":`] {
    while saved.cut_text(field) is (before, some(after)) {
      saved = "{before}{after[after.skip(0, digits)..]}"
    }
  }

  saved
}

pub fn clock(tab: BrowserTab) -> Text { text_of(tab, ".day") }

pub fn is_traveling(tab: BrowserTab) -> Bool { text_of(tab, ".traveling") != "" }

pub fn finish_trip(tab: BrowserTab) { expect becomes_true(20s, () => not is_traveling(tab)) }

pub fn ask_for_day(tab: BrowserTab, typed: Str) {
  tab.type("Go to day", typed)
  tab.click("Go")
}

pub fn go_to_day(tab: BrowserTab, wanted: Int) {
  ask_for_day(tab, "{wanted}")
  finish_trip(tab)
}

pub fn day(tab: BrowserTab) -> Int {
  clock(tab).cut_text(", ").0.replace(",", "").strip_prefix("Day ")?.to_int()
    else panic("the day isn't shown")
}

// The color, as #rrggbb, that's this many pixels right of the middle of the sky and down from it.
pub fn color_from_middle(tab: BrowserTab, right: Int, down: Int) -> Text {
  box = tab.bounding_box(css("#sky"))
  color = tab.color_at(css("#sky"), box.width / 2.0 + F64(right), box.height / 2.0 + F64(down))
  "#{color.r.hex(2)}{color.g.hex(2)}{color.b.hex(2)}"
}

pub fn click_sky(tab: BrowserTab, right: F64, down: F64) {
  box = tab.bounding_box(css("#sky"))
  tab.point_at(css("#sky"), box.width / 2.0 + right, box.height / 2.0 + down)
  tab.pointer_down()
  tab.pointer_up()
}

// One finger rests on the sky while another slides across it. Each place is in pixels from the
// sky's top left corner. `hold` is how long the fingers then stay down.
pub fn pinch(
  tab: BrowserTab,
  rest: (F64, F64),
  from: (F64, F64),
  to: (F64, F64),
  hold: Duration? = none,
) {
  tab.finger_down(css("#sky"), rest.0, rest.1)
  tab.finger_down(css("#sky"), from.0, from.1, finger: 2)
  tab.finger_move(css("#sky"), to.0, to.1, finger: 2)
  if hold is some(time) { wait(time) }
  tab.finger_up(finger: 2)
  tab.finger_up()
}

// The moon that she stands on, and then the one that she watches.
pub fn chosen_moons(tab: BrowserTab) -> List<Text> { tab.texts(css(".moons [aria-pressed=true]")) }

pub fn chosen(tab: BrowserTab) -> Text { chosen_moons(tab).join("|") }

// Where every moon is, as measured from Hora.
pub fn distances(tab: BrowserTab) -> List<Text> {
  click_each(tab, ["Stand on Hora", "Surface"])
  Moon.all.filter(moon => moon != :hora).map(moon => {
    tab.click("Watch {moon.title}")
    text_of(tab, ".day, .range, .laps")
  })
}
