// Saved text for tests, which is written out here so that it doesn't depend on the page's encoder.
// An entry's arguments are in the order of its sentence, as in "Polka makes 3 laps to Bolero's 2."
import json

pub fn saved_logbook(entries: [Text]) -> Text { `{"entries":[` + entries.join(",") + "]}" }

pub fn saved_horseshoe(partner: Str, home: Str, day: Int = 150) -> Text {
  saved_entry(partner, home, json.encode_raw("horseshoe"), day)
}

pub fn saved_tadpole(partner: Str, side: Str, home: Str, day: Int = 150) -> Text {
  saved_entry(partner, home, json.fill_raw(`{"tadpole":?}`, side), day)
}

pub fn saved_rhythm(
  partner: Str,
  partner_laps: Int,
  home: Str,
  home_laps: Int,
  day: Int = 150,
) -> Text {
  bond = json.fill_raw(`{"rhythm":{"partner":?,"home":?}}`, partner_laps, home_laps)
  saved_entry(partner, home, bond, day)
}

fn saved_entry(partner: Str, home: Str, bond: json.RawJson, day: Int) -> Text {
  json.fill(`{"relationship":{"home":?,"partner":?,"bond":?},"day":?}`, home, partner, bond, day)
}

// Three entries that the record bears out.
pub const saved_polka = saved_rhythm("polka", 3, "bolero", 2, day: 170)
pub const saved_minuet = saved_rhythm("minuet", 5, "waltz", 4, day: 150)
pub const saved_samba = saved_rhythm("samba", 2, "pavane", 1, day: 160)
