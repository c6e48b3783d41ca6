import ./sky { Sky }

fn describe(found: Relationship) -> Text {
  name = match found.bond {
    :horseshoe => "horseshoe"
    :tadpole(side) => "{side.name} of"
    :rhythm(ratio) => ratio.label()
  }

  "{found.partner.title} {name} {found.home.title}"
}

// These were worked out from the periods in gravity.stet.
const expected: List<Text> = [
  "Jig horseshoe Reel", "Polka 3:2 Bolero", "Polka 3:2 Galop", "Bolero behind of Galop",
  "Polka 3:2 Conga", "Bolero ahead of Conga", "Galop ahead of Conga", "Polka 3:1 Tango",
  "Bolero 2:1 Tango", "Galop 2:1 Tango", "Conga 2:1 Tango", "Samba 6:5 Minuet", "Samba 3:2 Waltz",
  "Minuet 5:4 Waltz", "Samba 2:1 Pavane", "Minuet 5:3 Pavane", "Waltz 4:3 Pavane",
]

expect relationships_in(Record()).is_empty()

test "the same seventeen relationships hold for 20,000 days, and no others appear" {
  set_time_limit(120s)
  var sky = Sky()
  while sky.day() < 20_500 {
    expect relationships_in(sky.record).map(describe) == expected
    sky.run(137.0)
  }
}

test "the record is long enough to settle every name for every pair" {
  record = Sky().record
  for home in Moon.all {
    for partner in Moon.all {
      readings = record.between(home, partner)
      expect every_bond().all(name => verdict.doubt(readings, name) != :too_short)
    }
  }
}
