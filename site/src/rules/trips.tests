test "a day in range lands at 00:00, with or without its comma" {
  var sky = Sky()
  for day in 144..=2000 {
    for text in ["{day}", " {day} ", day.with_commas()] {
      expect plan(edit sky, :typed(text)) == :go(day * 48)
    }
  }
}

test "anything else is refused" {
  var sky = Sky()
  for text in [
    "143", "2001", "200.5", "soon", "", " ", "-200", "2e2", "20,0", "200,", "2 00", "0x100",
    "9223372036854775807", "99999999999999999999",
  ] {
    expect plan(edit sky, :typed(text)) == :refuse(:out_of_range)
  }
}

test "the range grows to the latest day reached, and not to one that was only prepared for" {
  var sky = Sky()
  while not sky.prepare(2100 * 48) {}
  expect plan(edit sky, :day(2001)) == :refuse(:out_of_range)
  sky.go_to(2000 * 48)
  sky.run(20.5)
  sky.go_to(150 * 48)
  expect plan(edit sky, :day(2020)) == :go(2020 * 48)
  expect plan(edit sky, :day(2021)) == :refuse(:out_of_range)
}
