import ./ratio { Ratio }

fn readings(angles: [(Int, Int)]) -> List<Reading> {
  angles.map(((home, partner)) => Reading { home, partner })
}

test "moons that share an orbit are plotted from just ahead, at the bottom, to just behind" {
  chart = of(readings([(400, 130), (800, 620), (1200, 1110)]), :horseshoe)
  expect points_text(chart.points) == "0,63 170,42 340,21"
  expect chart.summary == "The angle between them stays within 180°."
}

test "a beat that holds is plotted in the middle, and one that slips fills the chart" {
  three_to_two = readings([(0, 0), (720, 1125), (1440, 2160)])
  held = of(three_to_two, :rhythm(Ratio(3, 2)))
  expect points_text(held.points) == "0,52.5 170,31.5 340,52.5"
  expect held.is_held and held.summary == "The 3:2 beat stays within 90°."

  slipping = of(three_to_two, :rhythm(Ratio(2, 1)))
  expect points_text(slipping.points) == "0,0 170,36.8 340,84"
  expect not slipping.is_held and slipping.summary == "The 2:1 beat slips by 2.0 turns."
}

test "moons that draw level aren't charted as held, however close they stay" {
  expect not of(readings([(-1080, -1080), (0, 0)]), :horseshoe).is_held
}

expect of([], :horseshoe).points.is_empty() and laps([]) is none
