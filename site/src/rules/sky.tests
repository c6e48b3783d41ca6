import ./orrery { Orrery }

test "the moons take the same path however the time is cut up" {
  var at_once = Sky(), in_pieces = Sky()
  at_once.run(8.0)
  for _ in 0..1024 { in_pieces.run(1.0 / 128.0) }
  expect at_once.day() == 152
  expect in_pieces == at_once
}

test "the record holds the last 144 days, with no lap lost" {
  var sky = Sky()
  sky.run(each(0.0, 0.25, 200.0))
  readings = sky.record.between(:hora, :bolero)
  expect readings.size == 577

  // Hora takes 3.65 days, and Bolero 2.82.
  expect F64(readings[576].home - readings[0].home).is_near(14_203.0, 5.0)
  expect F64(readings[576].partner - readings[0].partner).is_near(18_383.0, 5.0)
}

test "a moon glides between ticks, either way" {
  way = each(1.0, -1.0)
  var sky = Sky()
  sky.run(1.0)
  for _ in 0..20 {
    before = sky.now(:hora).angle
    sky.run(0.00365 * way)
    expect (sky.now(:hora).angle - before).to_degrees().is_near(0.36 * way, 0.02)
  }
}

// The model is a clock that simply runs there from the launch, and notes what it passes.
fn expect_as_if_run(sky: Sky, last: Int) {
  var system = Orrery(), noted = Record(), trails = Moon.all.map(_ => List<Fix>())
  for tick in 0..=last {
    if tick % 12 == 0 { noted.add(Moon.all.map(moon => system.steady_degrees(moon))) }
    if tick > last - trail_ticks {
      for moon in Moon.all { trails[Int(moon)].push(system.fix(moon)) }
    }

    system = system.next()
  }

  expect sky.ticks == last and sky.record == noted
  for moon in Moon.all {
    trail = trails[Int(moon)].reversed()
    radii = trail.map(fix => fix.radius)
    expect sky.now(moon) == trail[0]
    expect every age in 1..trail_ticks { sky.seen(moon, age) == trail[age - 1] }
    range = sky.radial_range(moon)
    expect radii.min() == range.nearest and radii.max() == range.farthest
  }
}

type Soon = Int where 0 <= it <= 400 * ticks_per_day
type Move = go(Soon) | run(i8)

test "a moment is the same however it's reached" (moves: [Move; 5], last: Soon) {
  set_time_limit(120s)
  var sky = Sky()
  for move in moves {
    match move {
      :go(ticks) => sky.go_to(earliest_tick + ticks)
      :run(tenths) => sky.run(F64(tenths) / 10.0)
    }
  }

  sky.go_to(earliest_tick + last)
  expect_as_if_run(sky, earliest_tick + last)
}

test "a moment is the same once its chapters have been dropped and worked out again" {
  set_time_limit(120s)
  var sky = Sky()
  for tick in [2500 * 48 + 7, 150 * 48 + 11, 400 * 48 - 1, 2400 * 48] {
    sky.go_to(tick)
    expect_as_if_run(sky, tick)
  }
}

test "running backward retraces every moment, and stops at the earliest" {
  var sky = Sky()
  sky.run(10.0)
  for count in 1..=13 {
    sky.run(-0.75)
    expect_as_if_run(sky, 154 * 48 - 36 * count)
  }

  sky.run(-0.26)
  expect_as_if_run(sky, 144 * 48)
}
