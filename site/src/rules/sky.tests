test "the moons take the same path however the time is cut up" {
  var at_once = Sky(), in_pieces = Sky()
  at_once.run(8.0)
  for _ in 0..1024 { in_pieces.run(1.0 / 128.0) }
  expect at_once.day() == 152
  expect in_pieces == at_once
}

test "the record holds the last 144 days, with no lap lost" {
  var sky = Sky()
  sky.run(each(0.0, 0.25, 200.0))
  readings = sky.record.between(:hora, :bolero)
  expect readings.size == 577

  // Hora takes 3.65 days, and Bolero 2.82.
  expect F64(readings[576].home - readings[0].home).is_near(14_203.0, 5.0)
  expect F64(readings[576].partner - readings[0].partner).is_near(18_383.0, 5.0)
}

test "a moon glides between ticks" {
  var sky = Sky()
  for _ in 0..20 {
    before = sky.now(:hora).angle
    sky.run(0.00365)
    expect (sky.now(:hora).angle - before).to_degrees().is_near(0.36, 0.02)
  }
}
