const step_days = 0.01

test "a moon that nothing disturbs is back where it began after one period" {
  var bodies = launch_all()
  start = copy bodies[Int(Moon.hora)].position
  for _ in 0..365 { step(edit bodies, step_days) }
  expect (bodies[Int(Moon.hora)].position - start).length() < 0.002
}

test "without its head start, a moon on an oval orbit keeps a steady pace" {
  var bodies = launch_all()
  for count in 1..=200 {
    step(edit bodies, step_days)
    samba = bodies[Int(Moon.samba)]
    steady = (samba.position.angle() - samba.head_start()).to_degrees()
    expect steady.is_near(-180.0 + 360.0 * F64(count) * step_days / 5.17, 0.1)
  }
}

test "Jig and Reel trade lanes each time that they meet" {
  var bodies = launch_all()
  for meeting in 0..4 {
    is_jig_inside = bodies[Int(Moon.jig)].orbit_size() < bodies[Int(Moon.reel)].orbit_size()
    expect is_jig_inside == (meeting % 2 == 0)
    for _ in 0..2100 { step(edit bodies, step_days) }
  }
}
