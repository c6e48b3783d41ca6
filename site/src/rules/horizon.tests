test "the planet hangs overhead on the near side, and is never seen from the far side" {
  home = Fix { angle: each(0.0, 2.0, 900.0), radius: 3.0 }
  expect sight(home, :near, Vector {}).angle.is_near(pi / 2.0, 0.0001)
  expect not sight(home, :far, Vector {}).is_up()
}

test "a companion 60 degrees ahead is as far off as the planet, and 30 degrees up on the right" {
  ahead = sight(Fix { angle: 1.0, radius: 2.0 }, :near, Vector.polar(2.0, 1.0 + pi / 3.0))
  expect ahead.angle.is_near(pi / 6.0, 0.0001) and ahead.distance.is_near(2.0, 0.0001)
}

test "from Jig, Reel comes close on each side in turn, and never sets" {
  sky = Sky()
  sightings = List.filled_by(2000, age => sight_moon(sky, :jig, :near, :reel, age: age))
  close = sightings.filter(sighting => sighting.distance < 0.4)
  expect sightings.all(sighting => sighting.is_up())
  expect close.any(sighting => sighting.angle < 0.3) and close.any(sighting => sighting.angle > 2.8)
}
