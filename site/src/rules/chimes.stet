// A moon rings once a lap, so a rhythm can be heard.
import math { tau }
import ./bond { turn }
import ./moons { Moon }
import ./record { days_kept }
import ./sky { Sky }

const hertz_at_one_lap_a_day = 1760.0

// The pitch is the orbit itself, speeded up, so moons in a 3:2 rhythm sound a perfect fifth.
pub fn pitch(sky: Sky, moon: Moon) -> F64 {
  readings = sky.record.between(moon, moon)
  degrees = readings[readings.size - 1].home - readings[0].home
  hertz_at_one_lap_a_day * F64(degrees) / F64(turn * days_kept)
}

pub fn laps_made(sky: Sky, moon: Moon) -> Int { (sky.now(moon).angle / tau).to_int_clamped() }

test "Polka sounds a fifth above Bolero, and rings three times to its two" {
  var sky = Sky()
  expect (pitch(sky, :polka) / pitch(sky, :bolero)).is_near(1.5, 0.005)
  (polka, bolero) = (laps_made(sky, :polka), laps_made(sky, :bolero))
  sky.run(2.0 * 2.82)
  expect (laps_made(sky, :polka) - polka, laps_made(sky, :bolero) - bolero) == (3, 2)
}
