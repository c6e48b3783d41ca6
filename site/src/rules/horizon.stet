// What's overhead for someone on a moon's equator. Each moon keeps one face to the planet, and all
// the orbits lie in one plane, so everything is seen along one arch from horizon to horizon.
import math { pi, tau }
import ./moons { Moon }
import ./orrery { Fix }
import ./sky { Sky }
import ./vector { Vector }
import ./words

// The near side faces the planet.
pub type Face = near | far

// `angle` is 0 at the horizon on the right, and pi at the one on the left.
pub data Sighting { angle: F64, distance: F64 }

pub fn Sighting.is_up(self) -> Bool { @angle <= pi }

// The direction among the stars of the horizon on the right.
pub fn heading(home: Fix, face: Face) -> F64 {
  home.angle + (if face == :near { pi / 2.0 } else { -pi / 2.0 })
}

pub fn sight(home: Fix, face: Face, target: Vector) -> Sighting {
  offset = target - home.position()
  Sighting {
    angle: (offset.angle() - heading(home, face)).floor_mod(tau),
    distance: offset.length(),
  }
}

pub fn sight_moon(sky: Sky, home: Moon, face: Face, moon: Moon, age: Int = 0) -> Sighting {
  sight(sky.seen(home, age), face, sky.seen(moon, age).position())
}

pub fn report(sky: Sky, home: Moon, face: Face, partner: Moon) -> Text {
  now = sight_moon(sky, home, face, partner)
  before = sight_moon(sky, home, face, partner, age: 2)
  trend = if now.distance < before.distance { "approaching" } else { "retreating" }
  place = if now.is_up() { "away" } else { "away, below the horizon," }
  "{partner.title} is {words.distance(now.distance)} {place} and {trend}."
}
