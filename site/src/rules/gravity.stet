// Moves the moons by Newton's gravity. Time is in days, and the planet is at the origin.
//
// Each moon feels the planet and at most one heavy neighbor. With every tug included, a system as
// crowded as this one flies apart.
import math { tau }
import ./moons { Moon }
import ./vector { Vector }

// The planet's mass times the constant of gravity, which makes an orbit of radius 1 take a day.
const planet_pull = tau * tau

// Each moon is let go at the low point of an orbit of this period, `degrees` round the planet.
data Launch { days: F64, eccentricity: F64 = 0.0, degrees: F64 }

table launch(moon: Moon) -> Launch {
  :jig    => Launch { days: 0.99, degrees: 0.0 }
  :reel   => Launch { days: 1.024, degrees: 180.0 }
  :polka  => Launch { days: 1.88, eccentricity: 0.25, degrees: 120.0 }
  :bolero => Launch { days: 2.82, degrees: 0.0 }
  :galop  => Launch { days: 2.82, degrees: 97.0 }
  :conga  => Launch { days: 2.82, degrees: -77.0 }
  :hora   => Launch { days: 3.65, eccentricity: 0.02, degrees: 200.0 }
  :samba  => Launch { days: 5.17, eccentricity: 0.3, degrees: 180.0 }
  :tango  => Launch { days: 5.64, eccentricity: 0.33, degrees: 70.0 }
  :minuet => Launch { days: 6.204, eccentricity: 0.33, degrees: 324.0 }
  :waltz  => Launch { days: 7.755, eccentricity: 0.28, degrees: 270.0 }
  :pavane => Launch { days: 10.34, degrees: 0.0 }
}

// As a share of the planet's mass. The other moons are too light to pull on anything.
table mass(moon: Moon) -> F64 {
  :jig    => 0.00024
  :reel   => 0.0001
  :bolero => 0.001
  :pavane => 0.0003
  else    => 0.0
}

table heavy_neighbor(moon: Moon) -> Moon? {
  :jig                                 => :reel
  :reel                                => :jig
  :polka or :galop or :conga or :tango => :bolero
  :samba or :minuet or :waltz          => :pavane
  :bolero or :hora or :pavane          => none
}

pub data Body { position: Vector, velocity: Vector }

// One body for each moon, in the order of `Moon.all`.
pub fn launch_all() -> List<Body> {
  Moon.all.map(moon => {
    Launch { days, eccentricity, degrees } = launch(moon)
    radius = (days * days).cbrt() * (1.0 - eccentricity)
    speed = (planet_pull * (1.0 + eccentricity) / radius).sqrt()
    Body {
      position: Vector.polar(radius, degrees.to_radians()),
      velocity: Vector.polar(speed, (degrees + 90.0).to_radians()),
    }
  })
}

// This is the leapfrog method, whose errors in energy don't build up however long it runs.
pub fn step(edit bodies: [Body], days: F64) {
  coast(edit bodies, days / 2.0)
  for moon in Moon.all {
    change = acceleration(bodies, moon) * days
    bodies[Int(moon)].velocity += change
  }

  coast(edit bodies, days / 2.0)
}

fn coast(edit bodies: [Body], days: F64) {
  for edit body in bodies { body.position += body.velocity * days }
}

fn acceleration(bodies: [Body], moon: Moon) -> Vector {
  here = bodies[Int(moon)].position
  neighbor = heavy_neighbor(moon) else return pull_toward(-here)
  there = bodies[Int(neighbor)].position

  // The neighbor pulls on the planet too, and only the difference moves a moon about the planet.
  pull_toward(-here) + (pull_toward(there - here) - pull_toward(there)) * mass(neighbor)
}

// The pull of something that's as heavy as the planet, and this far away.
fn pull_toward(offset: Vector) -> Vector { offset * (planet_pull / offset.length().powi(3)) }

// Half the long axis of the orbit that the body is on.
pub fn Body.orbit_size(self) -> F64 {
  1.0 / (2.0 / @position.length() - @velocity.dot(@velocity) / planet_pull)
}

// A moon hurries near the planet and dawdles far from it. This is how many radians that has put it
// ahead of a steady pace, which astronomers call the equation of the center.
pub fn Body.head_start(self) -> F64 {
  size = @orbit_size()

  // These are the eccentricity times the cosine and the sine of the eccentric anomaly.
  e_cos = 1.0 - @position.length() / size
  e_sin = @position.dot(@velocity) / (planet_pull * size).sqrt()
  roundness = (1.0 - e_cos * e_cos - e_sin * e_sin).sqrt()
  2.0 * (e_sin / (1.0 + roundness - e_cos)).atan() + e_sin
}
