// The system as seen from over the planet's north pole.
import browser
import math { tau }
import ../rules/moons { Moon, planet_radius }
import ../rules/sky { Fix, Sky, trail_ticks }
import ../rules/vector { Vector }
import ./pen { Pen, Sunlight, disc, glow, label, line }
import ./planet
import ./stars

// A trail is drawn in this many pieces, each fainter than the last.
const fade_steps = 16

pub fn draw(pen: Pen, size: Vector, sky: Sky) {
  stars.draw(pen, size, size / 2.0, 0.0, 0.0)
  planet.draw_from_above(pen, size / 2.0, planet_radius * scale(size), Sunlight {
    angle: -2.4,
    strength: 1.0,
  })

  for moon in Moon.all {
    draw_trail(pen, last_lap(size, sky, moon), moon.color, 1.2, 0.7)
  }

  for moon in Moon.all {
    draw_moon(pen, moon, place(size, sky.now(moon)), scale(size))
  }
}

fn scale(size: Vector) -> F64 { min(size.x, size.y) / 11.0 }

fn place(size: Vector, fix: Fix) -> Vector {
  size / 2.0 + Vector.polar(fix.radius * scale(size), -fix.angle)
}

fn last_lap(size: Vector, sky: Sky, moon: Moon) -> List<Vector> {
  var points: List<Vector> = [place(size, sky.now(moon))]
  for ticks_ago in 1..trail_ticks {
    fix = sky.seen(moon, ticks_ago)
    if sky.now(moon).angle - fix.angle > tau { break }
    points.push(place(size, fix))
  }

  points
}

fn draw_trail(pen: Pen, points: [Vector], color: Str, width: F64, opacity: F64) {
  last = points.size - 1
  for piece in 0..fade_steps {
    pen.global_alpha = opacity * (1.0 - (F64(piece) / F64(fade_steps)).powi(2))
    line(pen, points[last * piece / fade_steps..=last * (piece + 1) / fade_steps], color, width)
  }

  pen.global_alpha = 1
}

fn draw_moon(pen: Pen, moon: Moon, at: Vector, scale: F64) {
  radius = min(2.0 + moon.radius * scale * 0.6, 12.0)
  glow(pen, at, radius * 3.5, moon.color)
  disc(pen, at, radius, moon.color)
  label(pen, moon.title, at - Vector { y: radius + 9.0 }, moon.color)
}
