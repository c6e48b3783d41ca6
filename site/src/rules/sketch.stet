// A small drawing of the figure that a pair of moons makes.
import ./camera { Camera }
import ./moons { Moon }
import ./sky { Sky }
import ./vector { Vector }
import ./viewpoint { Viewpoint }

pub const radius = 44.0

// The planet is at the origin, and y points down.
pub data Sketch { pinned: Moon, pin: Vector, traced: Moon, trail: List<Vector> }

pub fn of(sky: Sky, a: Moon, b: Moon) -> Sketch {
  // A moon on a round orbit only draws a circle, so the one that strays more holds the pen.
  (pinned, traced) = if straying(sky, a) < straying(sky, b) { (a, b) } else { (b, a) }
  var viewpoint = Viewpoint(), camera = Camera()
  viewpoint.visit(pinned, traced)
  camera.follow(sky, viewpoint, 0.0, is_instant: true)

  frames = camera.frames(sky)
  points =
    List.filled_by(frames.size / 2, i => camera.place(sky.seen(traced, 2 * i), frames[2 * i]))
  pin = camera.place(sky.now(pinned), frames[0])
  scale = radius / max(pin.length(), points.map(point => point.length()).max() else 0.0)
  Sketch {
    pinned,
    pin: pin.flipped() * scale,
    traced,
    trail: points.map(point => point.flipped() * scale),
  }
}

pub fn is_oval(sky: Sky, moon: Moon) -> Bool { straying(sky, moon) > 1.2 }

fn straying(sky: Sky, moon: Moon) -> F64 {
  range = sky.radial_range(moon)
  range.farthest / range.nearest
}

test "Minuet's flower has five petals, whichever moon is named first" {
  (a, b) = each((Moon.pavane, Moon.minuet), (Moon.minuet, Moon.pavane))
  flower = of(Sky(), a, b)
  tips = flower.trail.filter(point => point.length() > 0.93 * radius)
  directions =
    Set.of(tips.map(tip => ((tip.angle().to_degrees() + 90.0) / 36.0).round().to_int_clamped()))
  expect flower.traced == :minuet and directions == Set.of([-2, 0, 2, 4, 6])
}
