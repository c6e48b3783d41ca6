// The system as seen from over the planet's north pole.
import browser
import math { tau }
import ../rules/camera { Camera, Frame }
import ../rules/labels { Layout }
import ../rules/moons { Moon, planet_radius }
import ../rules/picking { Target }
import ../rules/sky { Sky, trail_ticks }
import ../rules/vector { Vector }
import ../rules/viewpoint { Viewpoint }
import ./names
import ./pen { Pen, circle, disc, glow, line, outline, shadow_strength, sun_angle }
import ./planet { Sunlight }
import ./stars

// A trail is drawn in this many pieces, each fainter than the last.
const fade_steps = 16
const shortest_stroke_pixels = 3.0
const pass_mark_pixels = 19.0

// `scale` is in pixels for each unit of length.
data Scene {
  sky: read Sky,
  camera: read Camera,
  viewpoint: Viewpoint,
  frames: List<Frame>,
  middle: Vector,
  scale: F64,
}

pub fn draw(
  pen: Pen,
  size: Vector,
  sky: Sky,
  camera: Camera,
  viewpoint: Viewpoint,
  is_at_pass: Bool,
) -> List<Target> {
  scale = 0.47 * min(size.x, size.y) / camera.reach
  scene = Scene { sky, camera, viewpoint, frames: camera.frames(sky), middle: size / 2.0, scale }
  sun = Sunlight { angle: camera.heading - sun_angle, strength: shadow_strength(camera.spin) }
  center = scene.on_screen(scene.frames[0].planet)

  stars.draw(pen, size, scene.middle, camera.heading, camera.spin)
  if viewpoint.mode == :turning and viewpoint.home is some(home) {
    draw_spoke(pen, center, scene.place(home, 0))
  }

  planet.draw_from_above(pen, center, planet_radius * camera.planet_scale() * scale, sun)
  targets = Moon.all.map(moon => Target {
    moon,
    at: scene.place(moon, 0),
    radius: min(2.0 + moon.radius * scale * 0.6, 11.0),
    trail: scene.draw_trail(pen, moon),
  })

  layout = names.lay_out(pen, size, viewpoint, targets)
  if is_at_pass and viewpoint.pair() is some((home, partner)) {
    mark_pass(pen, size, targets[Int(home)], targets[Int(partner)], layout)
  }

  for target in targets { scene.draw_moon(pen, target, layout) }
  names.draw_layout(pen, layout)
  targets
}

fn Scene.on_screen(self, point: Vector) -> Vector { @middle + point.flipped() * @scale }

fn Scene.place(self, moon: Moon, age: Int) -> Vector {
  @on_screen(@camera.place(@sky.seen(moon, age), @frames[age]))
}

// The line that a turning view holds its moon on.
fn draw_spoke(pen: Pen, center: Vector, home: Vector) {
  pen.set_line_dash([2, 6])
  line(pen, [center, center + (home - center) * 10.0], "#8b93bd70", 1.0)
  pen.set_line_dash([])
}

// A gold loop round both moons, whose outline breaks off wherever it would cross their labels.
fn mark_pass(pen: Pen, size: Vector, home: Target, partner: Target, layout: Layout) {
  side = (partner.at - home.at).angle() + tau / 4.0
  pen.begin_path()
  pen.arc(home.at.x, home.at.y, pass_mark_pixels, side, side + tau / 2.0)
  pen.arc(partner.at.x, partner.at.y, pass_mark_pixels, side - tau / 2.0, side)
  pen.close_path()
  pen.fill_style = "#f0cf8e30"
  pen.fill()

  pen.save()
  names.spare(pen, size, layout)
  outline(pen, "#f0cf8e", 1.5)
  pen.restore()
}

// Follows a moon back in time until its trail is `length` pixels long. Also returns how many
// ticks that took.
fn Scene.trace(self, moon: Moon, length: F64) -> (List<Vector>, Int) {
  var points: List<Vector> = [@place(moon, 0)], covered = 0.0
  for age in 1..trail_ticks {
    point = @place(moon, age)
    stride = (point - points[points.size - 1]).length()
    if stride < shortest_stroke_pixels { continue }
    points.push(point)
    covered += stride
    if covered >= length { return (points, age) }
  }

  (points, trail_ticks - 1)
}

// Returns the points that it drew through.
fn Scene.draw_trail(self, pen: Pen, moon: Moon) -> List<Vector> {
  riding = @camera.riding()
  lap = tau * @scale * @sky.radial_range(moon).middle()
  if moon == @viewpoint.partner {
    (points, _) = @trace(moon, lap * (0.95 + 24.0 * riding))
    stroke_fading(pen, points, moon.color, 7.0, 0.1)
    stroke_fading(pen, points, moon.color, 1.9, 1.0)
    return points
  }

  // As in a long exposure, a moon that lingers leaves a brighter line than one that rushes by.
  (points, age) = @trace(moon, lap * (0.95 + 1.6 * riding))
  laps_made = (@sky.now(moon).angle - @sky.seen(moon, age).angle) / tau
  exposure = 0.7 * (1.0 - riding) + (0.02 * laps_made * laps_made).clamp(0.16, 0.9) * riding
  stroke_fading(pen, points, moon.color, 1.3, exposure * @emphasis(moon))
  points
}

// While a pair is being watched, the other moons step back.
fn Scene.emphasis(self, moon: Moon) -> F64 {
  if @viewpoint.partner is none or @viewpoint.has_chosen(moon) { 1.0 } else { 0.4 }
}

fn stroke_fading(pen: Pen, points: [Vector], color: Str, width: F64, opacity: F64) {
  last = points.size - 1
  for piece in 0..fade_steps {
    pen.global_alpha = opacity * (1.0 - (F64(piece) / F64(fade_steps)).powi(3))
    line(pen, points[last * piece / fade_steps..=last * (piece + 1) / fade_steps], color, width)
  }

  pen.global_alpha = 1
}

// An unchosen moon's name is drawn along with it, so it's as faint, and later moons can cover it.
fn Scene.draw_moon(self, pen: Pen, target: Target, layout: Layout) {
  (moon, at, radius) = (target.moon, target.at, target.radius)
  pen.global_alpha = @emphasis(moon).sqrt()
  glow(pen, at, radius * 3.5, moon.color)
  disc(pen, at, radius, moon.color)
  if moon == @viewpoint.home {
    circle(pen, at, radius + 5.0)
    outline(pen, "#ffffff", 1.5)
  }

  if not @viewpoint.has_chosen(moon) { names.draw_unchosen(pen, target, layout) }
  pen.global_alpha = 1
}
