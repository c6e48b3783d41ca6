// The sky from a moon's surface, as a fisheye lens would show it.
import browser
import math { pi, tau }
import ../rules/horizon { Face, Sighting }
import ../rules/moons { Moon, planet_radius }
import ../rules/picking { Target }
import ../rules/sky { Sky, trail_ticks }
import ../rules/vector { Vector }
import ../rules/viewpoint { Viewpoint }
import ./ground
import ./pen { Pen, circle, darken_edge, disc, glow, label, outline, shadow_strength, sun_angle }
import ./planet
import ./stars

// The partner leaves an outline each time that it crosses this many radians of sky.
const ghost_spacing = 0.1
const ghost_count = 26

// `pole` is the point of the horizon that the sky wheels about, and `arch` is how many pixels the
// moons' path is from it.
data Scene { sky: read Sky, home: Moon, face: Face, pole: Vector, arch: F64, sun: F64, shadow: F64 }

pub fn draw(pen: Pen, size: Vector, sky: Sky, viewpoint: Viewpoint, spin: F64) -> List<Target> {
  home = viewpoint.home else return []
  face = viewpoint.face
  heading = horizon.heading(sky.now(home), face)
  pole = Vector { x: size.x / 2.0, y: max(size.y * 0.5, min(size.y * 0.8, size.y - 105.0)) }
  arch = min(size.x * 0.38, pole.y * 0.7)
  scene = Scene {
    sky,
    home,
    face,
    pole,
    arch,
    sun: sun_angle - heading,
    shadow: shadow_strength(spin / 2.0),
  }

  stars.draw(pen, size, pole, heading, spin)
  scene.draw_sun(pen)
  if viewpoint.partner is some(partner) { scene.draw_ghosts(pen, partner) }
  scene.draw_bodies(pen, viewpoint.partner)
  ground.draw(pen, size, pole.y, home, u8(2 * Int(home) + Int(face)))

  ahead = Vector { x: if face == :near { arch } else { -arch } }
  label(pen, "ahead", pole + ahead + Vector { y: 24.0 }, "#c4c9da")
  label(pen, "behind", pole - ahead + Vector { y: 24.0 }, "#c4c9da")
  scene.targets()
}

fn Scene.targets(self) -> List<Target> {
  Moon.all.filter(moon => @is_in_sight(moon)).map(moon => {
    Sighting { angle, distance } = @sight(moon)
    Target { moon, at: @place(angle), radius: @pixels(moon.radius, distance) }
  })
}

fn Scene.is_in_sight(self, moon: Moon) -> Bool {
  (seen, globe) = (@sight(moon), @sight_planet())
  apart = (@place(seen.angle) - @place(globe.angle)).length()
  is_covered = seen.distance > globe.distance
    and apart + @pixels(moon.radius, seen.distance) < @pixels(planet_radius, globe.distance)
  moon != @home and seen.is_up() and not is_covered
}

fn Scene.sight_planet(self) -> Sighting { horizon.sight(@sky.now(@home), @face, Vector {}) }

fn Scene.sight(self, moon: Moon, age: Int = 0) -> Sighting {
  horizon.sight_moon(@sky, @home, @face, moon, age: age)
}

fn Scene.place(self, angle: F64, inset: F64 = 0.0) -> Vector {
  @pole + Vector.polar(@arch - inset, angle).flipped()
}

// Moons are drawn so much larger than life that a close one would otherwise fill the sky.
fn Scene.pixels(self, radius: F64, distance: F64) -> F64 {
  max(2.0, @arch * min(radius / distance, 0.4).asin())
}

fn Scene.draw_sun(self, pen: Pen) {
  circle(pen, @pole, @arch)
  outline(pen, "#8b93bd28", 1.0)
  pen.global_alpha = @shadow * @shadow
  glow(pen, @place(@sun), 44.0, "#fff3d0")
  disc(pen, @place(@sun), 3.0, "#ffffff")
  label(pen, "Sun", @place(@sun, inset: -22.0), "#fff3d0")
  pen.global_alpha = 1
}

// Outlines show where the partner has lately been, and how large it looked there.
fn Scene.draw_ghosts(self, pen: Pen, partner: Moon) {
  var drawn = 0, last_mark = (@sight(partner).angle / ghost_spacing).floor()
  for age in 1..trail_ticks {
    then = @sight(partner, age: age)
    mark = (then.angle / ghost_spacing).floor()
    if mark == last_mark { continue }
    last_mark = mark
    pen.global_alpha = 0.6 * (1.0 - F64(drawn) / F64(ghost_count))
    circle(pen, @place(then.angle), @pixels(partner.radius, then.distance))
    outline(pen, partner.color, 1.0)
    drawn += 1
    if drawn == ghost_count { break }
  }

  pen.global_alpha = 1
}

// Nearer things are painted over farther ones.
fn Scene.draw_bodies(self, pen: Pen, partner: Moon?) {
  toward_planet = @sight_planet()
  var others = Moon.all.filter(moon => moon != @home)
  others.sort_with((a, b) => @sight(a).distance > @sight(b).distance)
  beyond = others.count(moon => @sight(moon).distance > toward_planet.distance)
  for moon in others[..beyond] { @draw_moon(pen, moon, partner) }

  if toward_planet.is_up() {
    (center, radius) = (@place(toward_planet.angle), @pixels(planet_radius, toward_planet.distance))
    planet.draw_from_the_side(
      pen,
      center,
      radius,
      () => @draw_phase(pen, toward_planet.angle, radius),
    )
  }

  for moon in others[beyond..] { @draw_moon(pen, moon, partner) }
}

fn Scene.draw_moon(self, pen: Pen, moon: Moon, partner: Moon?) {
  Sighting { angle, distance } = @sight(moon)
  (at, radius) = (@place(angle), @pixels(moon.radius, distance))
  is_watched = moon == partner
  if is_watched { glow(pen, at, radius * 2.0 + 16.0, moon.color) }
  disc(pen, at, radius, moon.color)
  for crater in 1..=5 {
    offset = Vector.polar(radius * 0.14 * F64(crater), F64(crater) * 2.4 + F64(Int(moon)))
    disc(pen, at + offset, radius * (0.24 - 0.03 * F64(crater)), "#140e1820")
  }

  darken_edge(pen, at, radius)
  @draw_phase(pen, angle, radius)

  // Far moons huddle together, so they go unnamed. The partner's name goes inside the arch, where
  // the others can't run into it.
  if radius < 4.5 and not is_watched { return }
  inset = if is_watched { radius + 32.0 } else { -radius - 22.0 }
  pen.global_alpha = if is_watched or partner is none { 1.0 } else { 0.5 }
  label(
    pen,
    moon.title,
    @place(angle, inset: inset) + Vector { y: 4.0 },
    moon.color,
    is_bold: is_watched,
  )
  pen.global_alpha = 1
}

// A globe is full when it's opposite the sun, and a crescent when it's near it.
fn Scene.draw_phase(self, pen: Pen, angle: F64, radius: F64) {
  at = @place(angle)
  from_sun = (@sun - angle).floor_mod(tau)

  // The dark half faces along the arch, away from the sun.
  darkward = -angle + (if from_sun < pi { pi / 2.0 } else { -pi / 2.0 })
  bulge = radius * from_sun.cos()
  pen.begin_path()
  pen.ellipse(at.x, at.y, radius, radius, darkward, -pi / 2.0, pi / 2.0)
  pen.ellipse(
    at.x,
    at.y,
    bulge.abs(),
    radius,
    darkward,
    pi / 2.0,
    -pi / 2.0,
    counterclockwise: bulge < 0.0,
  )
  pen.fill_style = "rgb(8 10 24 / {(0.78 * @shadow).to_fixed(3)})"
  pen.fill()
}
