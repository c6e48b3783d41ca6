// The ringed planet.
import browser
import math { pi }
import ../rules/vector { Vector }
import ./pen { Pen, circle, darken_edge, glow, outline }

// A ring's edges are measured in radii of the planet.
data Ring { inner: F64, outer: F64, color: Literal }

const rings: List<Ring> = [
  Ring { inner: 1.2, outer: 1.38, color: "#a8957a38" },
  Ring { inner: 1.39, outer: 1.5, color: "#d3bc9480" },
  Ring { inner: 1.5, outer: 1.62, color: "#ecd9b2b0" },
  Ring { inner: 1.63, outer: 1.72, color: "#d9c39b98" },
  Ring { inner: 1.78, outer: 1.9, color: "#c2b39a78" },
  Ring { inner: 1.92, outer: 1.96, color: "#b5aa9858" },
]

// The clouds' colors, from the equator to the pole.
const bands: List<Text> = [
  "#f4e0b2", "#e9cd98", "#d6ab74", "#ecd3a2", "#dfbb85", "#cda06c", "#e4c895", "#d3b382", "#dcc69a",
  "#b9a988", "#9ba396", "#7f9195",
]

// Where the sun is, as an angle on the screen, and how dark its shadows are, from 0 to 1.
pub data Sunlight { angle: F64, strength: F64 }

pub fn draw_from_above(pen: Pen, center: Vector, radius: F64, sun: Sunlight) {
  glow(pen, center, radius * 2.4, "#e8c890")
  for ring in rings {
    circle(pen, center, radius * (ring.inner + ring.outer) / 2.0)
    outline(pen, ring.color, radius * (ring.outer - ring.inner))
  }

  cast_shadow(pen, center, radius, sun)
  clouds = pen.create_radial_gradient(center.x, center.y, 0, center.x, center.y, radius)
  for i, color in bands { clouds.add_color_stop(latitude(i).cos().abs(), color) }

  circle(pen, center, radius)
  pen.fill_style = clouds
  pen.fill()
  darken_edge(pen, center, radius)
  darken_night(pen, center, radius, sun)
}

fn latitude(band: Int) -> F64 { (90.0 * F64(band) / F64(bands.size - 1)).to_radians() }

fn cast_shadow(pen: Pen, center: Vector, radius: F64, sun: Sunlight) {
  pen.save()
  circle(pen, center, radius * 1.98)
  pen.clip()
  pen.translate(center.x, center.y)
  pen.rotate(sun.angle)
  pen.global_alpha = 0.8 * sun.strength
  pen.fill_style = "#11152e"
  pen.fill_rect(-2.0 * radius, -radius, 2.0 * radius, 2.0 * radius)
  pen.restore()
}

fn darken_night(pen: Pen, center: Vector, radius: F64, sun: Sunlight) {
  (noon, midnight) =
    (center + Vector.polar(radius, sun.angle), center - Vector.polar(radius, sun.angle))
  dusk = pen.create_linear_gradient(noon.x, noon.y, midnight.x, midnight.y)
  dusk.add_color_stop(0.3, "rgb(8 10 24 / 0)")
  dusk.add_color_stop(0.7, "rgb(8 10 24 / {(0.8 * sun.strength).to_fixed(3)})")
  circle(pen, center, radius)
  pen.fill_style = dusk
  pen.fill()
}

// From a moon the rings would be edge on, and too thin to see, so they're tipped a little.
// `shade` paints the globe's night, which has to go under the near half of the rings.
pub fn draw_from_the_side(pen: Pen, center: Vector, radius: F64, shade: fn()) {
  glow(pen, center, radius * 2.2, "#e8c890")
  draw_half_rings(pen, center, radius, pi)
  clouds = pen.create_linear_gradient(0, center.y - radius, 0, center.y + radius)
  for i, color in bands {
    clouds.add_color_stop(0.5 - latitude(i).sin() / 2.0, color)
    clouds.add_color_stop(0.5 + latitude(i).sin() / 2.0, color)
  }

  circle(pen, center, radius)
  pen.fill_style = clouds
  pen.fill()
  darken_edge(pen, center, radius)
  shade()
  draw_half_rings(pen, center, radius, 0.0)
}

fn draw_half_rings(pen: Pen, center: Vector, radius: F64, from_angle: F64) {
  pen.save()
  pen.translate(center.x, center.y)
  pen.scale(1, 0.11)
  for ring in rings {
    pen.begin_path()
    pen.arc(0, 0, radius * (ring.inner + ring.outer) / 2.0, from_angle, from_angle + pi)
    outline(pen, ring.color, radius * (ring.outer - ring.inner))
  }

  pen.restore()
}
