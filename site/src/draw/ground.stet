// The ground underfoot, and the visitor standing on it.
import browser
import math { pi, tau }
import random
import ../rules/moons { Moon }
import ../rules/vector { Vector }
import ./pen { Pen, disc, line, outline }

const ridge_points = 120
const crater_count = 26

// Each seed gives a different landscape.
pub fn draw(pen: Pen, size: Vector, horizon: F64, moon: Moon, seed: u8) {
  pen.begin_path()
  for i in 0..=ridge_points {
    across = F64(i) / F64(ridge_points)
    pen.line_to(across * size.x, horizon - ridge_height(across, F64(seed)) * size.y)
  }

  pen.line_to(size.x, size.y)
  pen.line_to(0, size.y)
  pen.fill_style = "#0c0d18"
  pen.fill()
  dust = pen.create_linear_gradient(0, horizon - 10.0, 0, size.y)
  dust.add_color_stop(0, "{moon.color}66")
  dust.add_color_stop(0.35, "{moon.color}22")
  dust.add_color_stop(1, "{moon.color}06")
  pen.fill_style = dust
  pen.fill()

  draw_craters(pen, size, horizon, moon, seed)
  draw_visitor(pen, Vector { x: size.x / 2.0, y: horizon + 5.0 })
}

// The hills flatten toward the middle, where the visitor stands.
fn ridge_height(across: F64, seed: F64) -> F64 {
  hills = (across * 11.0 + seed).sin()
    + 0.5 * (across * 29.0 + 2.0 * seed).sin()
    + 0.2 * (across * 83.0).sin()
  0.016 * (hills + 1.0) * (across - 0.5).abs()
}

fn draw_craters(pen: Pen, size: Vector, horizon: F64, moon: Moon, seed: u8) {
  var dice = random.new(seed)
  for _ in 0..crater_count {
    nearness = dice.float().powi(2)
    (x, y) = (dice.float() * size.x, horizon + 9.0 + nearness * (size.y - horizon))
    radius = (10.0 + 55.0 * nearness) * (0.5 + dice.float())
    pen.begin_path()
    pen.ellipse(x, y, radius, radius * 0.16, 0, 0, tau)
    pen.fill_style = "#05060e40"
    pen.fill()
    pen.begin_path()
    pen.ellipse(x, y, radius, radius * 0.16, 0, 0, pi)
    outline(pen, "{moon.color}22", 1.2)
  }
}

fn draw_visitor(pen: Pen, feet: Vector) {
  pen.save()
  pen.translate(feet.x, feet.y)
  pen.line_cap = :round
  line(pen, [Vector { x: -5.0, y: -24.0 }, Vector { x: -5.0, y: -18.0 }], "#8d94ad", 8.0)
  line(pen, [Vector { x: -4.0 }, Vector { y: -16.0 }, Vector { x: 4.0 }], "#c4c9da", 4.6)
  line(pen, [Vector { y: -16.0 }, Vector { y: -23.0 }], "#dfe3ef", 10.0)
  line(pen, [Vector { x: 3.0, y: -24.0 }, Vector { x: 13.0, y: -30.0 }], "#dfe3ef", 3.6)
  disc(pen, Vector { y: -32.0 }, 5.4, "#eef1f8")
  disc(pen, Vector { x: 1.6, y: -33.0 }, 3.2, "#b9863a")
  pen.restore()
}
