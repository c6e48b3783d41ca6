// The night sky, which wheels about the pole when the view turns.
import browser
import math { tau }
import random
import ../rules/vector { Vector }
import ./pen { Pen, outline }

// `distance` is a share of the way from the pole to the farthest corner.
data Star { distance: F64, angle: F64 }
data Layer { width: F64, opacity: F64, stars: List<Star> }

const layers: List<Layer> = [
  Layer { width: 1.0, opacity: 0.4, stars: scatter(260) },
  Layer { width: 1.5, opacity: 0.6, stars: scatter(90) },
  Layer { width: 2.1, opacity: 0.8, stars: scatter(24) },
]

fn scatter(count: u16) -> List<Star> {
  var dice = random.new(count)
  List.filled_by(count, _ => Star { distance: dice.float().sqrt(), angle: dice.float() * tau })
}

// `spin` is in radians a second. The faster it is, the longer and fainter each star's streak.
pub fn draw(pen: Pen, size: Vector, pole: Vector, rotation: F64, spin: F64) {
  reach = Vector { x: max(pole.x, size.x - pole.x), y: max(pole.y, size.y - pole.y) }.length()
  night = pen.create_radial_gradient(pole.x, pole.y, 0, pole.x, pole.y, reach)
  night.add_color_stop(0, "#131834")
  night.add_color_stop(1, "#05060e")
  pen.fill_style = night
  pen.fill_rect(0, 0, size.x, size.y)

  streak = (spin.abs() * 0.03).clamp(0.0005, 0.9)
  pen.save()
  pen.line_cap = :round
  for layer in layers {
    pen.begin_path()
    for star in layer.stars {
      (radius, angle) = (star.distance * reach, star.angle + rotation)
      start = pole + Vector.polar(radius, angle)
      pen.move_to(start.x, start.y)
      pen.arc(pole.x, pole.y, radius, angle, angle + streak)
    }

    pen.global_alpha = layer.opacity / (1.0 + 36.0 * streak)
    outline(pen, "#cfd8ff", layer.width)
  }

  pen.restore()
}
