// The words on the sky in the views from overhead: the moons' names, "behind" and "ahead". This
// measures and paints them, and rules/labels.stet decides where they go.
import browser
import ../rules/labels { Area, Direction, Label, Layout, direction_place, name_place }
import ../rules/picking { Target }
import ../rules/vector { Vector }
import ../rules/viewpoint { Viewpoint }
import ./pen { Pen, label, set_font }

const margin_pixels = 3.0
const direction_color = "#8b93bd"

// Places the words that always show, which are the chosen moons' names and the directions.
pub fn lay_out(pen: Pen, size: Vector, viewpoint: Viewpoint, targets: [Target]) -> Layout {
  chosen = [viewpoint.home, viewpoint.partner].filter_map(moon => some(targets[Int(try moon)]))
  var layout = Layout(size, chosen)
  for target in chosen {
    layout.add_name(measure_name(pen, target, is_bold: true), target)
  }

  if viewpoint.mode == :turning and chosen.first() is some(home) {
    for direction in Direction.all {
      at = direction_place(direction, home)
      layout.add_direction(measure(pen, direction.word, at, direction_color, is_bold: false))
    }
  }

  layout
}

pub fn draw_layout(pen: Pen, layout: Layout) {
  for placed in layout.labels { paint(pen, placed) }
}

// A moon that isn't chosen goes unnamed while its name would touch one of the layout's labels.
pub fn draw_unchosen(pen: Pen, target: Target, layout: Layout) {
  name = measure_name(pen, target, is_bold: false)
  if layout.has_room_for(name) { paint(pen, name) }
}

// Keeps the pen off the layout's labels, on a canvas of this size, until the pen is restored.
pub fn spare(pen: Pen, size: Vector, layout: Layout) {
  for placed in layout.labels {
    Area { left, top, right, bottom } = placed.area
    elsewhere = Path2D()
    elsewhere.rect(0, 0, size.x, size.y)
    elsewhere.rect(left, top, right - left, bottom - top)
    pen.clip(elsewhere, :evenodd)
  }
}

fn measure_name(pen: Pen, target: Target, is_bold: Bool) -> Label {
  measure(pen, target.moon.title, name_place(target), target.moon.color, is_bold)
}

// Draws nothing, but finds the area that a label would take.
fn measure(pen: Pen, text: Str, at: Vector, color: Str, is_bold: Bool) -> Label {
  set_font(pen, is_bold)
  ink = pen.measure_text(text)
  area = Area {
    left: at.x - ink.actual_bounding_box_left - margin_pixels,
    top: at.y - ink.actual_bounding_box_ascent - margin_pixels,
    right: at.x + ink.actual_bounding_box_right + margin_pixels,
    bottom: at.y + ink.actual_bounding_box_descent + margin_pixels,
  }

  Label { text, color, is_bold, at, area }
}

fn paint(pen: Pen, words: Label) {
  label(pen, words.text, words.at, words.color, is_bold: words.is_bold)
}
