// A label about as the pen would measure it.
fn label(text: Str, width: F64, at: Vector) -> Label {
  area = Area { left: -width / 2.0 - 3.0, top: -14.0, right: width / 2.0 + 3.0, bottom: 6.0 }
  Label { text, color: "", is_bold: false, at: Vector {}, area }.moved(at)
}

const size = Vector { x: 400.0, y: 400.0 }

fn lay_out(home: Target, partner: Target, widths: (F64, F64), is_turning: Bool) -> List<Label> {
  var layout = Layout(size, [home, partner])
  layout.add_name(label("home", widths.0, name_place(home)), home)
  layout.add_name(label("partner", widths.1, name_place(partner)), partner)
  if is_turning {
    layout.add_direction(label("behind", 41.0, direction_place(:behind, home)))
    layout.add_direction(label("ahead", 52.0, direction_place(:ahead, home)))
  }

  layout.labels
}

test "moons that are far apart have their names above them, and the directions just below hers" {
  home = Target { moon: :jig, at: Vector { x: 200.0, y: 300.0 }, radius: 9.0 }
  partner = Target { moon: :reel, at: Vector { x: 100.0, y: 100.0 }, radius: 4.0 }
  expect lay_out(home, partner, (20.0, 35.0), true).map(placed => (placed.at.x, placed.at.y))
    == [(200.0, 280.0), (100.0, 85.0), (152.0, 314.0), (254.0, 314.0)]
}

test "wherever the partner is, every label is whole and clear, and each name is beside its moon" {
  set_time_limit(120s)
  is_turning = each(true, false)
  radii = each((2.5, 2.5), (11.0, 11.0), (11.0, 5.0), (5.0, 11.0))
  widths = each((20.0, 60.0), (60.0, 20.0), (60.0, 60.0))

  // Her moon is in the middle, or as near the foot as a phone's sky has it.
  home = Target { moon: :jig, at: Vector { x: 200.0, y: each(200.0, 380.0) }, radius: radii.0 }
  for right in -120..=120 by 4 {
    for down in -60..=60 by 4 {
      at = home.at + Vector { x: F64(right), y: F64(down) }
      if at.y > 390.0 { continue }
      partner = Target { moon: :reel, at, radius: radii.1 }
      placed = lay_out(home, partner, widths, is_turning)
      expect placed.size == if is_turning { 4 } else { 2 }
      for index, one in placed {
        Area { left, top, bottom, .. } = one.area
        expect left >= 0.0 and top >= 0.0 and one.area.right <= size.x and bottom <= size.y
        for other in placed[..index] {
          expect one.area.right <= other.area.left
            or other.area.right <= left
            or bottom <= other.area.top
            or other.area.bottom <= top
        }
      }

      for (name, moon) in [(placed[0], home), (placed[1], partner)] {
        expect name.area.distance_to(moon.at) - moon.radius < 30.0
      }
    }
  }
}
