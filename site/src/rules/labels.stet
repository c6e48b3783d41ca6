// Finds room on the sky for the chosen moons' names, "behind" and "ahead". Lengths are in pixels,
// and y points down.
import ./picking { Target }
import ./vector { Vector }

// A name keeps outside the ring round her moon, and steps farther out only if it's crowded.
const name_gaps = [5.0, 13.0, 21.0, 29.0]

// The words that flank her moon in a turning view, and how far to its right they are.
pub table Direction | word: Str | right: F64 {
  behind            | "behind"  | -48.0
  ahead             | "ahead →" | 54.0
}

// Those words are just below her moon, and step up or down to make way. A name can block three of
// these, so two names leave one even if the foot of the sky cuts off the lowest two.
const direction_drops = [14.0, 28.0, 0.0, 42.0, -14.0, -28.0, -42.0, -56.0, -70.0]

pub data Area { left: F64, top: F64, right: F64, bottom: F64 }

fn Area.touches(self, other: Area) -> Bool {
  @left < other.right and other.left < @right and @top < other.bottom and other.top < @bottom
}

fn Area.middle(self) -> Vector { Vector { x: @left + @right, y: @top + @bottom } / 2.0 }

fn Area.distance_to(self, point: Vector) -> F64 {
  (Vector { x: point.x.clamp(@left, @right), y: point.y.clamp(@top, @bottom) } - point).length()
}

// `at` is the middle of its baseline, and `area` is its ink with a margin.
pub data Label { text: Text, color: Text, is_bold: Bool, at: Vector, area: Area }

fn Label.moved(self, by: Vector) -> Label {
  Area { left, top, right, bottom } = @area
  area = Area { left: left + by.x, top: top + by.y, right: right + by.x, bottom: bottom + by.y }
  Label { ..self, at: @at + by, area }
}

// Where a moon's name goes if nothing is in its way.
pub fn name_place(moon: Target) -> Vector { moon.at - Vector { y: moon.radius + 11.0 } }

// Level with her moon, and to one side of it. The drops are measured from here.
pub fn direction_place(direction: Direction, home: Target) -> Vector {
  home.at + Vector { x: direction.right }
}

// `moons` are the chosen ones, which a label shouldn't hide.
pub type Layout { size: Vector, moons: List<Target>, pub readonly labels: List<Label> = [] }
  // No label touches another.
  // allow(slow-guard): there are at most four.
  claim every later in 0..@labels.size {
    every earlier in 0..later { not @labels[earlier].area.touches(@labels[later].area) }
  }

pub fn Layout.new(size: Vector, take moons: List<Target>) -> Layout { Layout { size, moons } }

pub fn Layout.has_room_for(self, label: Label) -> Bool {
  claim result == every placed in @labels { not placed.area.touches(label.area) }

  @labels.all(placed => not placed.area.touches(label.area))
}

// `word` starts at its `direction_place`.
pub fn Layout.add_direction(edit self, word: Label) {
  @add_best(direction_drops.map(drop => word.moved(Vector { y: drop })), none)
}

// `name` starts at its `name_place`. Failing that, it tries each side and corner of its moon.
pub fn Layout.add_name(edit self, name: Label, moon: Target) {
  Area { left, top, right, bottom } = name.area
  half = Vector { x: right - left, y: bottom - top } / 2.0
  var choices: List<Label> = [name]
  for gap in name_gaps {
    (x, y) = (half.x + moon.radius + gap, half.y + moon.radius + gap)
    for (across, down) in [
      (0.0, -y),
      (-half.x, -y),
      (half.x, -y),
      (-x, 0.0),
      (x, 0.0),
      (0.0, y),
      (-half.x, y),
      (half.x, y),
    ] {
      choices.push(name.moved(moon.at + Vector { x: across, y: down } - name.area.middle()))
    }
  }

  @add_best(choices, moon.at)
}

// Of the choices that there's room for, takes the first with the mildest flaws.
fn Layout.add_best(edit self, choices: [Label], own_moon: Vector?) {
  // The label is placed if there's room for any of its choices, and moves no other.
  claim if choices.any(choice => (old self).has_room_for(choice)) {
    any choice in choices { identical(@labels, old @labels + [choice]) }
  } else {
    identical(@labels, old @labels)
  }

  clear = choices.filter(choice => @has_room_for(choice))
  if clear.min_by(choice => @flaws(choice.area, own_moon)) is some(best) { @labels.push(best) }
}

// What's wrong with a place for a label. These are compared field by field, so each flaw is worse
// than all those below it together.
data Flaws is Ordered { is_cut_off: Bool, hides_a_chosen_moon: Bool, seems_to_name_another: Bool }

fn Layout.flaws(self, area: Area, own_moon: Vector?) -> Flaws {
  Flaws {
    is_cut_off: area.left < 0.0 or area.top < 0.0 or area.right > @size.x or area.bottom > @size.y,
    hides_a_chosen_moon: @moons.any(moon => area.distance_to(moon.at) < moon.radius),
    seems_to_name_another: own_moon is some(own)
      and @moons.any(moon => (moon.at - area.middle()).length() < (own - area.middle()).length()),
  }
}
