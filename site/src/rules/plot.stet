// A chart of the recorded angle that a relationship is judged by.
import ./bond { Bond, Reading, bears_out, turn }
import ./vector { Vector }
import ./verdict { beats_in, do_pass, doubt, gaps_in, spread }

pub const width = 340.0
pub const height = 84.0

pub data Plot {
  points: List<Vector>,
  // What the top, the middle and the bottom of the chart stand for.
  marks: List<Text>,
  summary: Text,
  is_held: Bool,
}

pub fn of(readings: [Reading], bond: Bond) -> Plot {
  // A true name is never charted as slipping, and one that's refused for slipping always is.
  claim if bears_out(readings, bond) { result.is_held }
  claim if doubt(readings, bond) is some(:slips | :they_pass) { not result.is_held }

  if bond is :rhythm(ratio) {
    return centered(beats_in(readings, ratio), "The {ratio.label()} beat")
  }

  gaps = gaps_in(readings)
  if do_pass(gaps) {
    return Plot { ..centered(gaps, "The angle between them"), is_held: false }
  }

  Plot {
    points: lay_out(gaps.map(gap => gap.floor_mod(turn)), 0, turn),
    marks: ["just behind", "opposite", "just ahead"],
    summary: "The angle between them stays within {spread(gaps)}°.",
    is_held: true,
  }
}

// The chart is one turn high, unless the angle needs more.
fn centered(angles: [Int], subject: Str) -> Plot {
  range = spread(angles)
  span = max(range, turn)
  is_held = range < turn
  Plot {
    points: lay_out(angles, (angles.min() else 0) - (span - range) / 2, span),
    marks: [if is_held { "1 turn" } else { "{in_turns(range)} turns" }, "", "0"],
    summary: if is_held {
      "{subject} stays within {range}°."
    } else {
      "{subject} slips by {in_turns(range)} turns."
    },
    is_held,
  }
}

fn lay_out(angles: [Int], bottom: Int, span: Int) -> List<Vector> {
  List.filled_by(angles.size, i => Vector {
    x: width * F64(i) / F64(max(angles.size - 1, 1)),
    y: height * (1.0 - F64(angles[i] - bottom) / F64(span)),
  })
}

fn in_turns(degrees: Int) -> Text { (F64(degrees) / F64(turn)).to_fixed(1) }

// The laps that the partner and the home moon have made.
pub fn laps(readings: [Reading]) -> (Text, Text)? {
  (first, last) = (try readings.first(), try readings.last())
  (in_turns(last.partner - first.partner), in_turns(last.home - first.home))
}

// In the form that an SVG polyline takes.
pub fn points_text(points: [Vector]) -> Text {
  points.map(point => "{point.x.round_to(1)},{point.y.round_to(1)}").join(" ")
}
