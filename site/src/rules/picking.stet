// Finds the moon that a tap was meant for.
import ./moons { Moon }
import ./vector { Vector }

const moon_slack_pixels = 18.0
const trail_slack_pixels = 12.0

// Where a moon and its trail were drawn.
pub data Target { moon: Moon, at: Vector, radius: F64, trail: List<Vector> = [] }

// A moving moon is hard to hit, so its trail counts too, unless the tap is on another moon.
pub fn moon_at(targets: [Target], tap: Vector) -> Moon? {
  nearest(targets, moon_slack_pixels, target => (target.at - tap).length() - target.radius)
    else nearest(targets, trail_slack_pixels, target => distance_to(target.trail, tap))
}

fn distance_to(trail: [Vector], tap: Vector) -> F64 {
  var least = F64.infinity()
  for at in 1..trail.size {
    least = min(least, (nearest_between(trail[at - 1], trail[at], tap) - tap).length())
  }

  least
}

// The point of a straight stroke that's nearest to the tap.
fn nearest_between(start: Vector, end: Vector, tap: Vector) -> Vector {
  stroke = end - start
  along = (tap - start).dot(stroke)
  if along <= 0.0 { return start }
  start + stroke * min(along / stroke.dot(stroke), 1.0)
}

fn nearest(targets: [Target], limit: F64, distance: fn(Target) -> F64) -> Moon? {
  var found: Moon? = none, least = limit
  for target in targets {
    pixels = distance(target)
    if pixels < least { (found, least) = (target.moon, pixels) }
  }

  found
}

test "a moon comes before a trail, and empty sky picks nothing" {
  targets = [
    Target {
      moon: :jig,
      at: Vector {},
      radius: 5.0,
      trail: [Vector { x: 100.0 }, Vector { x: 200.0 }],
    },
    Target { moon: :reel, at: Vector { x: 215.0 }, radius: 5.0 },
  ]
  expect moon_at(targets, Vector { x: 105.0 }) == :jig
  expect moon_at(targets, Vector { x: 200.0 }) == :reel
  expect moon_at(targets, Vector { x: 50.0 }) is none
}

test "a trail can be hit from within 12 pixels of any part of it, and no farther" (
  length: u8,
  degrees: u16,
  along: u8,
) {
  forward = Vector.polar(1.0, F64(degrees).to_radians())
  sideways = Vector { x: -forward.y, y: forward.x }
  start = Vector { x: 900.0, y: 700.0 }
  end = start + forward * F64(length)
  targets = [Target { moon: :jig, at: Vector {}, radius: 5.0, trail: [start, end] }]
  between = start + (end - start) * (F64(along) / 255.0)
  for (point, away) in [
    (between, sideways),
    (between, -sideways),
    (start, -forward),
    (end, forward),
  ] {
    expect moon_at(targets, point + away * 11.9) == :jig
    expect moon_at(targets, point + away * 12.1) is none
  }
}
