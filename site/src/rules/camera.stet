// Turns the sky's memory into what's seen from a viewpoint. It only ever reads the sky.
import math { pi, tau }
import ./moons { Moon }
import ./orrery { Fix }
import ./sky { Sky, trail_ticks }
import ./vector { Vector }
import ./viewpoint { Viewpoint }

const whole_system = 5.1

// A turning view holds its moon straight below the planet.
const pin_angle = -pi / 2.0

// A fitted turning view reaches this many times as far out as the chosen moons go.
const turning_margin = 1.22

// How fast the camera closes on a new viewpoint, per second.
const easing_rate = 6.0

// A lane is an orbit that moons share. They're never more than this share of its radius from it.
// Widening it pushes its edges out by `lane_push` of that radius, to about four times as wide.
const lane_width = 0.06
const lane_push = 0.19

pub type Camera {
  // For each moon, how much the view turns with it, and how much it's centered on it, from 0 to 1.
  // These ease toward their goals, which is what makes the trails unwind into their new shapes.
  turning: List<F64> = List.filled(Moon.all.size, 0.0),
  centering: List<F64> = List.filled(Moon.all.size, 0.0),

  // For each moon, how far zooming in has slid the view from the planet toward it, from 0 to 1.
  // Unlike centering, this moves the whole picture, so the trails keep their shapes.
  closing: List<F64> = List.filled(Moon.all.size, 0.0),
  widening: F64 = 0.0,
  lane_radius: F64 = 1.0,

  // The moon that the view last turned with, and its angle then.
  held: (Moon, F64)? = none,
  pub readonly heading: F64 = 0.0,

  // How fast the heading is changing, in radians a second.
  pub readonly spin: F64 = 0.0,

  // How far there is to see from the middle of the view.
  pub readonly reach: F64 = whole_system,
}

pub fn Camera.new() -> Camera { Camera {} }

pub fn Camera.follow(
  edit self,
  sky: Sky,
  viewpoint: Viewpoint,
  seconds: F64,
  is_instant: Bool = false,
  is_paused: Bool = false,
) {
  share = if is_instant { 1.0 } else { 1.0 - (-easing_rate * seconds).exp() }
  turned_with = if viewpoint.mode is :turning | :surface { viewpoint.home } else { none }
  centered_on = if viewpoint.mode == :pinned { viewpoint.home } else { none }
  for moon in Moon.all {
    fade(edit @turning[Int(moon)], turned_with == moon, share)
    fade(edit @centering[Int(moon)], centered_on == moon, share)
    ease(edit @closing[Int(moon)], closing_on(moon, viewpoint), share)
  }

  lane = if viewpoint.widens_lane { shared_lane(sky, viewpoint) } else { none }
  fade(edit @widening, lane is not none, share)
  if lane is some(radius) { ease(edit @lane_radius, radius, share) }
  ease(edit @reach, reach_for(sky, viewpoint) / viewpoint.zoom, share)

  (moved, eased) = @turn_with(sky, turned_with, share)
  @heading += moved + eased

  // A paused moon has moved only by a trip, which mustn't set the stars streaking.
  turned = if is_paused { eased } else { moved + eased }
  if seconds > 0.0 { ease(edit @spin, turned / seconds, share) }
}

// Returns how far to turn to keep up with the moon, and to bring it a share of the way to its pin.
fn Camera.turn_with(edit self, sky: Sky, chosen: Moon?, share: F64) -> (F64, F64) {
  before = @held.take()
  moon = chosen else return (0.0, 0.0)
  angle = sky.now(moon).angle
  @held = (moon, angle)
  moved = if before is some((last_moon, last_angle)) and last_moon == moon {
    angle - last_angle
  } else {
    0.0
  }

  off_pin = (angle - @heading - moved - pin_angle + pi).floor_mod(tau) - pi
  (moved, off_pin * share)
}

fn ease(edit value: F64, goal: F64, share: F64) {
  value += (goal - value) * share
  if (goal - value).abs() < 0.00001 { value = goal }
}

fn fade(edit value: F64, is_on: Bool, share: F64) {
  ease(edit value, if is_on { 1.0 } else { 0.0 }, share)
}

// Each doubling of a turning view's zoom brings her moon halfway to the middle of the screen.
// Zooming alone would put it `zoom` times as far out, so the zoom is squared: once to cancel that,
// and once to bring it in.
fn closing_on(moon: Moon, viewpoint: Viewpoint) -> F64 {
  is_closing = viewpoint.mode == :turning and viewpoint.home == moon and viewpoint.zoom > 1.0
  if is_closing { 1.0 - 1.0 / viewpoint.zoom.powi(2) } else { 0.0 }
}

fn reach_for(sky: Sky, viewpoint: Viewpoint) -> F64 {
  home = viewpoint.home else return whole_system
  own = sky.radial_range(home).farthest
  other = sky.radial_range(viewpoint.partner else home).farthest
  match viewpoint.mode {
    :above => whole_system
    :pinned => own + other
    :turning | :surface => min(max(own, other) * turning_margin, system_radius(sky, viewpoint))
  }
}

// A widened lane pushes out every orbit beyond it.
fn system_radius(sky: Sky, viewpoint: Viewpoint) -> F64 {
  is_widened = viewpoint.widens_lane and shared_lane(sky, viewpoint) is not none
  if is_widened { whole_system * (1.0 + lane_push) } else { whole_system }
}

// The zoom at which every moon is in view.
pub fn least_zoom(sky: Sky, viewpoint: Viewpoint) -> F64 {
  var everything = system_radius(sky, viewpoint)
  if viewpoint.mode == :pinned and viewpoint.home is some(home) {
    everything += sky.radial_range(home).farthest
  }

  reach_for(sky, viewpoint) / everything
}

// The radius of the orbit that the view turns with, if another moon shares it.
pub fn shared_lane(sky: Sky, viewpoint: Viewpoint) -> F64? {
  if viewpoint.mode != :turning { return none }
  radius = sky.radial_range(try viewpoint.home).middle()
  sharing = Moon.all.filter(moon => {
    range = sky.radial_range(moon)
    radius * (1.0 - lane_width) < range.nearest and range.farthest < radius * (1.0 + lane_width)
  })

  if sharing.size > 1 and sharing.has(try viewpoint.home) { radius } else { none }
}

// How far the view has gone from looking down on the planet to riding on a moon, from 0 to 1.
pub fn Camera.riding(self) -> F64 { @turning.sum() + @centering.sum() }

// A widened lane crowds the planet, which is drawn smaller to make room.
pub fn Camera.planet_scale(self) -> F64 { 1.0 - lane_push * @widening }

// How the view lay at one moment: how far it had turned, and where the planet was in it.
pub data Frame { heading: F64, planet: Vector }

// The view's frame for each moment of the trails, newest first.
pub fn Camera.frames(self, sky: Sky) -> List<Frame> {
  var planet = Vector {}
  for moon in Moon.all {
    planet -= @from_planet(sky.now(moon), @heading) * @closing[Int(moon)]
  }

  var frames = List.filled_by(trail_ticks, _ => Frame { heading: @heading, planet })
  for moon in Moon.all.filter(moon => @turning[Int(moon)] > 0.0) {
    now = sky.now(moon).angle
    for age, edit frame in frames {
      frame.heading -= (now - sky.seen(moon, age).angle) * @turning[Int(moon)]
    }
  }

  for moon in Moon.all.filter(moon => @centering[Int(moon)] > 0.0) {
    for age, edit frame in frames {
      frame.planet -= @from_planet(sky.seen(moon, age), frame.heading) * @centering[Int(moon)]
    }
  }

  frames
}

// Where a fix falls in the view, measured from its middle, with y pointing up.
pub fn Camera.place(self, fix: Fix, frame: Frame) -> Vector {
  frame.planet + @from_planet(fix, frame.heading)
}

fn Camera.from_planet(self, fix: Fix, heading: F64) -> Vector {
  across = (fix.radius / @lane_radius - 1.0) / lane_width
  push = lane_push * @widening * across / (1.0 + across * across).sqrt()
  Vector.polar(fix.radius * (1.0 + push), fix.angle - heading)
}
