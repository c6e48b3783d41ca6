// The whole system at one half hour, and how it comes to the next.
import math { tau }
import ./gravity { Body }
import ./moons { Moon }
import ./vector { Vector }

// Time passes in whole ticks, so the moons take the same path at any speed and any frame rate.
pub const ticks_per_day = 48
const steps_per_tick = 2

// Where a moon was. The angle is in radians, and goes on growing from one lap to the next.
pub data Fix { angle: F64, radius: F64 }
pub Fix is vector

pub fn Fix.position(self) -> Vector { Vector.polar(@radius, @angle) }

// By the law of cosines, which is quicker than finding both positions.
pub fn Fix.distance_to(self, other: Fix) -> F64 {
  across = @radius - other.radius
  (across * across + 2.0 * @radius * other.radius * (1.0 - (@angle - other.angle).cos())).sqrt()
}

// Both lists are in the order of `Moon.all`.
pub type Orrery { bodies: List<Body>, fixes: List<Fix> }

pub fn Orrery.new() -> Orrery {
  bodies = gravity.launch_all()
  Orrery { fixes: bodies.map(body => fix_near(body.position, 0.0)), bodies }
}

// The system one tick later.
pub fn Orrery.next(take self) -> Orrery {
  for _ in 0..steps_per_tick {
    gravity.step(edit @bodies, 1.0 / F64(ticks_per_day * steps_per_tick))
  }

  for at, edit fix in @fixes { fix = fix_near(@bodies[at].position, fix.angle) }

  self
}

// The system as a clock finds it that has simply run from the launch. The empty one stands for a
// run that panicked.
pub spec fn run_to(tick: Int) -> Orrery {
  if tick <= 0 and Orrery() returns launched { return launched }
  if tick > 0 and run_to(tick - 1).next() returns stepped { return stepped }
  Orrery { bodies: [], fixes: [] }
}

pub spec fn true_fix(moon: Moon, tick: Int) -> Fix {
  run_to(tick).fixes.get(Int(moon)) else Fix { angle: 0.0, radius: 0.0 }
}

// Of all the angles that point at this position, it takes the nearest to `angle`.
fn fix_near(position: Vector, angle: F64) -> Fix {
  bearing = position.angle()
  Fix { angle: bearing + tau * ((angle - bearing) / tau).round(), radius: position.length() }
}

pub fn Orrery.fix(self, moon: Moon) -> Fix { @fixes[Int(moon)] }

// The mean longitude, which is the moon's angle without the hurry and dawdle of an oval orbit.
pub fn Orrery.steady_degrees(self, moon: Moon) -> Int {
  angle = @fix(moon).angle - @bodies[Int(moon)].head_start()
  angle.to_degrees().round().to_int() else panic("a moon has escaped")
}
