// The moving system, and its memory. Nothing here knows where anyone is looking from.
import math { tau }
import ./bond { Reading }
import ./gravity { Body }
import ./moons { Moon }
import ./record { Record, readings_per_day }
import ./vector { Vector }

// Time passes in whole ticks, so the moons take the same path at any speed and any frame rate.
pub const ticks_per_day = 48
const steps_per_tick = 2

pub const trail_ticks = 48 * ticks_per_day

// Where a moon was. The angle is in radians, and goes on growing from one lap to the next.
pub data Fix { angle: F64, radius: F64 }
pub Fix is vector

pub fn Fix.position(self) -> Vector { Vector.polar(@radius, @angle) }

pub type Sky {
  bodies: List<Body>,
  // Each moon has a ring of fixes, in which the newest is at `ticks % trail_ticks`.
  trails: List<List<Fix>>,
  pub readonly record: Record = Record(),
  pub readonly ticks: Int = 0,
  part_tick: F64 = 0.0,
}

// The sky as a visitor finds it, with a full record already made.
pub fn Sky.new() -> Sky {
  bodies = gravity.launch_all()
  trails = bodies.map(body => List.filled(trail_ticks, fix_near(body.position, 0.0)))
  var sky = Sky { bodies, trails }
  sky.take_reading()
  sky.run(F64(record.days_kept))
  sky
}

pub fn Sky.run(edit self, days: F64) {
  @part_tick += days * F64(ticks_per_day)
  while @part_tick >= 1.0 {
    @part_tick -= 1.0
    @tick()
  }
}

fn Sky.tick(edit self) {
  for _ in 0..steps_per_tick {
    gravity.step(edit @bodies, 1.0 / F64(ticks_per_day * steps_per_tick))
  }

  @ticks += 1
  for moon in Moon.all {
    fix = fix_near(@bodies[Int(moon)].position, @earlier(moon, 1).angle)
    @trails[Int(moon)][@ticks % trail_ticks] = fix
  }

  if @ticks % (ticks_per_day / readings_per_day) == 0 { @take_reading() }
}

fn Sky.take_reading(edit self) {
  // The newest reading of any pair has those two moons' own angles.
  claim every home: Moon {
    every partner: Moon {
      @record.between(home, partner).last()
        == Reading { home: @steady_degrees(home), partner: @steady_degrees(partner) }
    }
  }

  angles = Moon.all.map(moon => @steady_degrees(moon))
  @record.add(angles)
}

// Of all the angles that point at this position, it takes the nearest to `angle`.
fn fix_near(position: Vector, angle: F64) -> Fix {
  bearing = position.angle()
  Fix { angle: bearing + tau * ((angle - bearing) / tau).round(), radius: position.length() }
}

// The mean longitude, which is the moon's angle without the hurry and dawdle of an oval orbit.
fn Sky.steady_degrees(self, moon: Moon) -> Int {
  angle = @earlier(moon, 0).angle - @bodies[Int(moon)].head_start()
  angle.to_degrees().round().to_int() else panic("a moon has escaped")
}

pub fn Sky.day(self) -> Int { @ticks / ticks_per_day }

fn Sky.earlier(self, moon: Moon, ticks_ago: Int) -> Fix {
  require 0 <= ticks_ago < trail_ticks

  @trails[Int(moon)][(@ticks - ticks_ago).floor_mod(trail_ticks)]
}

// Where to show a moon. That's between its last two fixes, so that slow motion is smooth.
pub fn Sky.now(self, moon: Moon) -> Fix {
  @earlier(moon, 1) + (@earlier(moon, 0) - @earlier(moon, 1)) * @part_tick
}

// A point of a moon's trail, which starts from where the moon is shown.
pub fn Sky.seen(self, moon: Moon, age: Int) -> Fix {
  if age == 0 { @now(moon) } else { @earlier(moon, age) }
}

// The nearest to the planet and the farthest from it that a moon has lately been.
pub fn Sky.lane(self, moon: Moon) -> (F64, F64) {
  var nearest = F64.infinity(), farthest = 0.0
  for fix in @trails[Int(moon)] {
    nearest = min(nearest, fix.radius)
    farthest = max(farthest, fix.radius)
  }

  (nearest, farthest)
}
