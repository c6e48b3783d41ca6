// When two moons come close, and how close. All of it goes by their true places.
import ./moons { Moon }
import ./orrery { ticks_per_day, true_fix }
import ./sky { Sky, earliest_tick, foresight_ticks, record_ticks }

pub const search_days = 60
pub const search_ticks = search_days * ticks_per_day

pub table Way | step: Int {
  previous    | -1
  next        | 1
}

// Two moons, with no memory of which she stands on.
pub type Pair { inner: Moon, outer: Moon }

pub fn Pair.new(a: Moon, b: Moon) -> Pair {
  claim (result.inner, result.outer) == (a, b) or (result.inner, result.outer) == (b, a)

  if Int(a) < Int(b) { Pair { inner: a, outer: b } } else { Pair { inner: b, outer: a } }
}

pub proof fn same_from_either_moon(home: Moon, partner: Moon) {
  claim identical(Pair(home, partner), Pair(partner, home))
}

spec fn true_distance(pair: Pair, tick: Int) -> F64 {
  opaque

  true_fix(pair.inner, tick).distance_to(true_fix(pair.outer, tick))
}

spec fn is_under_90_degrees(pair: Pair, tick: Int) -> Bool {
  opaque

  true_fix(pair.inner, tick).position().dot(true_fix(pair.outer, tick).position()) > 0.0
}

// They're under 90 degrees apart, and nearer than at any other half hour within two days either
// way. A tie goes to the earlier.
pub spec fn is_close_pass(pair: Pair, tick: Int) -> Bool {
  is_under_90_degrees(pair, tick)
    and (every earlier in (tick - 96)..tick {
      true_distance(pair, tick) < true_distance(pair, earlier)
    })
    and (every later in (tick + 1)..=(tick + 96) {
      true_distance(pair, tick) <= true_distance(pair, later)
    })
}

// Whether a jump from `now` may end at `tick`, which has to be within 60 days, and from day 144 on.
spec fn is_in_reach(now: Int, way: Way, tick: Int) -> Bool {
  tick >= 144 * 48
    and if way == :next { now < tick <= now + 60 * 48 } else { now - 60 * 48 <= tick < now }
}

// A jump lands on a pass and skips none. It finds nothing only if there's none in reach.
pub spec fn is_right_jump(pair: Pair, now: Int, way: Way, landing: Int?) -> Bool {
  if landing is some(found) {
    is_in_reach(now, way, found)
      and is_close_pass(pair, found)
      and every tick in (min(now, found) + 1)..max(now, found) { not is_close_pass(pair, tick) }
  } else {
    every tick: Int {
      not (is_in_reach(now, way, tick) and is_close_pass(pair, tick))
    }
  }
}

fn distance(sky: Sky, pair: Pair, tick: Int) -> F64 {
  claim identical(result, true_distance(pair, tick))

  sky.place(pair.inner, tick).distance_to(sky.place(pair.outer, tick))
}

fn are_on_one_side(sky: Sky, pair: Pair, tick: Int) -> Bool {
  claim result == is_under_90_degrees(pair, tick)

  sky.place(pair.inner, tick).position().dot(sky.place(pair.outer, tick).position()) > 0.0
}

fn is_pass(sky: Sky, pair: Pair, tick: Int) -> Bool {
  claim result == is_close_pass(pair, tick)

  // Most ticks are beaten by a neighbor, so those are tried first.
  apart = distance(sky, pair, tick)
  for offset in 1..=foresight_ticks {
    if not (apart < distance(sky, pair, tick - offset)
        and apart <= distance(sky, pair, tick + offset)) {
      return false
    }
  }

  are_on_one_side(sky, pair, tick)
}

// The tick of the nearest pass that's strictly after, or before, the sky's own time.
pub fn find(edit sky: Sky, pair: Pair, way: Way) -> Int? {
  claim is_right_jump(pair, sky.ticks, way, result)
  claim sky.ticks == old sky.ticks

  if way == :next { sky.look_ahead(search_ticks) }
  for offset in 1..=search_ticks {
    tick = sky.ticks + way.step * offset
    if tick < earliest_tick { break }
    if is_pass(sky, pair, tick) { return tick }
  }

  none
}

// The distance between them, if the sky's own time is a close pass.
pub fn at_hand(sky: Sky, pair: Pair) -> F64? {
  claim (result is not none) == is_close_pass(pair, sky.ticks)
  claim if result is some(apart) { identical(apart, true_distance(pair, sky.ticks)) }

  if is_pass(sky, pair, sky.ticks) { distance(sky, pair, sky.ticks) } else { none }
}

// The nearest that they came, at any half hour, in the 144 days up to the sky's own time.
pub fn nearest(sky: Sky, pair: Pair) -> F64 {
  spec first = sky.ticks - 144 * 48
  claim any tick in first..=sky.ticks { identical(result, true_distance(pair, tick)) }
  claim every tick in first..=sky.ticks { not (true_distance(pair, tick) < result) }

  var least = distance(sky, pair, sky.ticks)
  for tick in (sky.ticks - record_ticks)..sky.ticks {
    invariant not (true_distance(pair, sky.ticks) < least)
    invariant every done in first..tick { not (true_distance(pair, done) < least) }

    apart = distance(sky, pair, tick)
    if apart < least { least = apart }
  }

  least
}
