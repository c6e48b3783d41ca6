// The moving system, and its memory. Nothing here knows where anyone is looking from.
import ./almanac { Almanac, RadialRange, ticks_per_reading }
import ./moons { Moon }
import ./orrery { Fix, ticks_per_day, true_fix }
import ./record { Record, days_kept, readings_per_day }

pub const trail_ticks = 48 * ticks_per_day
pub const record_ticks = days_kept * ticks_per_day

// It takes this much of the future to tell whether the present is a close pass.
pub const foresight_ticks = 2 * ticks_per_day

// This is when the record is first full.
pub const earliest_day = days_kept
pub const earliest_tick = earliest_day * ticks_per_day

pub type Sky {
  almanac: Almanac,
  pub readonly record: Record,
  pub readonly ticks: Int = earliest_tick,
  part_tick: F64 = 0.0,
  // The latest day that it has been at.
  pub readonly latest_day: Int = earliest_day,
}
  claim @ticks >= earliest_tick
  // A new sky has the true record of its time, and no way of moving it can spoil that.
  claim every method {
    if is_true_record(old @record, old @ticks) { is_true_record(@record, @ticks) }
  }

// The sky as a visitor finds it, with a full record already made.
pub fn Sky.new() -> Sky {
  claim result.ticks == earliest_tick and is_true_record(result.record, result.ticks)

  var history = Almanac()
  history.open(0, earliest_tick + foresight_ticks)
  Sky { record: record_at(history, earliest_tick), almanac: history }
}

pub fn Sky.go_to(edit self, tick: Int) {
  require tick >= earliest_tick
  claim @ticks == tick and @is_settled()
  claim @latest_day == max(old @latest_day, tick / ticks_per_day)

  @almanac.open(tick - record_ticks, tick + foresight_ticks)
  if tick / ticks_per_reading != @ticks / ticks_per_reading { @record = record_at(@almanac, tick) }
  @ticks = tick
  @part_tick = 0.0
  @latest_day = max(@latest_day, @day())
}

// Works a little way toward a far-off tick, without moving. Returns true once `go_to` is quick.
pub fn Sky.prepare(edit self, tick: Int) -> Bool {
  claim identical(self, Sky { ..old self, almanac: @almanac })

  @almanac.write_toward(tick)
}

// Lets `place` see this much further than usual, until the sky next moves.
pub fn Sky.look_ahead(edit self, ticks: Int) {
  claim identical(self, Sky { ..old self, almanac: @almanac })

  @almanac.open(@ticks - record_ticks, @ticks + ticks + foresight_ticks)
}

pub fn Sky.settle(edit self) { @part_tick = 0.0 }

// If `days` is negative it runs backward, as far as the earliest moment.
pub fn Sky.run(edit self, days: F64) {
  passed = @part_tick + days * F64(ticks_per_day)
  whole = passed.floor().to_int() else panic("that's no length of time")
  if @ticks + whole < earliest_tick { return @go_to(earliest_tick) }
  @go_to(@ticks + whole)
  @part_tick = passed - passed.floor()
}

// It has every reading of the 144 days up to that tick, with each moon's angle as its own.
spec fn is_true_record(kept: Record, tick: Int) -> Bool {
  oldest = tick - tick % ticks_per_reading - record_ticks
  kept.rows.size == days_kept * readings_per_day + 1 and every at, angles in kept.rows {
    almanac.is_true_reading(angles, oldest + at * ticks_per_reading)
  }
}

fn record_at(history: Almanac, tick: Int) -> Record {
  claim is_true_record(result, tick)

  oldest = tick - tick % ticks_per_reading - record_ticks
  var made = Record()
  for row in 0..=(days_kept * readings_per_day) {
    made.add(history.reading(oldest + row * ticks_per_reading))
  }

  made
}

pub fn Sky.day(self) -> Int { @ticks / ticks_per_day }

// Where a moon truly is, at any tick from the record's first until two days from now.
pub fn Sky.place(self, moon: Moon, tick: Int) -> Fix {
  claim identical(result, true_fix(moon, tick))

  @almanac.fix(moon, tick)
}

// Whether it's on the half hour itself, and not on its way to the next.
pub fn Sky.is_settled(self) -> Bool { @part_tick == 0.0 }

// Where to show a moon. While the clock runs that's between two fixes, so that slow motion is
// smooth.
pub fn Sky.now(self, moon: Moon) -> Fix {
  claim if @is_settled() { identical(result, true_fix(moon, @ticks)) }

  here = @almanac.fix(moon, @ticks)
  if @is_settled() { here } else { here + (@almanac.fix(moon, @ticks + 1) - here) * @part_tick }
}

// A point of a moon's trail, which starts from where the moon is shown.
pub fn Sky.seen(self, moon: Moon, age: Int) -> Fix {
  claim if age > 0 { identical(result, true_fix(moon, @ticks + 1 - age)) }

  if age == 0 { @now(moon) } else { @almanac.fix(moon, @ticks + 1 - age) }
}

// The nearest to the planet and the farthest from it that a moon has lately been.
pub fn Sky.radial_range(self, moon: Moon) -> RadialRange {
  @almanac.radial_range(moon, @ticks + 1 - trail_ticks, @ticks)
}
