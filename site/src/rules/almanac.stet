// The system's history, which is worked out a chapter at a time, and only ever forward. Gravity
// could be run in reverse, but its roundings wouldn't undo themselves.
import ./moons { Moon }
import ./orrery { Fix, Orrery, run_to, ticks_per_day, true_fix }
import ./record { readings_per_day }

pub const ticks_per_reading = ticks_per_day / readings_per_day
const chapter_ticks = 8 * ticks_per_day
const chapters_per_frame = 6

// A chapter takes about 80 KB. Those that are further than this from the ones in use are dropped,
// and worked out again if they're wanted.
const spare_chapters = 250

// Where one moon was at each tick. In a browser, lists of plain numbers take far less room than a
// list of fixes.
data Track { angles: List<F64>, radii: List<F64> }

// The tracks, and the angles in each reading, are in the order of `Moon.all`.
type Chapter { first: Int, tracks: List<Track>, readings: List<List<Int>>, end: Orrery }
  claim @tracks.size == Moon.all.size
  claim every moon: Moon { is_true_track(@tracks[Int(moon)], moon, @first) }
  claim every at, angles in @readings { is_true_reading(angles, @first + at * ticks_per_reading) }
  claim identical(@end, run_to(@first + chapter_ticks))

spec fn is_true_track(track: Track, moon: Moon, first: Int) -> Bool {
  (every at, angle in track.angles { identical(angle, true_fix(moon, first + at).angle) })
    and (every at, radius in track.radii { identical(radius, true_fix(moon, first + at).radius) })
}

pub spec fn is_true_reading(angles: [Int], tick: Int) -> Bool {
  every moon: Moon { angles.get(Int(moon)) == run_to(tick).steady_degrees(moon) }
}

pub type Almanac {
  // The system as each chapter left it, from which the next can be worked out.
  ends: List<Frozen<Orrery>> = [],
  chapters: List<Frozen<Chapter>?> = [],
}
  claim @ends.size == @chapters.size
  claim every number, end in @ends { identical(end.value, run_to((number + 1) * chapter_ticks)) }
  claim every number, kept in @chapters {
    if kept is some(chapter) { chapter.value.first == number * chapter_ticks }
  }

pub fn Almanac.new() -> Almanac { Almanac {} }

fn write_chapter(start: Orrery, first: Int) -> Chapter {
  proved require first >= 0 and identical(start, run_to(first))
  claim result.first == first

  var system = start, readings = List<List<Int>>()
  var tracks = Moon.all.map(_ => Track { angles: [], radii: [] })
  for tick in 0..chapter_ticks {
    invariant identical(system, run_to(first + tick))
    invariant every track in tracks { track.angles.size == tick and track.radii.size == tick }
    invariant every moon: Moon { is_true_track(tracks[Int(moon)], moon, first) }
    invariant readings.size == (tick + ticks_per_reading - 1) / ticks_per_reading

    for moon in Moon.all {
      tracks[Int(moon)].angles.push(system.fix(moon).angle)
      tracks[Int(moon)].radii.push(system.fix(moon).radius)
    }

    if tick % ticks_per_reading == 0 {
      readings.push(Moon.all.map(moon => system.steady_degrees(moon)))
    }

    system = system.next()
  }

  Chapter { first, tracks, readings, end: system }
}

// Makes these ticks, and those between them, ready to be read.
pub fn Almanac.open(edit self, first_tick: Int, last_tick: Int) {
  (first, last) = (first_tick / chapter_ticks, last_tick / chapter_ticks)
  for number in min(first, @chapters.size)..=last {
    if number < @chapters.size and @chapters[number] is not none { continue }
    @write(number)
    @drop_outside(first - spare_chapters, last + spare_chapters)
  }
}

// Does a frame's share of the work that's needed to reach a tick for the first time, and returns
// whether that was all.
pub fn Almanac.write_toward(edit self, tick: Int) -> Bool {
  needed = tick / chapter_ticks + 1
  for number in @chapters.size..min(needed, @chapters.size + chapters_per_frame) { @write(number) }
  @chapters.size >= needed
}

fn Almanac.write(edit self, number: Int) {
  start = if number == 0 { Orrery() } else { @ends[number - 1].value }
  chapter = write_chapter(start, number * chapter_ticks)
  if number == @chapters.size {
    @ends.push(Frozen.of(chapter.end))
    @chapters.push(none)
  }

  @chapters[number] = Frozen.of(chapter)
}

fn Almanac.drop_outside(edit self, first: Int, last: Int) {
  for number, edit chapter in @chapters {
    if number < first or number > last { chapter = none }
  }
}

fn Almanac.chapter_at(self, tick: Int) -> read Chapter {
  some(chapter) = @chapters[tick / chapter_ticks] else panic("that chapter isn't open")
  chapter.value
}

pub fn Almanac.fix(self, moon: Moon, tick: Int) -> Fix {
  require tick >= 0
  claim identical(result, true_fix(moon, tick))

  track = @chapter_at(tick).tracks[Int(moon)]
  Fix { angle: track.angles[tick % chapter_ticks], radius: track.radii[tick % chapter_ticks] }
}

// Every moon's steady angle, at a tick when a reading is due.
pub fn Almanac.reading(self, tick: Int) -> [Int] {
  require tick >= 0 and tick % ticks_per_reading == 0
  claim is_true_reading(result, tick)

  @chapter_at(tick).readings[tick % chapter_ticks / ticks_per_reading]
}

// The nearest to the planet and the farthest from it that a moon is, over some stretch of time.
pub data RadialRange { nearest: F64, farthest: F64 }

pub fn RadialRange.middle(self) -> F64 { (@nearest + @farthest) / 2.0 }

// Both ticks are included.
pub fn Almanac.radial_range(self, moon: Moon, first: Int, last: Int) -> RadialRange {
  var nearest = F64.infinity(), farthest = 0.0
  for start in (first - first % chapter_ticks)..=last by chapter_ticks {
    radii = @chapter_at(start).tracks[Int(moon)].radii
    for at in max(first - start, 0)..min(last + 1 - start, chapter_ticks) {
      nearest = min(nearest, radii[at])
      farthest = max(farthest, radii[at])
    }
  }

  RadialRange { nearest, farthest }
}

test "a long visit keeps only the chapters near the ones in use" {
  var history = Almanac()
  history.open(299 * chapter_ticks, 300 * chapter_ticks)
  expect history.chapters.count(chapter => chapter is not none) == 252
}
