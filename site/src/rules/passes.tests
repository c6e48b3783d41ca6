import math { pi, tau }
import ./orrery { Fix, Orrery }
import ./words

fn jump(edit sky: Sky, pair: Pair, way: Way) -> Text {
  sky.go_to(find(edit sky, pair, way) else return "none")
  "{words.moment(sky.ticks)} at {words.distance(at_hand(sky, pair) else panic("that's no pass"))}"
}

test "Jig and Reel pass every 21 days" {
  var sky = Sky()
  pair = Pair(:jig, :reel)
  expect jump(edit sky, pair, :previous) == "none"
  for time in ["155, 08:30", "176, 06:00", "196, 17:30"] {
    expect jump(edit sky, pair, :next) == "{time} at 62,000 km"
  }

  expect jump(edit sky, pair, :previous) == "176, 06:00 at 62,000 km"
}

test "a pass is found from just 60 days off, and not from half an hour more" {
  var sky = Sky()
  pair = Pair(:galop, :conga)
  sky.go_to(577 * 48 + 42)
  expect jump(edit sky, pair, :next) == "none"
  sky.go_to(577 * 48 + 43)
  expect jump(edit sky, pair, :next) == "637, 21:30 at 527,000 km"
}

// The model goes by x and y, on a clock that simply runs.
fn gap(a: Fix, b: Fix) -> F64 { (a.position() - b.position()).length() }

fn is_model_pass(gaps: [F64], tick: Int, a: Fix, b: Fix) -> Bool {
  around = gaps[tick - 96..=tick + 96]
  ((a.angle - b.angle + pi).floor_mod(tau) - pi).abs() < pi / 2.0
    and around.all(other => other >= gaps[tick])
    and around.find(gaps[tick]) == 96
}

test "every pair's jumps and nearest approach are those of a plain model" {
  set_time_limit(120s)
  var history: List<Orrery> = [Orrery()], sky = Sky(), landings = 0
  for tick in 0..(330 * 48) { history.push(history[tick].next()) }
  for home in Moon.all {
    for partner in Moon.all.filter(moon => moon != home) {
      pair = Pair(home, partner)
      gaps = history.map(system => gap(system.fix(home), system.fix(partner)))
      var all = List<Int>()
      for tick in (144 * 48)..(325 * 48) {
        if is_model_pass(gaps, tick, history[tick].fix(home), history[tick].fix(partner)) {
          all.push(tick)
        }
      }

      for now in all.filter(tick => tick < 260 * 48) + [144 * 48, 200 * 48 + 5] {
        sky.go_to(now)
        expect (at_hand(sky, pair) is not none) == all.has(now)
        expect find(edit sky, pair, :next) == all.first_where(tick => now < tick <= now + 2880)
        expect find(edit sky, pair, :previous) == all.last_where(tick => now - 2880 <= tick < now)
      }

      least = gaps[sky.ticks - 144 * 48..=sky.ticks].min() else panic("there are gaps")
      expect nearest(sky, pair).is_near(least, 1e-9)
      landings += all.size
    }
  }

  expect landings > 1000
}

test "jumps work from any half hour, even where the history round it had been dropped" {
  set_time_limit(120s)
  var sky = Sky()
  pair = Pair(:galop, :conga)
  for now in [144 * 48, 146 * 48 - 1, 146 * 48, 150 * 48 - 1, 150 * 48, 152 * 48 - 1, 152 * 48] {
    sky.go_to(2600 * 48 + now)
    sky.go_to(now)
    expect at_hand(sky, pair) is none and nearest(sky, pair) > 2.0
    expect find(edit sky, pair, :previous) is none and find(edit sky, pair, :next) is none
  }
}
