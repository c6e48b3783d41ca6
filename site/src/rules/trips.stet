// Where each trip in time ends, or why it's refused.
import json { Json }
import ./moons { Moon }
import ./orrery { ticks_per_day }
import ./passes { Pair, Way }
import ./sky { Sky, earliest_day }

// She can go this far at once, and beyond it only to a day that she has reached.
const open_days = 2000
const open_slider_days = 288

pub type Trip = typed(Text) | day(Int) | pass(home: Moon, partner: Moon, way: Way)
pub Trip is Json

pub type Refusal = out_of_range | no_pass(pair: Pair, way: Way, from: Int)
pub type Plan = go(tick: Int) | refuse(Refusal)

pub fn last_day(latest_day: Int) -> Int { max(open_days, latest_day) }
pub fn last_slider_day(latest_day: Int) -> Int { max(open_slider_days, latest_day) }

pub fn is_in_range(day: Int, latest_day: Int) -> Bool {
  earliest_day <= day <= last_day(latest_day)
}

pub fn plan(edit sky: Sky, trip: Trip) -> Plan {
  claim sky.ticks == old sky.ticks
  claim if trip is :pass(home, partner, way) {
    passes.is_right_jump(
      Pair(home, partner),
      sky.ticks,
      way,
      if result is :go(tick) { some(tick) } else { none },
    )
  }

  match trip {
    :typed(text) => plan_day(read_day(text) else return :refuse(:out_of_range), sky.latest_day)
    :day(day) => plan_day(day, sky.latest_day)
    :pass(home, partner, way) => {
      pair = Pair(home, partner)
      :go(passes.find(edit sky, pair, way) else return :refuse(:no_pass(pair, way, sky.ticks)))
    }
  }
}

fn plan_day(day: Int, latest_day: Int) -> Plan {
  claim (result is :go(_)) == (144 <= day and (day <= 2000 or day <= latest_day))
  claim if result is :go(tick) { tick == day * 48 }

  if is_in_range(day, latest_day) { :go(day * ticks_per_day) } else { :refuse(:out_of_range) }
}

// The page writes "2,000", so she may too.
fn read_day(text: Str) -> Int? {
  written = text.trim()
  day = try written.replace(",", "").to_int()
  if written.has(',') and written != day.with_commas() { none } else { day }
}
