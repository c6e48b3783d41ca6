// The recorded angles, which are the only evidence that a relationship is judged by.
import ./bond { Reading }
import ./moons { Moon }

pub const days_kept = 144
pub const readings_per_day = 4

// Each row has every moon's angle at one moment, in the order of `Moon.all`. The oldest is first.
pub type Record { pub readonly rows: List<List<Int>> }
  claim every row in @rows { row.size == Moon.all.size }
  claim @rows.size <= days_kept * readings_per_day + 1

pub fn Record.new() -> Record { Record { rows: [] } }

// What's been recorded is never rewritten. Once the record is full, the oldest row makes way.
pub fn Record.add(edit self, take angles: List<Int>) {
  require angles.size == Moon.all.size
  spec is_full = old @rows.size == days_kept * readings_per_day + 1
  claim @rows == (old @rows)[if is_full { 1 } else { 0 }..] + [angles]

  if @rows.size > days_kept * readings_per_day { _ = @rows.remove(0) }
  @rows.push(angles)
}

pub fn Record.between(self, home: Moon, partner: Moon) -> List<Reading> {
  claim never panics

  // Every moment is there, in order, and each moon's angle is under its own name.
  claim result.size == @rows.size
  claim every moment, row in @rows {
    every column, moon in Moon.all {
      (moon != home or result[moment].home == row[column])
        and (moon != partner or result[moment].partner == row[column])
    }
  }

  @rows.map(row => Reading { home: row[Int(home)], partner: row[Int(partner)] })
}
