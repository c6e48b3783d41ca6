// The recorded angles, which are the only evidence that a relationship is judged by.
import ./bond { Reading }
import ./moons { Moon }

pub const days_kept = 144
pub const readings_per_day = 4

// Each row has every moon's angle at one moment, in the order of `Moon.all`. The oldest is first.
pub type Record { rows: List<List<Int>> }

pub fn Record.new() -> Record { Record { rows: [] } }

pub fn Record.add(edit self, take angles: List<Int>) {
  require angles.size == Moon.all.size

  if @rows.size > days_kept * readings_per_day { _ = @rows.remove(0) }
  @rows.push(angles)
}

pub fn Record.between(self, home: Moon, partner: Moon) -> List<Reading> {
  @rows.map(row => Reading { home: row[Int(home)], partner: row[Int(partner)] })
}
