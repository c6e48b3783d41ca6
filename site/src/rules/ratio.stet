// The name of an orbital rhythm, such as 3:2.
import json { Json }

// With large enough numbers any two moons seem to keep time, so only small ones count.
pub const most_laps = 9

pub type Laps = Int where 1 <= it <= most_laps

// The partner makes `partner` laps while the home moon makes `home`.
pub type Ratio { pub readonly partner: Laps, pub readonly home: Laps }
  claim are_coprime(@partner, @home)

pub Ratio is Json

pub fn are_coprime(a: Laps, b: Laps) -> Bool {
  every factor in 2..=most_laps { a % factor != 0 or b % factor != 0 }
}

// Puts the two counts in lowest terms, so 6 and 4 give 3:2.
pub fn Ratio.new(partner: Laps, home: Laps) -> Ratio {
  claim result.partner * home == result.home * partner

  factor = partner.gcd(home)
  Ratio { partner: partner / factor, home: home / factor }
}

pub fn Ratio.label(self) -> Text { "{@partner}:{@home}" }

// So a rhythm has only one name.
pub proof fn lowest_terms_are_unique(p: Laps, q: Laps, r: Laps, s: Laps) {
  require are_coprime(p, q) and are_coprime(r, s) and p * s == r * q
  claim p == r and q == s
}
