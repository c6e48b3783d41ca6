// The twelve moons of the planet Maypole, from the inside out. Nothing here says which of them are
// related. That comes out of how they move.

// Lengths are measured by the orbit that takes one day, which is this far from the planet's center.
pub const kilometers_per_unit = 190_000.0

pub const planet_radius = 0.36

// `radius` is far larger than life, so that a moon can be seen. It plays no part in the motion.
pub table Moon | title: Str | color: Literal | radius: F64 {
  jig          | "Jig"      | "#ffd166"      | 0.046
  reel         | "Reel"     | "#5eead4"      | 0.038
  polka        | "Polka"    | "#ff8fb3"      | 0.034
  bolero       | "Bolero"   | "#ff9f5a"      | 0.072
  galop        | "Galop"    | "#b6f06b"      | 0.036
  conga        | "Conga"    | "#74c0ff"      | 0.036
  hora         | "Hora"     | "#a3abc0"      | 0.044
  samba        | "Samba"    | "#f6f08a"      | 0.048
  tango        | "Tango"    | "#ff7171"      | 0.052
  minuet       | "Minuet"   | "#e59bff"      | 0.052
  waltz        | "Waltz"    | "#7ee8a2"      | 0.056
  pavane       | "Pavane"   | "#a3a8ff"      | 0.084
}
