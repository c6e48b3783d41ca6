// A name that the visitor is still making.
import ./bond { Bond, Side }
import ./ratio { Laps, Ratio }

pub table Kind | label: Str {
  horseshoe    | "Horseshoe"
  tadpole      | "Tadpole"
  rhythm       | "Rhythm"
}

pub data Draft {
  kind: Kind? = none,
  side: Side = :ahead,
  partner_laps: Laps = 1,
  home_laps: Laps = 1,
}

// Until a kind is chosen, the chart shows the plain angle between the moons, as for a horseshoe.
pub fn Draft.bond(self) -> Bond {
  match @kind {
    none | :horseshoe => :horseshoe
    :tadpole => :tadpole(@side)
    :rhythm => :rhythm(Ratio(@partner_laps, @home_laps))
  }
}
