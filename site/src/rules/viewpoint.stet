// Where the visitor is looking from and at what, and the things that end when she looks elsewhere.
import ./draft { Draft }
import ./horizon { Face }
import ./leads { Round }
import ./moons { Moon }
import ./survey { Relationship }

pub const most_zoom = 4.0

pub table Mode | label: Str {
  above        | "Above"
  pinned       | "Pinned"
  turning      | "Turning"
  surface      | "Surface"
}

pub type Viewpoint {
  pub readonly mode: Mode = :above,
  pub readonly home: Moon? = none,
  pub readonly partner: Moon? = none,
  // At 1, the view just fits the chosen moons. Choosing others goes back to that.
  pub readonly zoom: F64 = 1.0,
  pub face: Face = :near,
  pub widens_lane: Bool = true,
  pub readonly draft: Draft = Draft {},
  round: Round = Round(),
}
  claim if @home is none { @mode == :above and @partner is none } else { @partner != @home }
  // A half-made name stays until either moon changes.
  claim every method except [set_draft] {
    @draft == if @home == old @home and @partner == old @partner { old @draft } else { Draft {} }
  }
  // Apart from the leads themselves, only a move to another moon begins a new round of them.
  claim every method except [follow_lead] {
    @round == if @home == old @home { old @round } else { Round() }
  }

pub fn Viewpoint.new() -> Viewpoint { Viewpoint {} }

// Moving to the moon that's being watched makes the two change places.
pub fn Viewpoint.stand_on(edit self, moon: Moon) {
  @choose(moon, if @partner == moon { @home } else { @partner })
  if @mode == :above { @mode = :turning }
}

// Choosing the same moon again stops watching it.
pub fn Viewpoint.watch(edit self, moon: Moon) {
  home = @home else return
  if moon != home {
    @choose(home, if @partner == moon { none } else { moon })
  }
}

pub fn Viewpoint.visit(edit self, home: Moon, partner: Moon) {
  @choose(home, if partner == home { none } else { partner })
  @mode = :turning
}

fn Viewpoint.choose(edit self, home: Moon, take partner: Moon?) {
  require partner != home

  if home != @home or partner != @partner { @draft = Draft {} }
  if home != @home { @round = Round() }
  @home = home
  @partner = partner
  @fit()
}

// The pair that's already in view is no lead.
pub fn Viewpoint.leads_among(self, missing: [Relationship]) -> List<Relationship> {
  missing.filter(lead => not @shows(lead))
}

pub fn Viewpoint.follow_lead(edit self, missing: [Relationship]) {
  require every pair in missing { pair.home != pair.partner }
  spec possible = missing.filter(pair => not (old self).shows(pair))
  spec has_run_out = every pair in possible { old @round.offered.has(pair) }
  spec earlier = if has_run_out { Round() } else { old @round }
  spec is_given = old @home is not none and not possible.is_empty()

  // She's shown a missing pair that wasn't in view, and that this round hasn't yet offered.
  claim if is_given {
    @round.offered.last() is some(pair)
      and @shows(pair)
      and possible.has(pair)
      and not earlier.offered.has(pair)
      and @round.offered == earlier.offered + [pair]
  } else {
    identical(self, old self)
  }

  // A round begins where she stands, and turns to other moons only once it has offered that one's.
  claim if is_given {
    @round.began_on is some(moon)
      and moon == (if earlier.began_on is none { old @home } else { earlier.began_on })
      and every pair in possible {
        @has_chosen(moon) or earlier.offered.has(pair) or not pair.involves(moon)
      }
  }

  home = @home else return
  var round = @round
  lead = round.offer(@leads_among(missing), home) else return

  // She stays on her own moon if it's one of the two. If she moves, the round goes with her.
  if lead.partner == home { @visit(home, lead.home) } else { @visit(lead.home, lead.partner) }
  @round = round
}

pub fn Viewpoint.set_draft(edit self, draft: Draft) { @draft = draft }

pub fn Viewpoint.set_mode(edit self, mode: Mode) {
  if @home is not none { @mode = mode }
  @fit()
}

fn Viewpoint.fit(edit self) { @zoom = 1.0 }

pub fn Viewpoint.zoom_by(edit self, factor: F64, least: F64) {
  @zoom = (@zoom * factor).clamp(least, most_zoom)
}

pub fn Viewpoint.pair(self) -> (Moon, Moon)? { (try @home, try @partner) }

pub fn Viewpoint.has_chosen(self, moon: Moon) -> Bool { @home == moon or @partner == moon }

fn Viewpoint.shows(self, relationship: Relationship) -> Bool {
  @pair() is some((home, partner)) and relationship.joins(home, partner)
}
