// Where the visitor is looking from, and at what.
import ./horizon { Face }
import ./moons { Moon }
import ./survey { Relationship }

pub const most_zoom = 4.0

pub table Mode | label: Str {
  above        | "Above"
  pinned       | "Pinned"
  turning      | "Turning"
  surface      | "Surface"
}

pub type Viewpoint {
  pub readonly mode: Mode = :above,
  pub readonly home: Moon? = none,
  pub readonly partner: Moon? = none,
  // At 1, the view just fits the chosen moons. Choosing others goes back to that.
  pub readonly zoom: F64 = 1.0,
  pub face: Face = :near,
  pub widens_lane: Bool = true,
}
  claim if @home is none { @mode == :above and @partner is none } else { @partner != @home }

pub fn Viewpoint.new() -> Viewpoint { Viewpoint {} }

// Moving to the moon that's being watched makes the two change places.
pub fn Viewpoint.stand_on(edit self, moon: Moon) {
  if @partner == moon { @partner = @home }
  @home = moon
  @fit()
  if @mode == :above { @mode = :turning }
}

// Choosing the same moon again stops watching it.
pub fn Viewpoint.watch(edit self, moon: Moon) {
  if @home is none or @home == moon { return }
  @partner = if @partner == moon { none } else { moon }
  @fit()
}

pub fn Viewpoint.visit(edit self, home: Moon, partner: Moon) {
  @mode = :turning
  @home = home
  @partner = if partner == home { none } else { partner }
  @fit()
}

// The pair that's already in view is no lead.
pub fn Viewpoint.leads_among(self, missing: [Relationship]) -> List<Relationship> {
  missing.filter(lead => not @shows(lead))
}

pub fn Viewpoint.follow_lead(edit self, missing: [Relationship]) {
  home = @home else return
  leads = @leads_among(missing)
  lead = leads.first_where(other => other.involves(home)) else (leads.first() else return)

  // She stays on her own moon if it's one of the two.
  if lead.partner == home { @visit(home, lead.home) } else { @visit(lead.home, lead.partner) }
}

pub fn Viewpoint.set_mode(edit self, mode: Mode) {
  if @home is not none { @mode = mode }
  @fit()
}

fn Viewpoint.fit(edit self) { @zoom = 1.0 }

pub fn Viewpoint.zoom_by(edit self, factor: F64, least: F64) {
  @zoom = (@zoom * factor).clamp(least, most_zoom)
}

pub fn Viewpoint.pair(self) -> (Moon, Moon)? { (try @home, try @partner) }

pub fn Viewpoint.has_chosen(self, moon: Moon) -> Bool { @home == moon or @partner == moon }

fn Viewpoint.shows(self, relationship: Relationship) -> Bool {
  @pair() is some((home, partner)) and relationship.joins(home, partner)
}
