// The visitor's viewpoint. package.stet keeps it from the motion, and lets only the views use it.
import ../rules/draft { Draft }
import ../rules/horizon { Face }
import ../rules/moons { Moon }
import ../rules/survey { Relationship }
import ../rules/viewpoint { Mode, Viewpoint }

pub var looking = Viewpoint()

pub fn stand_on(moon: Moon) { @looking.stand_on(moon) }
pub fn watch(moon: Moon) { @looking.watch(moon) }
pub fn visit(home: Moon, partner: Moon) { @looking.visit(home, partner) }
pub fn follow_lead(missing: [Relationship]) { @looking.follow_lead(missing) }
pub fn set_draft(draft: Draft) { @looking.set_draft(draft) }
pub fn set_mode(mode: Mode) { @looking.set_mode(mode) }
pub fn walk_to(face: Face) { @looking.face = face }
pub fn widen_lane(is_wanted: Bool) { @looking.widens_lane = is_wanted }
pub fn zoom_by(factor: F64, least: F64) { @looking.zoom_by(factor, least) }

// From above, a tap chooses where to stand. Once the visitor is on a moon, it chooses what to
// watch.
pub fn tap(moon: Moon) {
  if @looking.mode == :above { stand_on(moon) } else { watch(moon) }
}
