// Says what the sky is showing, and offers the options that go with it.
import ../rules/camera
import ../rules/horizon
import ../rules/sketch
import ../rules/viewpoint { Viewpoint }
import ../state/motion
import ../state/observer
import ./close_passes { PassNotice }

pub fn describe(looking: Viewpoint) -> Text {
  home = looking.home
    else return "From above, twelve moons go round in dull circles. Pick one, and look again."
  match looking.mode {
    :above => "From above, they're only circles again. Nothing has changed but your point of view."
    :pinned => "The view is pinned to {home.title}, so the planet seems to circle it."
    :turning => "The view is turning with {home.title}'s orbit."
    :surface if looking.face == :near =>
      "You're on {home.title}, where the planet is always overhead."
    :surface => "You're on the far side of {home.title}, where the planet never rises."
  }
}

pub view Caption() {
  // A partner on a round orbit draws only a circle, however well it keeps time.
  live better_home = if observer.looking.mode == :turning
      and observer.looking.pair() is some((home, partner))
      and sketch.is_oval(motion.sky, home)
      and not sketch.is_oval(motion.sky, partner) {
    some(partner)
  } else {
    none
  }

  <p class="caption">{describe(observer.looking)}</p>
  if @better_home is some(moon) {
    <p class="caption">
      "A round orbit like {moon.title}'s draws no petals. "
      <button class="link" on.click={observer.stand_on(moon)}>"Change places"</button>
    </p>
  }
}

pub view ViewOptions() {
  live has_shared_lane = camera.shared_lane(motion.sky, observer.looking) is not none

  <PassNotice/>
  if observer.looking.mode == :surface { <SurfaceOptions/> }
  if @has_shared_lane {
    <label class="option lane">
      <input
        type="checkbox"
        role="switch"
        checked={observer.looking.widens_lane}
        on.change={observer.widen_lane(checked)}
      />
      "Widen this lane 4×"
    </label>
  }
}

view SurfaceOptions() {
  if observer.looking.pair() is some((home, partner)) {
    <p class="range">{horizon.report(motion.sky, home, observer.looking.face, partner)}</p>
  }
  <label class="option">
    <input
      type="checkbox"
      role="switch"
      checked={observer.looking.face == :far}
      on.change={observer.walk_to(if checked { :far } else { :near })}
    />
    "Walk to the far side"
  </label>
}
