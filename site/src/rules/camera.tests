import ./viewpoint { Mode }

fn from(home: Moon, mode: Mode) -> Viewpoint {
  var viewpoint = Viewpoint()
  viewpoint.stand_on(home)
  viewpoint.set_mode(mode)
  viewpoint
}

// Lets the sky run for four seconds, by when the camera has settled.
fn settle(edit camera: Camera, edit sky: Sky, viewpoint: Viewpoint, frames: Int = 80) {
  for _ in 0..frames {
    sky.run(0.05)
    camera.follow(sky, viewpoint, 0.05)
  }
}

fn trail(viewpoint: Viewpoint, moon: Moon) -> List<Vector> {
  var sky = Sky(), camera = Camera()

  // The camera is caught on its way somewhere else, which mustn't leave a trace.
  settle(edit camera, edit sky, from(:polka, :turning), frames: 3)
  settle(edit camera, edit sky, viewpoint)
  frames = camera.frames(sky)
  List.filled_by(frames.size, age => camera.place(sky.seen(moon, age), frames[age]))
}

test "a pinned moon stays in the middle of the view" {
  moon = Moon.all[each(0..12)]
  expect trail(from(moon, :pinned), moon).all(point => point.length() < 0.0001)
}

test "a turning view holds its moon straight below the planet" {
  moon = Moon.all[each(0..12)]
  expect trail(from(moon, :turning), moon).all(point => point.x.abs() < 0.0001 and point.y < 0.0)
}

test "from Jig, Reel's trail goes everywhere round the orbit but past Jig" {
  points = trail(from(:jig, :turning), :reel)
  expect points.all(point => point.y > 0.0 or point.x.abs() > 0.3)
  expect points.any(point => point.x > 0.9) and points.any(point => point.x < -0.9)
}

test "from Bolero, Galop stays on the leading side and Conga on the trailing side" {
  expect trail(from(:bolero, :turning), :galop).all(point => point.x > 1.0)
  expect trail(from(:bolero, :turning), :conga).all(point => point.x < -1.0)
}

fn radial_width(points: [Vector]) -> F64 {
  radii = points.map(point => point.length())
  (radii.max() else 0.0) - (radii.min() else 0.0)
}

test "a shared lane is drawn about four times as wide" {
  var true_scale = from(:jig, :turning)
  true_scale.widens_lane = false
  widened = radial_width(trail(from(:jig, :turning), :reel))
  expect (widened / radial_width(trail(true_scale, :reel))).is_near(4.0, 0.25)
}

test "only the moons that share an orbit have a lane to widen" {
  sky = Sky()
  sharing = Moon.all.filter(moon => shared_lane(sky, from(moon, :turning)) is not none)
  expect sharing == [:jig, :reel, :bolero, :galop, :conga]
}

// Whether the whole of these moons' trails is in view, once the camera has settled.
fn shows(sky: Sky, viewpoint: Viewpoint, moons: [Moon]) -> Bool {
  var camera = Camera()
  camera.follow(sky, viewpoint, 0.0, is_instant: true)
  frames = camera.frames(sky)
  every moon in moons {
    every age, frame in frames {
      camera.place(sky.seen(moon, age), frame).length() <= camera.reach
    }
  }
}

test "from Bolero's widened lane, Waltz stays in view" {
  var viewpoint = from(:bolero, :turning)
  viewpoint.watch(:waltz)
  expect shows(Sky(), viewpoint, [:waltz])
}

test "every view fits the chosen moons, and zooms out to fit them all" {
  set_time_limit(120s)
  sky = Sky()
  (mode, widens_lane): (Mode, Bool) =
    each((:above, true), (:pinned, true), (:turning, true), (:turning, false))
  for home in Moon.all {
    for partner in Moon.all {
      var viewpoint = from(home, mode)
      viewpoint.widens_lane = widens_lane
      viewpoint.watch(partner)
      expect shows(sky, viewpoint, [home, partner])
      viewpoint.zoom_by(0.0, least_zoom(sky, viewpoint))
      expect viewpoint.zoom <= 1.0 and shows(sky, viewpoint, Moon.all)
    }
  }
}

test "after a trip the moon is still on its pin, and the view isn't left spinning" {
  var sky = Sky(), camera = Camera()
  camera.follow(sky, from(:jig, :turning), 0.0, is_instant: true)
  sky.go_to(500 * 48 + 13)
  camera.follow(sky, from(:jig, :turning), 0.016, is_paused: true)
  expect camera.place(sky.now(:jig), camera.frames(sky)[0]).x.abs() < 0.0001
  expect camera.spin.abs() < 0.0001
}

type Move = zoom_in | zoom_out | nudge_in | nudge_out | fit | watch(Moon) | leap(u8)

test "however she zooms, a view that rides on her moon has it in sight at every frame" (
  home: Moon,
  is_pinned: Bool,
  widens_lane: Bool,
  moves: [Move; 8],
) {
  set_time_limit(120s)
  var sky = Sky(), camera = Camera()
  var viewpoint = from(home, if is_pinned { :pinned } else { :turning })
  viewpoint.widens_lane = widens_lane
  camera.follow(sky, viewpoint, 0.0, is_instant: true)
  for move in moves {
    least = least_zoom(sky, viewpoint)
    match move {
      :zoom_in => viewpoint.zoom_by(2.0, least)
      :zoom_out => viewpoint.zoom_by(0.5, least)
      :nudge_in => viewpoint.zoom_by(1.1, least)
      :nudge_out => viewpoint.zoom_by(0.9, least)
      :fit => viewpoint.set_mode(viewpoint.mode)
      :watch(partner) => viewpoint.watch(partner)
      :leap(ticks) => sky.go_to(sky.ticks + ticks)
    }

    // The camera hasn't settled by the next move.
    for _ in 0..3 {
      sky.run(0.3)
      camera.follow(sky, viewpoint, 0.1)
      expect camera.place(sky.now(home), camera.frames(sky)[0]).length() <= camera.reach
    }
  }
}

test "zooming in slides a turning view without bending a trail, and zooming out doesn't slide it" {
  fitted = from(:tango, :turning)
  var zoomed = copy fitted
  factor = each(0.9, 1.5, 4.0)
  zoomed.zoom_by(factor, 0.5)
  (before, after) = (trail(fitted, :samba), trail(zoomed, :samba))
  slide = after[0] - before[0]
  expect (slide.length() > 0.0001) == (factor > 1.0)
  expect every age, point in before { (point + slide - after[age]).length() < 0.0001 }
}
