// How near the line of sight from one moon to another comes to the planet's center.
fn clearance(from: Vector, to: Vector) -> F64 {
  List.filled_by(501, step => (from + (to - from) * (F64(step) / 500.0)).length()).min()
    else panic("the line has points")
}

test "from any moon, those that can be tapped are those that can be seen" {
  var sky = Sky(), hidden = 0
  home = Moon.all[each(0..12)]
  for _ in 0..200 {
    sky.run(0.13)
    for face in Face.all {
      scene = Scene { sky, home, face, pole: Vector {}, arch: 340.0, sun: 0.0, shadow: 0.0 }
      tappable = scene.targets().map(target => target.moon)
      for moon in Moon.all.filter(moon => moon != home) {
        radii = clearance(sky.now(home).position(), sky.now(moon).position()) / planet_radius

        // In between, a moon's edge may show past the planet's.
        if radii > 1.01 { expect tappable.has(moon) == scene.sight(moon).is_up() }
        if radii < 0.7 {
          expect not tappable.has(moon)
          hidden += 1
        }
      }
    }
  }

  expect hidden > 0
}
