import ./sky { Sky }

test "standing on the watched moon swaps the two, and keeps the kind of view" {
  var viewpoint = Viewpoint()
  viewpoint.stand_on(:jig)
  viewpoint.watch(:reel)
  viewpoint.set_mode(:pinned)
  viewpoint.stand_on(:reel)
  expect viewpoint.pair() == some((Moon.reel, Moon.jig)) and viewpoint.mode == :pinned
}

test "nothing can be watched or followed until there's a moon to stand on" {
  var viewpoint = Viewpoint()
  viewpoint.watch(:reel)
  viewpoint.set_mode(:turning)
  expect viewpoint == Viewpoint()
}

// A few moons, so that a visitor often picks a lead's pair for herself. Jig has no relationship.
type Few = Moon where it is :jig | :polka | :bolero | :galop | :tango

const few_pairs: List<(Moon, Moon)> = [
  (:bolero, :polka), (:galop, :polka), (:galop, :bolero), (:tango, :polka), (:tango, :galop),
]

type Step = leads(u8) | stand_on(Few) | watch(Few) | visit(Few, Few) | set_mode(Mode) | log | erase

test "whatever she does between leads, a round offers each once, and her moon's first" (
  start: Few,
  steps: List<Step>,
) {
  all = few_pairs.map(((home, partner)) => Relationship { home, partner, bond: :horseshoe })
  var viewpoint = Viewpoint(), missing = copy all
  viewpoint.stand_on(start)

  // What this round has yet to offer, whether or not it's been logged.
  var waiting = copy all, began_on: Moon = start
  for step in steps {
    before = viewpoint.home
    match step {
      :leads(count) => for _ in 0..=count % 6 {
        possible = missing.filter(pair => not is_in_view(viewpoint, pair))
        expect viewpoint.leads_among(missing) == possible
        if possible.is_empty() { break }
        if not possible.any(pair => waiting.has(pair)) {
          waiting = copy all
          began_on = viewpoint.home else panic("she's on no moon")
        }

        due = possible.filter(pair => waiting.has(pair))
        viewpoint.follow_lead(missing)
        shown = due.filter(pair => is_in_view(viewpoint, pair))
        expect shown.size == 1
        expect shown[0].involves(began_on) == due.any(pair => pair.involves(began_on))
        waiting.retain(pair => pair != shown[0])
      }
      :stand_on(moon) => viewpoint.stand_on(moon)
      :watch(moon) => viewpoint.watch(moon)
      :visit(home, partner) => viewpoint.visit(home, partner)
      :set_mode(mode) => viewpoint.set_mode(mode)
      :log => missing.retain(pair => not is_in_view(viewpoint, pair))
      :erase => missing = copy all
    }

    if step is not :leads(_) and viewpoint.home is some(home) and home != before {
      waiting = copy all
      began_on = home
    }
  }
}

fn is_in_view(viewpoint: Viewpoint, pair: Relationship) -> Bool {
  viewpoint.has_chosen(pair.home) and viewpoint.has_chosen(pair.partner)
}

test "from any two moons, as many leads as there are pairs left reach them all" (logged: List<u8>) {
  set_time_limit(120s)
  var missing = survey.relationships_in(Sky().record)
  for at in logged {
    if missing.size > 2 { _ = missing.remove(Int(at) % missing.size) }
  }

  for home in Moon.all {
    for partner in Moon.all {
      var viewpoint = Viewpoint(), unseen = copy missing
      viewpoint.visit(home, partner)
      for _ in missing {
        viewpoint.follow_lead(missing)
        unseen.retain(pair => not is_in_view(viewpoint, pair))
      }

      expect unseen.is_empty()
    }
  }
}
