// Suggests where to look next.
import ../rules/moons { Moon }
import ../state/discoveries
import ../state/observer
import ./desk
import ./figure { Figure }

table Shape | title: Str  | home: Moon | partner: Moon | meaning: Str {
  horseshoe | "Horseshoe" | :jig       | :reel         | "Two moons share an orbit, and trade lanes whenever they meet."
  tadpole   | "Tadpole"   | :bolero    | :galop        | "A companion is trapped, always ahead or always behind."
  flower    | "Flower"    | :pavane    | :minuet       | "Two moons keep a rhythm, so the trail closes. Each petal is one lap."
}

pub view FieldGuide() {
  <section class="guide">
    <h2>"What to look for"</h2>
    for shape in Shape.all {
      <button
        class="plain plate"
        on.click={
          observer.visit(shape.home, shape.partner)
          desk.show_naming()
        }
      >
        <Figure a={shape.home} b={shape.partner}/>
        <span><b>{shape.title}</b><span>{shape.meaning}</span><small>"Show me one"</small></span>
      </button>
    }
  </section>
}

pub view Leads(home: Moon) {
  live here = discoveries.missing.filter(lead => lead.involves(home))

  <div class="leads">
    <p role="status">
      if not @here.is_empty() {
        "{home.title} has {@here.size.with_noun("relationship", "relationships")} left to find."
      } else if discoveries.findable.any(found => found.involves(home)) {
        "All of {home.title}'s relationships are logged."
      } else {
        "{home.title} keeps time with no other moon."
      }
    </p>
    if not observer.looking.leads_among(discoveries.missing).is_empty() {
      <button
        class="link"
        on.click={
          observer.follow_lead(discoveries.missing)
          desk.show_naming()
        }
      >
        "Give me a lead"
      </button>
    }
  </div>
}
