// The panel in which the visitor chooses two moons, and says what they do.
import ../rules/moons { Moon }
import ../state/discoveries
import ../state/observer
import ./close_passes { ClosePasses }
import ./evidence { LapCount }
import ./guide { FieldGuide, Leads }
import ./listen { Listen }
import ./naming { Naming }

pub view Observe() {
  <section class="step">
    <h2>"Stand on a moon"</h2>
    <MoonPicker verb="Stand on" chosen={observer.looking.home} on.pick={observer.stand_on(value)}/>
  </section>
  if observer.looking.home is some(home) {
    <section class="step">
      <h2>"Watch another"</h2>
      <MoonPicker
        verb="Watch"
        chosen={observer.looking.partner}
        seen_from={home}
        on.pick={observer.watch(value)}
      />
      <Leads home={home}/>
    </section>
  }
  if observer.looking.pair() is some((home, partner)) {
    <section class="step">
      <header><h2>"Name what you see"</h2><Listen home={home} partner={partner}/></header>
      <LapCount home={home} partner={partner}/>
      <Naming key="{home.name} {partner.name}" home={home} partner={partner}/>
    </section>
    <ClosePasses home={home} partner={partner}/>
  } else {
    <FieldGuide/>
  }
}

view MoonPicker(verb: Str, chosen: Moon?, seen_from: Moon? = none, on.pick: Moon) {
  <div class="moons">
    for moon in Moon.all {
      <button
        class="plain"
        style.--moon={moon.color}
        aria-label="{verb} {moon.title}"
        aria-pressed={moon == chosen}
        class.logged={
          seen_from is some(home) and discoveries.book.entry_for(home, moon) is not none
        }
        disabled={moon == seen_from}
        on.click={on.pick(moon)}
      >
        {moon.title}
      </button>
    }
  </div>
}
