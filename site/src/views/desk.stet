// The panel beside the sky.
import widgets/tabs
import ../state/discoveries
import ../state/observer
import ./log { LogPages }
import ./observe { Observe }

type Leaf = observe | logbook

pub view Desk() {
  var leaf = Leaf.observe

  <aside class="desk">
    <tabs.Tabs
      id="desk"
      aria-label="Desk"
      items={Leaf.all}
      selected={@leaf}
      on.select={@leaf = value}
    >
      view label(item) {
        match item {
          :observe => "Observe"
          :logbook => {
            "Logbook "
            <span class="tally">"{discoveries.tally} of {discoveries.findable.size}"</span>
          }
        }
      }
    </tabs.Tabs>
    <tabs.Panel id="desk" class="leaf">
      if discoveries.is_unreadable {
        <p class="alert warning" role="alert">
          "Your saved logbook can't be read. The next relationship that you log will replace it."
        </p>
      }
      if discoveries.left_out > 0 {
        entries = discoveries.left_out.with_noun("saved entry was", "saved entries were")
        <p class="alert warning" role="alert">"{entries} left out of your logbook."</p>
      }
      if discoveries.missing.is_empty() {
        <div class="credit">
          <h3>"The dance card is full"</h3>
          <p>"You've found every relationship in the system. Only Hora dances alone."</p>
        </div>
      }
      match @leaf {
        :observe => <Observe/>
        :logbook => <LogPages
          on.visit={
            observer.visit(value.home, value.partner)
            @leaf = :observe
          }
        />
      }
    </tabs.Panel>
  </aside>
}
