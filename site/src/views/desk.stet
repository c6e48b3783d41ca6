// The panel beside the sky.
import browser
import widgets/tabs
import ../state/discoveries
import ../state/observer
import ./log { LogPages }
import ./observe { Observe }

type Leaf = observe | logbook

var leaf = Leaf.observe

// Brings the naming step into sight, from the row of leads down to the kinds or the logged name.
pub action show_naming() {
  restart if running

  @leaf = :observe
  await next_draw()
  panel = document.element(".leaf").get_bounding_client_rect()
  first = document.element(".leads")
  last = document.element(".naming :is(.segmented, h3)")
  if first.get_bounding_client_rect().top < panel.top
      or last.get_bounding_client_rect().bottom > panel.bottom {
    first.scroll_into_view(block: :start)
  }
}

pub view Desk() {
  <aside class="desk">
    <tabs.Tabs
      id="desk"
      aria-label="Desk"
      items={Leaf.all}
      selected={@leaf}
      on.select={@leaf = value}
    >
      view label(item) {
        match item {
          :observe => "Observe"
          :logbook => {
            "Logbook "
            <span class="tally">"{discoveries.tally} of {discoveries.findable.size}"</span>
          }
        }
      }
    </tabs.Tabs>
    <tabs.Panel id="desk" class="leaf">
      if discoveries.is_unreadable {
        <p class="alert warning" role="alert">
          "Your saved logbook can't be read. The next relationship that you log will replace it."
        </p>
      }
      if discoveries.left_out > 0 {
        entries = discoveries.left_out.with_noun("saved entry was", "saved entries were")
        <p class="alert warning" role="alert">"{entries} left out of your logbook."</p>
      }
      if discoveries.missing.is_empty() {
        <div class="credit">
          <h3>"The dance card is full"</h3>
          <p>"You've found every relationship in the system. Only Hora dances alone."</p>
        </div>
      }
      match @leaf {
        :observe => <Observe/>
        :logbook => <LogPages
          on.visit={
            observer.visit(value.home, value.partner)
            show_naming()
          }
        />
      }
    </tabs.Panel>
  </aside>
}
