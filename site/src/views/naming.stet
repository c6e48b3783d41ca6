// The form in which the visitor names what a pair of moons is doing.
import ../rules/bond { Bond, Side }
import ../rules/moons { Moon }
import ../rules/ratio { Laps, Ratio, most_laps }
import ../rules/survey { Relationship }
import ./evidence { Chart }

table Kind  | label: Str {
  horseshoe | "Horseshoe"
  tadpole   | "Tadpole"
  rhythm    | "Rhythm"
}

pub view Naming(home: Moon, partner: Moon) {
  var kind = Kind.horseshoe
  var side = Side.ahead
  var partner_laps: Laps = 1
  var home_laps: Laps = 1

  live bond: Bond = match @kind {
    :horseshoe => :horseshoe
    :tadpole => :tadpole(@side)
    :rhythm => :rhythm(Ratio(@partner_laps, @home_laps))
  }

  live proposed = Relationship { home, partner, bond: @bond }

  <form class="naming">
    <div class="segmented" role="group" aria-label="Relationship">
      for choice in Kind.all {
        <button type="button" aria-pressed={choice == @kind} on.click={@kind = choice}>
          {choice.label}
        </button>
      }
    </div>
    <p class="proposal">
      match @kind {
        :horseshoe => "They meet, trade lanes and part, without ever passing."
        :tadpole => {
          "{partner.title} is trapped"
          <select aria-label="Side" value={edit @side}>
            <option value="ahead">"ahead of"</option>
            <option value="behind">"behind"</option>
          </select>
          "{home.title}."
        }
        :rhythm => {
          "{partner.title} makes"
          <LapsField moon={partner} laps={edit @partner_laps}/>
          "{if @partner_laps == 1 { "lap" } else { "laps" }} to {home.title}'s"
          <LapsField moon={home} laps={edit @home_laps}/>
        }
      }
    </p>
    <Chart subject={@proposed}/>
  </form>
}

view LapsField(moon: Moon, edit laps: Laps) {
  <select aria-label="{moon.title}'s laps" value={edit @laps}>
    for count in 1..=most_laps { <option value="{count}">"{count}"</option> }
  </select>
}
