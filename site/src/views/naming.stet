// The form in which the visitor names what a pair of moons is doing.
import icons { Icon }
import ../rules/bond { Bond, Side }
import ../rules/logbook { Entry }
import ../rules/moons { Moon }
import ../rules/ratio { Laps, Ratio, most_laps }
import ../rules/survey { Relationship }
import ../rules/verdict { Doubt }
import ../rules/words
import ../state/discoveries
import ./evidence { Chart }

table Kind  | label: Str {
  horseshoe | "Horseshoe"
  tadpole   | "Tadpole"
  rhythm    | "Rhythm"
}

pub view Naming(home: Moon, partner: Moon) {
  entry = discoveries.book.entry_for(home, partner)

  // The form goes once the pair is logged, and this then takes the focus.
  <div class="outcome" tabindex="-1">
    if entry is some(logged) {
      <Credit entry={logged}/>
    } else {
      <Proposal home={home} partner={partner}/>
    }
  </div>
}

view Credit(entry: Entry) {
  <div class="naming">
    <div class="credit">
      <small><Icon name={icons.check}/>"Logged on day {entry.day.with_commas()}"</small>
      <h3>{words.name(entry.relationship.bond)}</h3>
      <p>{words.sentence(entry.relationship)}</p>
      <p class="aside">{words.real_example(entry.relationship.bond)}</p>
    </div>
    <Chart subject={entry.relationship}/>
  </div>
}

view Proposal(home: Moon, partner: Moon) {
  var kind: Kind? = none
  var side = Side.ahead
  var partner_laps: Laps = 1
  var home_laps: Laps = 1
  var refusal: (Bond, Doubt)? = none

  // Until a kind is chosen, the chart shows the plain angle between the moons, as for a horseshoe.
  live bond: Bond = match @kind {
    none | :horseshoe => :horseshoe
    :tadpole => :tadpole(@side)
    :rhythm => :rhythm(Ratio(@partner_laps, @home_laps))
  }

  live proposed = Relationship { home, partner, bond: @bond }

  fn submit() {
    if discoveries.propose(@proposed) is :doubted(doubt) { @refusal = (@bond, doubt) }
  }

  <form class="naming" on.submit={submit()}>
    <div class="segmented" role="group" aria-label="Relationship">
      for choice in Kind.all {
        <button type="button" aria-pressed={choice == @kind} on.click={@kind = choice}>
          {choice.label}
        </button>
      }
    </div>
    <p class="proposal">
      match @kind {
        none => "Which is {partner.title} drawing? A flower means a rhythm."
        :horseshoe => "They meet, trade lanes and part, without ever passing."
        :tadpole => {
          "{partner.title} is trapped"
          <select aria-label="Side" value={edit @side}>
            for choice in Side.all {
              <option value={choice.name}>{words.preposition(choice)}</option>
            }
          </select>
          "{home.title}."
        }
        :rhythm => {
          "{partner.title} makes"
          <LapsField moon={partner} laps={edit @partner_laps}/>
          "{if @partner_laps == 1 { "lap" } else { "laps" }} to {home.title}'s"
          <LapsField moon={home} laps={edit @home_laps}/>
        }
      }
    </p>
    if @kind == :rhythm {
      <p class="aside">"Try numbers until the line stops sloping."</p>
    }
    <Chart subject={@proposed}/>
    <div class="verdict">
      <button class="primary" disabled={@kind is none}>"Log it"</button>
      <p class="objection" role="status">
        if @refusal is some((refused, doubt)) and refused == @bond {
          {words.objection(@proposed, doubt)}
        }
      </p>
    </div>
  </form>
}

view LapsField(moon: Moon, edit laps: Laps) {
  <select aria-label="{moon.title}'s laps" value={edit @laps}>
    for count in 1..=most_laps { <option value="{count}">"{count}"</option> }
  </select>
}
