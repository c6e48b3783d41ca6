// The form in which the visitor names what a pair of moons is doing.
import icons { Icon }
import ../rules/bond { Bond, Side }
import ../rules/draft { Draft, Kind }
import ../rules/logbook { Entry }
import ../rules/moons { Moon }
import ../rules/ratio { Laps, most_laps }
import ../rules/survey { Relationship }
import ../rules/verdict { Doubt }
import ../rules/words
import ../state/discoveries
import ../state/observer
import ./evidence { Chart }

pub view Naming(home: Moon, partner: Moon) {
  entry = discoveries.book.entry_for(home, partner)

  // The form goes once the pair is logged, and this then takes the focus.
  <div class="outcome" tabindex="-1">
    if entry is some(logged) {
      <Credit entry={logged}/>
    } else {
      <Proposal home={home} partner={partner}/>
    }
  </div>
}

view Credit(entry: Entry) {
  <div class="naming">
    <div class="credit">
      <small><Icon name={icons.check}/>"Logged on day {entry.day.with_commas()}"</small>
      <h3>{words.name(entry.relationship.bond)}</h3>
      <p>{words.sentence(entry.relationship)}</p>
      <p class="aside">{words.real_example(entry.relationship.bond)}</p>
    </div>
    <Chart subject={entry.relationship}/>
  </div>
}

view Proposal(home: Moon, partner: Moon) {
  var refusal: (Bond, Doubt)? = none

  live answers = observer.looking.draft
  live bond = @answers.bond()
  live proposed = Relationship { home, partner, bond: @bond }

  fn submit() {
    if discoveries.propose(@proposed) is :doubted(doubt) { @refusal = (@bond, doubt) }
  }

  <form class="naming" on.submit={submit()}>
    <div class="segmented" role="group" aria-label="Relationship">
      for choice in Kind.all {
        <button
          type="button"
          aria-pressed={choice == @answers.kind}
          on.click={observer.set_draft(Draft { ..@answers, kind: choice })}
        >
          {choice.label}
        </button>
      }
    </div>
    <p class="proposal">
      match @answers.kind {
        none => "Which is {partner.title} drawing? A flower means a rhythm."
        :horseshoe => "They meet, trade lanes and part, without ever passing."
        :tadpole => {
          "{partner.title} is trapped"
          <select
            aria-label="Side"
            value={@answers.side}
            on.change={observer.set_draft(Draft { ..@answers, side: value })}
          >
            for choice in Side.all {
              <option value={choice.name}>{words.preposition(choice)}</option>
            }
          </select>
          "{home.title}."
        }
        :rhythm => {
          "{partner.title} makes"
          <LapsField
            moon={partner}
            laps={@answers.partner_laps}
            on.change={observer.set_draft(Draft { ..@answers, partner_laps: value })}
          />
          "{if @answers.partner_laps == 1 { "lap" } else { "laps" }} to {home.title}'s"
          <LapsField
            moon={home}
            laps={@answers.home_laps}
            on.change={observer.set_draft(Draft { ..@answers, home_laps: value })}
          />
        }
      }
    </p>
    if @answers.kind == :rhythm {
      <p class="aside">
        "Only rhythms with both numbers up to {most_laps} count. See if any levels the line."
      </p>
    }
    <Chart subject={@proposed}/>
    <div class="verdict">
      <button class="primary" disabled={@answers.kind is none}>"Log it"</button>
      <p class="objection" role="status">
        if @refusal is some((refused, doubt)) and refused == @bond {
          {words.objection(@proposed, doubt)}
        }
      </p>
    </div>
  </form>
}

view LapsField(moon: Moon, laps: Laps, on.change: Laps) {
  <select aria-label="{moon.title}'s laps" value={laps} on.change={on.change(value)}>
    for count in 1..=most_laps { <option value="{count}">"{count}"</option> }
  </select>
}
