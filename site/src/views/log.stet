// The logbook's pages.
import widgets/dialog
import ../rules/logbook { Entry }
import ../rules/survey { Relationship }
import ../rules/trips
import ../rules/words
import ../state/discoveries
import ../state/motion
import ./figure { Figure }
import ./trip_button { TripButton }

pub view LogPages(on.visit: Relationship) {
  if discoveries.can_undo_erase {
    <button class="small" on.click={discoveries.undo_erase()}>"Undo erase"</button>
  }
  if discoveries.book.entries.is_empty() {
    <p class="aside">
      "Nothing is logged yet. Stand on a moon, watch another, and name what you see."
    </p>
    return
  }

  <ol class="entries">
    for entry in discoveries.book.entries.reversed()
        key "{entry.relationship.home.name} {entry.relationship.partner.name}" {
      <li><EntryCard entry={entry} on.visit={on.visit(entry.relationship)}/></li>
    }
  </ol>
  <button class="ghost small" on.click={ask_to_erase()}>"Start a new logbook"</button>
}

view EntryCard(entry: Entry, on.visit) {
  // Showing the pair closes the logbook, and a button that has gone can't submit its trip.
  action visit_after_submitting() {
    skip if running

    _ = await Window.next_frame()
    await on.visit()
  }

  <button class="plain plate" on.click={on.visit()}>
    <Figure a={entry.relationship.home} b={entry.relationship.partner}/>
    <span>
      <b>{words.name(entry.relationship.bond)}</b>
      <span>{words.sentence(entry.relationship)}</span>
      <small>"Day {entry.day.with_commas()} · See it again"</small>
    </span>
  </button>
  if trips.is_in_range(entry.day, motion.latest_day) {
    <TripButton trip={:day(entry.day)} class="small" on.click={visit_after_submitting()}>
      "Go to day {entry.day.with_commas()}"
    </TripButton>
  }
}

action ask_to_erase() {
  skip if running

  if await dialog.confirm(
    "Erase everything in your logbook?",
    detail: "You can undo this until you reload or leave the page.",
    accept: "Erase",
    is_destructive: true,
  ) {
    discoveries.erase()
  }
}
