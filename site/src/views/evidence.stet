// Shows what the record has to say about a pair of moons.
import ../rules/moons { Moon }
import ../rules/plot
import ../rules/record { days_kept }
import ../rules/survey { Relationship }
import ../state/motion

pub view LapCount(home: Moon, partner: Moon) {
  (partner_laps, home_laps) = plot.laps(motion.record.between(home, partner)) else return

  <p class="laps">
    "In {days_kept} days, {partner.title} made " <b>{partner_laps}</b>
    " laps and {home.title} " <b>{home_laps}</b> "."
  </p>
}

pub view Chart(subject: Relationship) {
  live chart = plot.of(motion.record.between(subject.home, subject.partner), subject.bond)

  <figure class="chart" class.held={@chart.is_held} style.--moon={subject.partner.color}>
    <div class="marks" aria-hidden="true">
      for i, mark in @chart.marks key i { <span>{mark}</span> }
    </div>
    <svg
      viewBox="0 0 {plot.width} {plot.height}"
      preserveAspectRatio="none"
      role="img"
      aria-label="The recorded angle over the last {days_kept} days"
    >
      <line x1="0" x2={plot.width} y1={plot.height / 2.0} y2={plot.height / 2.0}/>
      <polyline points={plot.points_text(@chart.points)}/>
    </svg>
    <figcaption>{@chart.summary}</figcaption>
  </figure>
}
