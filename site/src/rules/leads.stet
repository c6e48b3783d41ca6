// The order in which leads are offered.
import ./moons { Moon }
import ./survey { Relationship }

// `began_on` is none until the round's first lead.
pub type Round {
  pub readonly began_on: Moon? = none,
  pub readonly offered: List<Relationship> = [],
}

pub fn Round.new() -> Round { Round {} }

// Chooses one of `leads` for a visitor on `home`. If they've all been offered, it starts again.
pub fn Round.offer(edit self, leads: [Relationship], home: Moon) -> Relationship? {
  if leads.is_empty() { return none }
  if leads.all(lead => @offered.has(lead)) { self = Round() }

  first_moon = @began_on else home
  waiting = leads.filter(lead => not @offered.has(lead))
  next = waiting.first_where(lead => lead.involves(first_moon)) else waiting[0]
  @began_on = first_moon
  @offered.push(next)
  next
}
