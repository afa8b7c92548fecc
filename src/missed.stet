// Which of the final route's visits no announcement stands for.
import ./verdicts { Announcement }
import ./visits { Visit }

pub fn missed_visits(visits: [Visit], announcements: [Announcement]) -> List<Visit> {
  var by_place = Map<Size, List<Visit>>(), saved = Set<Visit>()
  for visit in visits { by_place.get_or_insert(visit.place, []).push(visit) }
  for said in announcements {
    if saved_by(said, by_place.get(said.place) else continue) is some(visit) { saved.add(visit) }
  }

  visits.filter(visit => not saved.has(visit))
}

// Of the visits to its place, an announcement saves the one that it plays during, or else the one
// that it acts on.
fn saved_by(said: Announcement, visits: [Visit]) -> Visit? {
  played_during(said, visits) else acted_on(said, visits)
}

fn played_during(said: Announcement, visits: [Visit]) -> Visit? {
  latest = try including(visits, said.heard).last()

  // An announcement plays at the end of its reading's leg. A visit that goes on to a later reading
  // is still under way then. But on its last leg the visitor may already have left, and a visit
  // doesn't record that. The verdict does, since it was judged at the end of that leg.
  if said.heard < latest.last or said.verdict.is_visitor_there() { latest } else { none }
}

// If the leg that the guide acts on has several visits, this is the last that the visitor had
// arrived at by then.
fn acted_on(said: Announcement, visits: [Visit]) -> Visit? {
  on_leg = including(visits, said.about)

  // The guide may believe in an arrival while the final route is still approaching. That visit is
  // saved too, since it's announced, if a little early. It's then the only one on the leg, because
  // the visitor would have arrived at any that came before it.
  on_leg.last_where(visit => visit.arrival <= said.about) else on_leg.first()
}

// Those of one place's visits that include a reading. One leg can end a visit and begin the next.
fn including(visits: [Visit], reading: Size) -> [Visit] {
  begun = visits[..visits.partition_point(visit => visit.first <= reading)]
  begun[begun.partition_point(visit => visit.last < reading)..]
}
