// Which of the final route's visits no announcement stands for.
import ./verdicts { Announcement }
import ./visits { Visit }

pub fn missed_visits(visits: [Visit], announcements: [Announcement]) -> List<Visit> {
  var by_place = Map<Size, List<Visit>>(), saved = Set<Visit>()
  for visit in visits { by_place.get_or_insert(visit.place, []).push(visit) }
  for said in announcements {
    if saved_by(said, by_place.get(said.place) else continue) is some(visit) { saved.add(visit) }
  }

  visits.filter(visit => not saved.has(visit))
}

// Of the visits to its place, an announcement saves the one that it plays during. If there's none,
// it saves the one that it acts on, or of several, the last that the visitor had arrived at by
// then.
fn saved_by(said: Announcement, visits: [Visit]) -> Visit? {
  // The visitor may have left on the way to the visit's last reading.
  if including(visits, said.heard).last() is some(latest)
      and (said.heard < latest.last or said.verdict is :right | :again) {
    return latest
  }

  acted_on = including(visits, said.about)
  acted_on.last_where(visit => visit.arrival <= said.about) else acted_on.first()
}

// Those of one place's visits that include a reading. One leg can end a visit and begin the next.
fn including(visits: [Visit], reading: Size) -> [Visit] {
  begun = visits[..visits.partition_point(visit => visit.first <= reading)]
  begun[begun.partition_point(visit => visit.last < reading)..]
}
