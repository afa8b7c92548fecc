// Counts verdicts and missed visits, and picks the wait that does best by them.
import ./guide { Trial }
import ./verdicts { Announcement, Verdict }
import ./visits { Visit }

pub data Counts {
  right: Size = 0,
  wrong: Size = 0,
  late: Size = 0,
  again: Size = 0,
  missed: Size = 0,
}

pub fn Counts.faults(self) -> Int { @wrong + @late + @again + @missed }

fn Counts.add(edit self, verdict: Verdict) {
  match verdict {
    :right => @right += 1
    :wrong => @wrong += 1
    :late => @late += 1
    :again => @again += 1
  }
}

// Each place's counts, over all of these trials.
pub fn by_place(trials: [Trial], place_count: Size) -> List<Counts> {
  claim result.size == place_count
  claim every place, total in result { total.adds_up(trials, place) }

  var totals = List.filled(place_count, Counts {})
  for done, trial in trials {
    invariant every place, total in totals { total.adds_up(trials[..done], place) }

    add_verdicts(edit totals, trial.announcements)
    add_missed(edit totals, trial.missed)
  }

  totals
}

// Whether each count is the sum of the trials' own counts for a place.
pub spec fn Counts.adds_up(self, trials: [Trial], place: Int) -> Bool {
  @right == trials.sum(trial => judged(trial.announcements, place, :right))
    and @wrong == trials.sum(trial => judged(trial.announcements, place, :wrong))
    and @late == trials.sum(trial => judged(trial.announcements, place, :late))
    and @again == trials.sum(trial => judged(trial.announcements, place, :again))
    and @missed == trials.sum(trial => visits_to(trial.missed, place))
}

spec fn judged(announcements: [Announcement], place: Int, verdict: Verdict) -> Int {
  announcements.count(said => said.place == place and said.verdict == verdict)
}

spec fn visits_to(visits: [Visit], place: Int) -> Int {
  visits.count(visit => visit.place == place)
}

fn add_verdicts(edit totals: [Counts], announcements: [Announcement]) {
  claim every place, total in totals { total.has_gained((old totals)[place], announcements, place) }

  for said in announcements { totals[said.place].add(said.verdict) }
}

spec fn Counts.has_gained(self, before: Counts, announcements: [Announcement], place: Int) -> Bool {
  @right == before.right + judged(announcements, place, :right)
    and @wrong == before.wrong + judged(announcements, place, :wrong)
    and @late == before.late + judged(announcements, place, :late)
    and @again == before.again + judged(announcements, place, :again)
    and @missed == before.missed
}

fn add_missed(edit totals: [Counts], missed: [Visit]) {
  claim every place, total in totals {
    total == Counts { ..(old totals)[place], missed: total.missed }
      and total.missed == (old totals)[place].missed + visits_to(missed, place)
  }

  for visit in missed { totals[visit.place].missed += 1 }
}

pub proof fn order_is_ignored(total: Counts, trials: [Trial], shuffled: [Trial], place: Size) {
  require is_permutation(trials, shuffled)
  claim total.adds_up(trials, place) == total.adds_up(shuffled, place)
}

pub fn total(parts: [Counts]) -> Counts {
  // The star goes by these, so no fault may be lost or counted twice.
  claim result.mistakes() == parts.sum(part => part.mistakes())
  claim result.wrong == parts.sum(part => part.wrong)

  Counts {
    right: parts.sum(part => part.right),
    wrong: parts.sum(part => part.wrong),
    late: parts.sum(part => part.late),
    again: parts.sum(part => part.again),
    missed: parts.sum(part => part.missed),
  }
}

// Given the counts of each wait from 0 up, this is the one with the fewest faults. Of those, it has
// the fewest wrong announcements, and is shortest.
pub fn best_wait(by_wait: [Counts]) -> Size? {
  claim (result is none) == by_wait.is_empty()
  claim if result is some(best) {
    best < by_wait.size and every other in 0..by_wait.size { not beats(by_wait, other, best) }
  }

  List
    .filled_by(by_wait.size, wait => Size(wait))
    .min_by(wait => (by_wait[wait].faults(), by_wait[wait].wrong, wait))
}

// The rule for the star. It does its own adding, so that it also checks `faults`.
spec fn beats(by_wait: [Counts], wait: Int, other: Int) -> Bool {
  (some(ours), some(theirs)) = (by_wait.get(wait), by_wait.get(other)) else return false
  if ours.mistakes() != theirs.mistakes() { return ours.mistakes() < theirs.mistakes() }
  if ours.wrong != theirs.wrong { return ours.wrong < theirs.wrong }
  wait < other
}

spec fn Counts.mistakes(self) -> Int { @wrong + @late + @again + @missed }
