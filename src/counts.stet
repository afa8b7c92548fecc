// Counts verdicts and missed visits, and picks the wait that does best by them.
import ./guide { Trial, Verdict }

pub data Counts {
  right: Size = 0,
  wrong: Size = 0,
  late: Size = 0,
  again: Size = 0,
  missed: Size = 0,
}

pub fn Counts.faults(self) -> Int { @wrong + @late + @again + @missed }

fn Counts.add(edit self, verdict: Verdict) {
  match verdict {
    :right => @right += 1
    :wrong => @wrong += 1
    :late => @late += 1
    :again => @again += 1
  }
}

// Each place's counts, over all of these trials.
pub fn by_place(trials: [Trial], place_count: Size) -> List<Counts> {
  var totals = List.filled(place_count, Counts {})
  for trial in trials {
    for said in trial.announcements { totals[said.place].add(said.verdict) }
    for visit in trial.missed { totals[visit.place].missed += 1 }
  }

  totals
}

pub fn total(parts: [Counts]) -> Counts {
  Counts {
    right: parts.sum(part => part.right),
    wrong: parts.sum(part => part.wrong),
    late: parts.sum(part => part.late),
    again: parts.sum(part => part.again),
    missed: parts.sum(part => part.missed),
  }
}

// Given the counts of each wait from 0 up, this is the one with the fewest faults. Of those, it has
// the fewest wrong announcements, and is shortest.
pub fn best_wait(by_wait: [Counts]) -> Size? {
  claim (result is none) == by_wait.is_empty()
  claim if result is some(best) {
    best < by_wait.size and every other in 0..by_wait.size { not beats(by_wait, other, best) }
  }

  List
    .filled_by(by_wait.size, wait => Size(wait))
    .min_by(wait => (by_wait[wait].faults(), by_wait[wait].wrong, wait))
}

// The rule for the star. It does its own adding, so that it also checks `faults`.
spec fn beats(by_wait: [Counts], wait: Int, other: Int) -> Bool {
  (some(ours), some(theirs)) = (by_wait.get(wait), by_wait.get(other)) else return false
  if ours.mistakes() != theirs.mistakes() { return ours.mistakes() < theirs.mistakes() }
  if ours.wrong != theirs.wrong { return ours.wrong < theirs.wrong }
  wait < other
}

spec fn Counts.mistakes(self) -> Int { @wrong + @late + @again + @missed }
