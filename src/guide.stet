// What the guide would announce after a given wait, and how that compares with the final route.
import ./missed { missed_visits }
import ./park { Wait }
import ./verdicts { Announcement, announce }
import ./visits { Ranges, Visit }
import ./waiting { trusted_legs }
import ./walks { Walk }

// `missed` has the final route's visits that were never announced.
pub data Trial { announcements: List<Announcement>, missed: List<Visit> }

pub fn Trial.heard_at(self, reading: Size) -> List<Announcement> {
  @announcements.filter(announcement => announcement.heard == reading)
}

pub fn Trial.missed_at(self, reading: Size) -> List<Visit> {
  @missed.filter(visit => visit.arrival == reading)
}

// The readings at which a place is missed, or has an announcement that isn't right.
pub fn Trial.faults_of(self, place: Size) -> List<Size> {
  faulty = @announcements.filter(said => said.place == place and said.verdict is not :right)
  missed = @missed.filter(visit => visit.place == place)
  faulty.map(said => said.heard) + missed.map(visit => visit.arrival)
}

// A walk, with all that doesn't depend on the wait worked out once.
pub type Replay { walk: Walk, ranges: Frozen<Ranges>, visits: List<Visit> }

pub fn Replay.new(walk: Walk, ranges: Frozen<Ranges>) -> Replay {
  Replay { walk, ranges, visits: ranges.visits(walk.final_route.value) }
}

// Replays the walk with a guide that waits this long before it trusts a position.
pub fn Replay.try_wait(self, wait: Wait) -> Trial {
  steps = @walk.matching.steps
  supposed = @ranges.visits(trusted_legs(steps, wait))
  @trial_of(announce(supposed, wait, @ranges, steps, @walk.final_route.value))
}

// The trial in which just these announcements play. Those that play together go in order of
// arrival.
pub fn Replay.trial_of(self, announcements: [Announcement]) -> Trial {
  claim every said: Announcement { result.announcements.has(said) == announcements.has(said) }

  Trial {
    announcements: announcements.sorted_by(
      said => (said.heard, said.about, said.along, said.place)
    ),
    missed: missed_visits(@visits, announcements),
  }
}
