// Runs the guide on one walk, with the same wait at every place.
import ./counts
import ./guide { Replay, Trial }
import ./matching { Matching }
import ./models { tally }
import ./park { Wait }
import ./verdicts { Verdict }
import ./visits { Ranges }
import ./walks { Walk }

pub fn replay_of(matching: Matching) -> Replay {
  Replay(Walk("only.walk", matching), Frozen.of(Ranges(matching.area)))
}

pub fn try_wait(matching: Matching, wait: Wait) -> Trial { replay_of(matching).try_wait(wait) }

pub fn starred(matching: Matching) -> Size? {
  counts.best_wait(
    List.filled_by(matching.steps.size, wait => tally(try_wait(matching, :readings(wait))))
  )
}

// This and the two below take a wait in readings.
pub fn verdicts_of(matching: Matching, wait: Size) -> List<Verdict> {
  try_wait(matching, :readings(wait)).announcements.map(announcement => announcement.verdict)
}

// Each verdict with the reading that it plays at, counting from 1 as the screen does.
pub fn played(matching: Matching, wait: Size) -> List<(Int, Verdict)> {
  try_wait(matching, :readings(wait)).announcements
    .map(announcement => (announcement.heard + 1, announcement.verdict))
}

// The reading at which each missed visit arrives, counting from 1.
pub fn missed_readings(matching: Matching, wait: Size) -> List<Int> {
  try_wait(matching, :readings(wait)).missed.map(visit => visit.arrival + 1)
}
