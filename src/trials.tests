// Runs the guide on one walk, with the same wait at every place.
import ./counts
import ./guide { Replay, Trial }
import ./matching { Matching }
import ./models { tally }
import ./park { Wait }
import ./visits { Ranges }

pub fn try_wait(matching: Matching, wait: Wait) -> Trial {
  Replay(Frozen.of(matching), Frozen.of(Ranges(matching.area))).try_wait(wait)
}

pub fn starred(matching: Matching) -> Size? {
  counts.best_wait(
    List.filled_by(matching.steps.size, wait => tally(try_wait(matching, :readings(wait))))
  )
}
