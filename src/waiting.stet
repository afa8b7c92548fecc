// When a wait ends, and where the guide then believes that the visitor was.
import ./matching { Route, Step }
import ./park { Amount, Wait }

// The reading at which the guide acts on the reading `about`, or none if the walk ends first.
// Seconds go by the readings' own times, since the walk's average rate depends on its future.
pub fn wait_end(steps: [Step], about: Size, wait: Wait) -> Size? {
  require about < steps.size

  // The guide never acts too soon, and never waits past a reading at which it could have acted.
  claim if result is some(end) { about <= end and has_waited(steps, about, end, wait) }
  claim if is_in_order(steps) {
    every now in about..(result else steps.size) { not has_waited(steps, about, now, wait) }
  }

  start = Int(steps[about].reading.seconds)
  ahead = match wait {
    :readings(count) => count
    :seconds(seconds) =>
      steps[about..].partition_point(step => step.reading.seconds - start < seconds)
  }

  if ahead < steps.size - about { about + ahead } else { none }
}

spec fn has_waited(steps: [Step], about: Int, now: Int, wait: Wait) -> Bool {
  (some(first), some(last)) = (steps.get(about), steps.get(now)) else return false
  match wait {
    :readings(count) => now - about >= count
    :seconds(seconds) => Int(last.reading.seconds) - Int(first.reading.seconds) >= seconds
  }
}

spec fn is_in_order(steps: [Step]) -> Bool {
  every later in 0..steps.size {
    every earlier in 0..later {
      steps[earlier].reading.seconds <= steps[later].reading.seconds
    }
  }
}

// If a wait ends at `now`, it does so on any walk that's the same until then.
pub proof fn waits_ignore_the_future(
  steps: [Step],
  other: [Step],
  about: Size,
  now: Size,
  wait: Wait,
) {
  require is_in_order(steps), is_in_order(other), about <= now < min(steps.size, other.size)
  require every index in 0..=now { steps[index].reading == other[index].reading }
  claim (wait_end(steps, about, wait) == now) == (wait_end(other, about, wait) == now)
}

// On an evenly spaced walk, a wait in seconds is as many readings as cover it, rounded up.
pub proof fn seconds_round_up(steps: [Step], about: Size, seconds: Amount, interval: Int) {
  require about < steps.size, interval > 0
  require every index, step in steps {
    step.reading.seconds == steps[0].reading.seconds + index * interval
  }

  claim wait_end(steps, about, :seconds(seconds))
    == wait_end(steps, about, :readings(seconds.ceil_div(interval)))
}

// The leg to each reading, as it looked when its wait ended. The guide can't know that the walk is
// about to end, so it never gets to trust those that it's still waiting on.
pub fn trusted_legs(steps: [Step], wait: Wait) -> Route {
  // From `about` to `now`, these are the ranks in the best explanation so far.
  var ranks = List<Size?>.filled(steps.size, none), legs = Route()
  for about in 0..steps.size {
    now = wait_end(steps, about, wait) else break

    // Once it meets the previous best explanation, the two are the same all the way back.
    var rank: Size = 0
    for reading in reverse about..now + 1 {
      if ranks[reading] == rank { break }
      ranks[reading] = rank
      rank = steps[reading].rank_before(rank)
    }

    trusted = ranks[about] else panic("the explanation was traced this far back")
    candidates = steps[about].candidates
    legs.push(if candidates.is_empty() { [] } else { candidates[trusted].leg })
  }

  legs
}
