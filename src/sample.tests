import ./counts { Counts }
import ./hindsight
import ./models { tally }
import ./trials { try_wait }

test "the final route takes the trails that the sample walk was made up along" {
  sample = matched(Settings {})
  var names = sample.final_route().map(leg => {
    if leg.last() is some(point) { sample.area.trail_name(point) } else { "none" }
  })

  names.dedup()
  expect names.join(", ")
    == "Creek Trail, Ridge Trail, Zigzag, Meadow Loop, none, Meadow Loop, Quarry Spur, Creek Trail"
}

test "the sample has an overturned guess and both kinds of gap" {
  sample = matched(Settings {})
  expect hindsight.Review(sample, sample.final_route()).overturned[17] == [13, 14, 15, 16]
  expect sample.steps.count(step => step.join is :unreachable) == 1
  expect sample.steps.count(step => step.join is :off_trail) == 4
}

test "the sample's guide needs to wait three readings" {
  sample = matched(Settings {})
  by_wait = List.filled_by(61, wait => tally(try_wait(sample, :readings(wait))))
  expect by_wait[0].wrong == 1 and by_wait[3].faults() == 0 and by_wait[8].late == 3
  expect counts.best_wait(by_wait) == 3
}

test "the sample has just these overturns, gaps and totals" {
  sample = matched(Settings {})
  var overturns = List<(Int, Int)>(), gaps = List<Int>()
  for reading, guesses in hindsight.Review(sample, sample.final_route()).overturned {
    if not guesses.is_empty() { overturns.push((reading + 1, guesses.size)) }
    if sample.steps[reading].is_split() { gaps.push(reading + 1) }
  }

  expect overturns == [(14, 8), (18, 4), (40, 1), (51, 1)] and gaps == [58, 59, 60, 61, 78]
  expect tally(try_wait(sample, :readings(0))) == Counts { right: 3, wrong: 1 }
  expect tally(try_wait(sample, :readings(3))) == Counts { right: 3 }
}
