import ./fixtures
import ./guide
import ./hindsight

test "the final route takes the trails that the sample walk was made up along" {
  sample = matched(Settings {})
  var names = sample.final_route().map(leg => {
    if leg.last() is some(point) { sample.area.trail_name(point) } else { "none" }
  })

  names.dedup()
  expect names.join(", ")
    == "Creek Trail, Ridge Trail, Zigzag, Meadow Loop, none, Meadow Loop, Quarry Spur, Creek Trail"
}

test "the sample has an overturned guess and both kinds of gap" {
  sample = matched(Settings {})
  expect hindsight.Review(sample).overturned[17] == [13, 14, 15, 16]
  expect sample.steps.count(step => step.join is :unreachable) == 1
  expect sample.steps.count(step => step.join is :off_trail) == 4
}

test "the sample's guide needs to wait three readings" {
  sample = matched(Settings {})
  trials = List.filled_by(9, wait => fixtures.try_wait(sample, wait))
  expect trials[0].count(:wrong) == 1 and trials[3].faults() == 0 and trials[8].count(:late) == 3
  expect guide.best_wait(trials) == 3
}
