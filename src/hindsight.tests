import ./fixtures { matched, point_at, ridge_and_creek }
import ./generators { Sketch, Stroll, strolled }
import ./models

fn review_of(matching: Matching) -> Review { Review(matching, matching.final_route()) }

fn overturns(matching: Matching) -> List<List<Size>> { review_of(matching).overturned }

test "a guess stands if it moves a little along its trail, but not if it moves to the next one" {
  area = ridge_and_creek()
  expect agrees(area, point_at(area, 100, 0), point_at(area, 124, 0))
  expect not agrees(area, point_at(area, 100, 0), point_at(area, 128, 0))
  expect not agrees(area, point_at(area, 100, 0), point_at(area, 100, 20))
}

test "the turn in the ridge overturns the guesses on the creek" {
  expect overturns(fixtures.misleading_walk()) == [[], [], [], [], [], [0, 1, 2, 3, 4], [], []]
}

test "a split settles the guesses before it" {
  matching = matched(ridge_and_creek(), [(140, 9), (154, 9), (200, 150), (200, 164)])
  expect overturns(matching).all(readings => readings.is_empty())
}

test "a guess is overturned just when the best route stops agreeing" (
  sketch: Sketch,
  stroll: Stroll,
) {
  matching = strolled(sketch, stroll)
  distances = models.all_distances(matching.area)
  overturned = overturns(matching)
  var stood = List<Bool>()
  for latest in 0..matching.steps.size {
    route = matching.route(0, latest)
    stands = List.filled_by(latest + 1, index => {
      guess = matching.steps[index].live_guess() else return true
      distances[guess][route[index][route[index].size - 1]] is some(walked) and walked <= 2500
    })

    for index in 0..=latest {
      expect is_mistaken(matching, index, route[index]) == not stands[index]
      expect overturned[latest].has(index)
        == (not stands[index] and (index == latest or stood[index]))
    }

    stood = stands
  }
}

test "every mistaken guess names a later reading that overturned it" (
  sketch: Sketch,
  stroll: Stroll,
) {
  matching = strolled(sketch, stroll)
  review = review_of(matching)
  for reading, leg in matching.final_route() {
    expect review.is_mistaken(reading) == is_mistaken(matching, reading, leg)
    if review.mistaken.get(reading) is some(latest) {
      expect latest > reading and review.overturned[latest].has(reading)
    }
  }
}

test "a guess that's overturned twice names the second time" {
  readings = [(100, 8), (112, 16), (124, 0), (136, 30)]
  review = review_of(matched(ridge_and_creek(), readings))
  expect review.overturned[1].has(0) and review.overturned[3].has(0)
  expect review.mistaken.get(0) == 3
}

test "a guess that's overturned and then restored isn't mistaken" {
  review = review_of(matched(ridge_and_creek(), [(100, 8), (112, 16), (124, 0)]))
  expect review.overturned == [[], [0], [1]] and review.mistaken.keys() == [1]
}
