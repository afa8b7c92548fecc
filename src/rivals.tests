import ./fixtures { at, matched, ridge_and_creek, switchback }
import ./generators { Sketch, Stroll }
import ./geometry { distance }

test "there's one rival on each of two trails, and a tie is even odds" {
  matching = matched(ridge_and_creek(), [(100, 10)])
  step = matching.steps[0]
  rivals = distinct(matching.area, step)
  expect rivals.map(rival => matching.area.position(rival.point)) == [at(100, 0), at(100, 20)]
  expect odds(step, rivals) == [50.0, 50.0]
  expect all_points(step).size == 38
}

test "a switchback that can't be reached is listed, with no chance" {
  matching = matched(switchback(apart: 40), [(40, 0), (52, 30)])
  step = matching.steps[1]
  rivals = distinct(matching.area, step)
  expect rivals.map(rival => rival.rank) == [some(0), none]
  expect matching.area.position(rivals[1].point) == at(52, 40)
  expect odds(step, rivals) == [100.0, 0.0]
}

test "every nearby point is listed once, whether or not it's in reach" (
  sketch: Sketch,
  stroll: Stroll,
) {
  matching = generators.strolled(sketch, stroll)
  for step in matching.steps {
    (position, radius) = (step.reading.position, matching.settings.radius())
    offsets = matching.area.points.map(point => distance(point.position, position))
    nearest = offsets.min() else panic("a park has points")
    nearby = if nearest <= radius {
      matching.area.points_near(position, nearest + radius)
    } else {
      []
    }

    expect all_points(step).map(rival => rival.point).sorted() == nearby.sorted()
  }
}
