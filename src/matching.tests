import tasks
import ./counts { Counts }
import ./fixtures { at, matched, recorded, switchback, trail }
import ./generators { Sketch, Stroll, strolled }
import ./models { measure, tally }
import ./trials { try_wait }

fn positions(matching: Matching, route: Route) -> List<Position?> {
  route.map(leg => leg.last().map(point => matching.area.position(point)))
}

fn joins(matching: Matching) -> List<Join> { matching.steps.map(step => step.join) }

test "the scores and limits are as documented" {
  settings = Settings {}
  [earlier, later] = fixtures.walk([(0, 0), (0, 0)]) else panic("there are two readings")
  expect settings.radius() == 3000 and settings.reach(earlier, later) == 2900
  expect [0, 1000, 3000].map(offset => settings.near_cost(offset)) == [0, 50, 450]
  expect [0, 1450, 2900].map(walked => walk_cost(walked, 2900)) == [0, 50, 200]
}

test "the live guess is the cheapest by README.md's formula for Walk" {
  // Going from 48 m to 92 m costs 32 + 132 + 32, and going on to 96 m costs 32 + 158 + 8.
  matching = fixtures.walked("0 40,0; 20 100,0", Park([trail("Creek", [(0, 0), (200, 0)])]))
  expect positions(matching, matching.final_route()) == [at(48, 0), at(92, 0)]
  expect matching.steps[1].candidates[0].walk_cost == 132
}

test "a reading on the next switchback doesn't pull the route over to it" {
  matching = matched(switchback(), [(20, 0), (32, -2), (44, 12), (56, 1), (68, 0)])
  expect positions(matching, matching.final_route()).all(position => position?.y == 0)
  expect joins(matching) == [:starts, :continues, :continues, :continues, :continues]
}

test "the route goes around the bend of a switchback" {
  matching = matched(switchback(), [(170, -6), (186, -6), (204, 2), (190, 18), (174, 18)])
  route = matching.final_route()
  expect route.first()?.last().map(point => matching.area.position(point).y) == 0
  expect route.join([]).has(fixtures.point_at(matching.area, 200, 8))
}

test "the walk is split where no candidate is reachable" {
  matching = matched(switchback(), [(20, 0), (32, 0), (160, 0), (172, 0)])
  expect joins(matching) == [:starts, :continues, :unreachable, :continues]
  expect matching.final_route()[2].size == 1
}

test "a long pause makes a far jump walkable" {
  expect joins(fixtures.walked("0 32,0; 120 160,0", switchback())) == [:starts, :continues]
}

// 150 km of trails, with a junction every 200 m.
fn grid() -> Park {
  var trails = List<park.Trail>()
  for line in 0..20 {
    trails.push(trail("Row", List.filled_by(20, index => (200 * index, 200 * line))))
    trails.push(trail("Column", List.filled_by(20, index => (200 * line, 200 * index))))
  }

  Park(trails)
}

// It fails if matching takes more than 32 MB, which is a few times what the grid itself does.
fn joins_in_little_memory(settings: Settings, readings: [Reading]) -> List<Join> {
  tasks.isolated(limits: tasks.Limits { memory: 32 << 20 }, () => {
    joins(recorded(grid(), readings, settings))
  })
}

test "an hour's rest doesn't search the whole park from each candidate" {
  readings = [
    Reading { seconds: 0, position: at(2000, 2000) },
    Reading { seconds: 3600, position: at(2000, 2000) },
  ]
  expect joins_in_little_memory(Settings { noise: 20 }, readings) == [:starts, :continues]
}

test "a short way takes little memory, whatever the pause and the top speed" (
  pause: u32,
  top_speed: SettingValue,
  way: (i8, i8),
) {
  readings = [
    Reading { seconds: 0, position: at(2000, 2000) },
    Reading { seconds: pause, position: at(2000 + Int(way.0), 2000 + Int(way.1) / 3) },
  ]
  expect joins_in_little_memory(Settings { noise: 20, top_speed }, readings)[1] is not :off_trail
}

test "a reading that's far from every trail isn't matched" {
  matching = matched(switchback(), [(20, -90), (20, 0), (20, -31), (20, -30)])
  expect joins(matching) == [:off_trail, :starts, :off_trail, :starts]
  expect positions(matching, matching.final_route()) == [none, at(20, 0), none, at(20, 0)]
}

// Whether every live guess, and all of the final route, is on this trail.
fn keeps_to(matching: Matching, name: Str) -> Bool {
  points = matching.steps.filter_map(step => step.live_guess()) + matching.final_route().join([])
  points.all(point => matching.area.trail_name(point) == name)
}

test "one stray reading doesn't move a walk to the next trail" {
  (stray, north) = each((21, 29), (21, 31), (21, 49), (8, 31), (21, 51))
  var stroll = fixtures.creek_stroll()
  stroll[stray].1 = north
  matching = matched(fixtures.creek_with("trail Ridge: 0,20 400,20"), stroll)
  expect keeps_to(matching, "Creek")
  for index, step in matching.steps { expect step.is_split() == (index == stray and north == 51) }
  expect tally(try_wait(matching, :readings(0))) == Counts { right: 1 }
    and trials.starred(matching) == 0
}

type Apart = Int where 5 <= it <= 30
type Aside = Int where -70 <= it <= 70

test "no stray to the side moves a walk to a trail that's within three times the noise" (
  apart: Apart,
  north: Aside,
) {
  var stroll = fixtures.creek_stroll()
  stroll[each(0, 8, 28)].1 = each(north, 31, apart + 29)
  matching = matched(fixtures.creek_with("trail Ridge: 0,{apart} 400,{apart}"), stroll)
  expect matching.final_route().join([]).all(point => matching.area.trail_name(point) == "Creek")
}

test "a walk with no noise isn't matched to the next trail for its closer corners" {
  (apart, settings) = each((5, Settings {}), (10, Settings { noise: 20 }))
  ridge = List.filled_by(201, index => "{2 * index},{apart}").join(" ")
  readings =
    List.filled_by(201, second => Reading { seconds: u32(second), position: at(2 * second, 0) })
  matching = recorded(fixtures.creek_with("trail Ridge: {ridge}"), readings, settings)
  expect keeps_to(matching, "Creek")
    and tally(try_wait(matching, :readings(0))) == Counts { right: 1 }
}

test "a leg that's shorter than 4 m costs its share of a 4 m leg" {
  area = Park([trail("Creek", [(0, 0), (2, 0), (4, 0)])])
  guess = fixtures.walked("0 0,0; 1 2,0", area, Settings { noise: 1 }).steps[1].candidates[0]
  expect guess.near_cost == 0 and guess.walk_cost == 37 and guess.from == 0
}

test "a tie between two trails goes the same way each time" {
  area = Park([trail("South", [(0, 0), (80, 0)]), trail("North", [(0, 20), (80, 20)])])
  matching = matched(area, [(20, 10), (20, 10), (20, 10)])
  expect matching.steps.all(step => step.live_guess() == fixtures.point_at(area, 20, 0))
}

test "of equally cheap candidates, the nearer is first, and then the first laid" (seed: Int) {
  matching = generators.ramble(seed, 12)
  for step in matching.steps {
    order = step.candidates.map(candidate => {
      offset = distance(matching.area.position(candidate.point), step.reading.position)
      (candidate.total, offset, candidate.point)
    })

    expect order.is_sorted()
  }
}

test "an empty walk has an empty route" {
  expect matched(switchback(), []).final_route().is_empty()
}

test "later readings don't change a step" (sketch: Sketch, stroll: Stroll) {
  whole = strolled(sketch, stroll)
  for count in 0..stroll.size {
    expect strolled(sketch, stroll[..count]).steps == whole.steps[..count]
  }
}

// The rest is a slow model, which shares nothing with the matcher but the park and `distance`.

fn model_reach(earlier: Reading, later: Reading) -> Int {
  (Int(later.seconds) - Int(earlier.seconds)) * 250 + 400
}

fn model_near_cost(area: Park, point: PointId, reading: Reading) -> Int? {
  offset = distance(area.points[point].position, reading.position)
  nearest = try area.points.map(other => distance(other.position, reading.position)).min()
  if nearest <= 900 and offset <= nearest + 900 { offset * offset / 1800 } else { none }
}

fn model_walk_cost(walked: Int, reach: Int) -> Int {
  if walked < 400 { 80_000 * walked / reach.pow(2) } else { 200 * walked.pow(2) / reach.pow(2) }
}

// The cost of every sequence of points that explains these readings, with none of them pruned.
fn every_cost(area: Park, distances: [List<Int?>], readings: [Reading]) -> List<(PointId, Int)> {
  latest = readings[readings.size - 1]
  earlier = readings[..readings.size - 1]
  before = if earlier.is_empty() { [] } else { every_cost(area, distances, earlier) }
  var costs = List<(PointId, Int)>()
  for point in 0..area.points.size {
    near_cost = model_near_cost(area, point, latest) else continue
    if earlier.is_empty() { costs.push((point, near_cost)) }
    for (from, cost) in before {
      reach = model_reach(earlier[earlier.size - 1], latest)
      if distances[from][point] is some(walked) and walked <= reach {
        costs.push((point, cost + model_walk_cost(walked, reach) + near_cost))
      }
    }
  }

  // Sequences with the same end and the same cost needn't be told apart.
  Set.of(costs).keys()
}

test "splits and best costs agree with trying every sequence" (sketch: Sketch, stroll: Stroll) {
  matching = strolled(sketch, stroll.first_items(5))
  readings = matching.steps.map(step => step.reading)
  distances = models.all_distances(matching.area)
  var piece_start = 0
  for index, step in matching.steps {
    var costs = every_cost(matching.area, distances, readings[piece_start..index + 1])
    expect step.is_split() == costs.is_empty()
    if costs.is_empty() {
      costs = every_cost(matching.area, distances, [step.reading])
      piece_start = if costs.is_empty() { index + 1 } else { index }
    }

    expect step.candidates.size == Set.of(costs.map(((point, _)) => point)).size
    expect step.candidates.map(candidate => candidate.total).is_sorted()
    for candidate in step.candidates {
      own = costs.filter(((point, _)) => point == candidate.point)
      expect own.map(((_, cost)) => cost).min() == candidate.total
    }
  }
}

test "the final route is walkable, and has each piece's best cost" (
  sketch: Sketch,
  stroll: Stroll,
) {
  matching = strolled(sketch, stroll)
  route = matching.final_route()
  var cost = 0
  for index, step in matching.steps {
    leg = route[index]
    expect leg.is_empty() == (step.join is :off_trail)
    end = leg.last() else continue
    if step.join is :continues {
      reach = model_reach(matching.steps[index - 1].reading, step.reading)
      expect leg.first() == route[index - 1].last() and measure(matching.area, leg) <= reach
      cost += model_walk_cost(measure(matching.area, leg), reach)
    } else {
      expect leg.size == 1
      cost = 0
    }

    cost += model_near_cost(matching.area, end, step.reading) else panic("it isn't nearby")
    if matching.steps.get(index + 1)?.join != :continues { expect cost == step.candidates[0].total }
  }
}
