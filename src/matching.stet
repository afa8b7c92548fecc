// Matches readings to trail points with the Viterbi algorithm.
//
// Scores are costs, so lower is better. They're hundredths of a negative log-likelihood: an
// explanation that costs 100 more than another is e times less likely.
part matching_rules, matching_costs

import ./geometry { Position, distance, meter }
import ./park { Park, PointId }
import ./paths { Paths, connects, length }

pub data Reading { seconds: u32, position: Position }

// The range of both settings.
pub type SettingValue = Int where 1 <= it <= 65535

pub data Settings {
  // The standard deviation of a reading's error, in meters.
  noise: SettingValue = 10,
  // The fastest that the visitor can go, in km/h.
  top_speed: SettingValue = 9,
}

// A reading is off the trails unless a trail point is this close to it. Otherwise, its nearby
// points are those that are at most this much further from it than the nearest.
pub fn Settings.radius(self) -> Int { 3 * @noise * meter }

// The furthest that the visitor can walk between two readings. The visitor is usually between two
// trail points, so this allows for one more link.
pub fn Settings.reach(self, earlier: Reading, later: Reading) -> Int {
  // It's the distance at top speed, in whole centimeters, and 4 m more.
  claim if later.seconds >= earlier.seconds {
    result == (Int(later.seconds) - Int(earlier.seconds)) * @top_speed * 250 / 9 + 400
  }

  seconds = max(Int(later.seconds) - Int(earlier.seconds), 0)
  seconds * @top_speed * (10 * meter) / 36 + park.spacing  // 1 km/h is 10 m in 36 s.
}

// Near is the cost of a trail point that's `offset` from the reading: 50 at one standard deviation.
pub fn Settings.near_cost(self, offset: Int) -> Int {
  deviation = @noise * meter
  50 * offset * offset / (deviation * deviation)
}

// Walk is the cost of going some way between two readings: 0 for standing still, 200 at top speed.
// A leg under 4 m costs its share of a 4 m one, or a trail with closer points would be cheaper.
pub fn walk_cost(walked: Int, reach: Int) -> Int {
  claim if reach > 0 { result == spec_walk_cost(walked, reach) }

  Int(200 * i128(walked) * max(walked, park.spacing) / (i128(reach) * reach))
}

// A trail point where the visitor may have been at a reading, with the best way to have got there.
pub data Candidate {
  point: PointId,
  near_cost: Int,
  walk_cost: Int = 0,
  // The cost of the whole explanation that ends here, since the walk was last split.
  total: Int,
  // The rank of the previous reading's candidate that this follows, or none if it starts a piece.
  from: Size? = none,
  // The points on the way from that candidate, including both ends.
  leg: List<PointId>,
  walked: Int = 0,
}

// How a reading joins on to the one before it.
pub type Join =
  | continues
  | starts       // It's the first reading, or the first since the visitor was off the trails.
  | unreachable  // Trail points are nearby, but none can be reached. A new piece starts here.
  | off_trail    // No trail point is nearby.

pub data Step {
  reading: Reading,
  join: Join,
  // Best first, so a candidate's index is its rank. Of equally good ones, the nearest is first.
  candidates: List<Candidate>,
  // The nearby points that are too far to walk to from every previous candidate, nearest first.
  out_of_reach: List<PointId> = [],
}

pub fn Step.live_guess(self) -> PointId? { @candidates.first()?.point }

pub fn Step.is_split(self) -> Bool { @join is :unreachable | :off_trail }

// The rank of the previous reading's candidate in the explanation that goes through `rank` here. An
// earlier piece of the walk is settled, so across a gap that's its best one.
pub fn Step.rank_before(self, rank: Size) -> Size { @candidates.get(rank)?.from else 0 }

// The seconds from the first of these readings to the last.
pub fn duration(steps: [Step]) -> Int {
  steps[steps.size - 1].reading.seconds - steps[0].reading.seconds
}

// The visitor's path to each of a run of readings. It's empty where they were off the trails.
pub type Route = List<List<PointId>>

pub type Matching {
  // A park can be large, so all of its walks share it.
  pub readonly area: Frozen<Park>,
  pub readonly settings: Settings,
  pub readonly steps: List<Step> = [],
}
  // A step is worked out from its own reading and the step before it, and from nothing else.
  claim every index, step in @steps {
    known_step(@area, @settings, @steps.get(index - 1), step.reading) == step
  }
  claim every index, step in @steps { step.follows(@area, @settings, @steps.get(index - 1)) }
  claim every step in @steps { step.is_near_its_reading(@area, @settings) }
  claim every index, step in @steps { step.is_scored(@area, @settings, @steps.get(index - 1)) }
  claim every index, step in @steps { step.misses_nothing(@area, @settings, @steps.get(index - 1)) }
  claim every index in 1..@steps.size {
    @steps[index].splits_only_if_stuck(@area, @settings, @steps[index - 1])
  }
  // A route never breaks off without a split to show for it.
  claim every index in 1..@steps.size {
    if @steps[index].join is :starts { @steps[index - 1].join is :off_trail }
  }
  // A gap is reported just where a reading has no candidates, or breaks off a route.
  claim every index, step in @steps {
    step.is_split()
      == (step.candidates.size == 0
        or (index > 0 and @steps[index - 1].candidates.size > 0 and step.join is not :continues))
  }

pub fn Matching.new(take area: Frozen<Park>, settings: Settings, readings: [Reading]) -> Matching {
  claim identical(result.area, old area) and result.settings == settings
  claim result.steps.map(step => step.reading) == readings

  var matching = Matching { area, settings }
  for reading in readings { matching.add(reading) }
  matching
}

fn Matching.add(edit self, reading: Reading) {
  claim identical(@area, old @area) and @settings == old @settings
  claim @steps.map(step => step.reading) == (old @steps).map(step => step.reading) + [reading]

  @steps.push(step_after(@area, @settings, @steps.last(), reading))
}

// The explanation that ends in the candidate with this rank at reading `last`, back to `first`.
pub fn Matching.route(self, first: Size, last: Size, rank: Size = 0) -> Route {
  require first <= last < @steps.size
  claim result.size == last + 1 - first and @is_walkable(first, result)
  claim if rank == 0 { result[last - first].last() == @steps[last].live_guess() }
  claim if rank == 0 and first == 0 { @is_cheapest(result) }

  var legs = Route(), current = rank
  for index in reverse first..last + 1 {
    invariant legs.size == last + 1 - index and @is_walkable(index, legs.reversed())
    invariant @traces(index, legs.reversed(), rank)
      and (index == 0 or current == @rank_at(index - 1, last, rank))
    invariant if index <= last and @steps[index].join is :continues {
      current < @steps[index - 1].candidates.size
        and @steps[index - 1].candidates[current].point == legs[legs.size - 1][0]
    }

    step = @steps[index]
    legs.push(if step.candidates.is_empty() { [] } else { step.candidates[current].leg })
    current = step.rank_before(current)
  }

  prove if rank == 0 and first == 0 { @is_cheapest(legs.reversed()) } by {
    best_is_cheapest(self, legs.reversed())
  }

  legs.reversed()
}

pub fn Matching.final_route(self) -> Route {
  claim result.size == @steps.size and @is_walkable(0, result) and @is_cheapest(result)

  if @steps.is_empty() { [] } else { @route(0, @steps.size - 1) }
}

fn step_after(area: Park, settings: Settings, previous: Step?, reading: Reading) -> Step {
  claim result.reading == reading and result.follows(area, settings, previous)
  claim result.is_near_its_reading(area, settings)
  claim result.is_scored(area, settings, previous)
  claim result.misses_nothing(area, settings, previous)
  claim if previous is some(before) { result.splits_only_if_stuck(area, settings, before) }
  claim if previous is some(before) and result.join is :starts { before.candidates.is_empty() }
  claim if result.join is :unreachable { previous is some(before) and before.candidates.size > 0 }

  if previous is some(before) and not before.candidates.is_empty() {
    next_step(area, settings, before, reading)
  } else {
    first_step(area, settings, reading, :starts)
  }
}

// The points that may explain a reading, nearest first. They go a radius beyond the nearest, so
// that a reading which strays toward the next trail doesn't rule out the visitor's own.
fn nearby_points(area: Park, settings: Settings, reading: Reading) -> List<PointId> {
  claim every point in result { is_nearby(area, settings, point, reading) }
  claim every point in 0..area.points.size {
    if is_nearby(area, settings, point, reading) { result.has(point) }
  }

  claim every point in result {
    distance(area.points[result[0]].position, reading.position)
      <= distance(area.points[point].position, reading.position)
  }

  radius = settings.radius()
  points = area.points_near(reading.position, 2 * radius)
  nearest = distance(area.position(points.first() else return []), reading.position)
  if nearest > radius { return [] }
  points.filter(point => distance(area.position(point), reading.position) <= nearest + radius)
}

// Starts a piece of the walk. There's nowhere to have walked from, so only Near counts.
fn first_step(area: Park, settings: Settings, reading: Reading, join: Join) -> Step {
  proved require join is :starts | :unreachable
  claim result.is_scored(area, settings, none) and result.misses_nothing(area, settings, none)
  claim result.reading == reading and result.is_near_its_reading(area, settings)
  claim result.join == if result.candidates.is_empty() { :off_trail } else { join }
  claim every candidate in result.candidates { candidate.leg == [candidate.point] }

  var candidates = List<Candidate>()
  for point in nearby_points(area, settings, reading) {
    near_cost = settings.near_cost(distance(area.position(point), reading.position))
    candidates.push(Candidate { point, near_cost, total: near_cost, leg: [point] })
  }

  Step { reading, join: if candidates.is_empty() { :off_trail } else { join }, candidates }
}

fn next_step(area: Park, settings: Settings, previous: Step, reading: Reading) -> Step {
  claim result.reading == reading and result.follows(area, settings, previous)
  claim result.is_near_its_reading(area, settings)
  claim result.splits_only_if_stuck(area, settings, previous) and result.join is not :starts
  claim result.is_scored(area, settings, previous)
  claim result.misses_nothing(area, settings, previous)

  reach = settings.reach(previous.reading, reading)
  nearby = nearby_points(area, settings, reading)
  starts = previous.candidates.map(candidate => candidate.point)
  searches = paths.search_from_each(area, starts, nearby, reach)
  var candidates = List<Candidate>(), out_of_reach = List<PointId>()
  for done, point in nearby {
    invariant every index in 0..done {
      (any candidate in candidates { candidate.point == nearby[index] })
        or is_out_of_reach(area, previous.candidates, nearby[index], reach)
    }

    invariant every candidate in candidates {
      candidate.near_cost == spec_near_cost(area, settings, candidate.point, reading)
        and candidate.took_best_way(area, previous.candidates, reach)
    }

    if best_arrival(previous.candidates, searches, point, reach) is some(arrival) {
      proof none_is_cheaper(area, previous.candidates, searches, point, reach, arrival.cost)
      near_cost = settings.near_cost(distance(area.position(point), reading.position))
      candidates.push(Candidate {
        point,
        near_cost,
        walk_cost: walk_cost(arrival.walked, reach),
        total: arrival.cost + near_cost,
        from: arrival.from,
        leg: searches[arrival.from].path_to(point),
        walked: arrival.walked,
      })
    } else {
      proof none_arrives(area, previous.candidates, searches, point, reach)
      out_of_reach.push(point)
    }
  }

  if candidates.is_empty() { return first_step(area, settings, reading, :unreachable) }
  candidates.sort_by(candidate => candidate.total)

  // Sorting loses no candidate. Without this step, `misses_nothing` needs a long search.
  prove every point in nearby {
    (any candidate in candidates { candidate.point == point })
      or is_out_of_reach(area, previous.candidates, point, reach)
  }

  Step { reading, join: :continues, candidates, out_of_reach }
}

// `cost` is the total of the candidate with the rank `from`, plus the cost of walking from it.
data Arrival { from: Size, walked: Int, cost: Int }

// The cheapest way to get to a point, given a search from each of the previous candidates.
fn best_arrival(previous: [Candidate], searches: [Paths], point: PointId, reach: Int) -> Arrival? {
  proved require reach > 0
  claim (result is none) == searches.all(search => search.distance_to(point) is none)
  claim if result is some(arrival) {
    arrival.from < searches.size and searches[arrival.from].distance_to(point) == arrival.walked
  }

  claim if result is some(arrival) {
    arrival.from < previous.size
      and arrival.cost == previous[arrival.from].total + spec_walk_cost(arrival.walked, reach)
      and every from, search in searches {
        if search.distance_to(point) is some(walked) {
          from < previous.size
            and arrival.cost <= previous[from].total + spec_walk_cost(walked, reach)
        }
      }
  }

  var best: Arrival? = none
  for from, search in searches {
    walked = search.distance_to(point) else continue
    cost = previous[from].total + walk_cost(walked, reach)
    if best is some(known) and known.cost <= cost { continue }
    best = Arrival { from, walked, cost }
  }

  best
}
