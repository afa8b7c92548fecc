// What it means for a route to be the cheapest, and why the matcher's is. None of this runs.
part of matching

// README.md's Near and Walk, written apart from the code that works them out.
spec fn spec_near_cost(area: Park, settings: Settings, point: PointId, reading: Reading) -> Int {
  if point >= area.points.size { return 0 }
  offset = distance(area.points[point].position, reading.position)
  deviation = 100 * settings.noise
  50 * offset * offset / (deviation * deviation)
}

spec fn spec_walk_cost(walked: Int, reach: Int) -> Int {
  if reach <= 0 { return 0 }
  200 * walked * max(walked, 400) / (reach * reach)
}

// Closer corners don't make a trail cheaper to walk. Up to 4 m costs the same in two legs as in
// one, but for rounding.
pub proof fn short_legs_save_nothing(first: Int, second: Int, reach: Int) {
  require first >= 0, second >= 0, first + second <= park.spacing, reach > 0
  claim 0
    <= walk_cost(first + second, reach) - walk_cost(first, reach) - walk_cost(second, reach)
    <= 1
}

// What a route's piece has cost, from where the piece starts up to the reading `last`.
spec fn Matching.cost(self, route: [List<PointId>], last: Int) -> Int {
  decreases last

  if not (0 <= last < route.size and last < @steps.size) or route[last].size == 0 { return 0 }
  (step, leg) = (@steps[last], route[last])
  near = spec_near_cost(@area, @settings, leg[leg.size - 1], step.reading)
  if last == 0 or step.join is not :continues { return near }
  reach = @settings.reach(@steps[last - 1].reading, step.reading)
  @cost(route, last - 1) + spec_walk_cost(length(@area, leg), reach) + near
}

// Whether no other way to walk past the same readings is cheaper, in any piece.
pub spec fn Matching.is_cheapest(self, route: [List<PointId>]) -> Bool {
  route.size <= @steps.size and every other: Route {
    if other.size == route.size and @is_walkable(0, other) {
      every last in 0..route.size {
        if last + 1 == route.size or @steps[last + 1].join is not :continues {
          @cost(route, last) <= @cost(other, last)
        }
      }
    }
  }
}

// Each candidate has its right scores, and the first has the lowest total.
spec fn Step.is_scored(self, area: Park, settings: Settings, previous: Step?) -> Bool {
  every candidate in @candidates {
    @candidates[0].total <= candidate.total
      and candidate.near_cost == spec_near_cost(area, settings, candidate.point, @reading)
      and if @join is :continues {
        previous is some(before)
          and candidate.took_best_way(
            area,
            before.candidates,
            settings.reach(before.reading, @reading),
          )
      } else {
        candidate.from is none and candidate.total == candidate.near_cost
      }
  }
}

// Whether a candidate's total is the cost of its own leg, and no other leg would be cheaper.
spec fn Candidate.took_best_way(self, area: Park, previous: [Candidate], reach: Int) -> Bool {
  opaque

  @from is some(from)
    and from < previous.size
    and @walk_cost == spec_walk_cost(length(area, @leg), reach)
    and @total == previous[from].total + @walk_cost + @near_cost
    and costs_at_least(area, previous, @point, reach, @total - @near_cost)
}

// Whether every way to walk from a previous candidate to a point costs this much or more.
spec fn costs_at_least(
  area: Park,
  previous: [Candidate],
  point: PointId,
  reach: Int,
  cost: Int,
) -> Bool {
  every start in previous {
    every path: List<PointId> {
      if connects(area, path, start.point, point) and length(area, path) <= reach {
        cost <= start.total + spec_walk_cost(length(area, path), reach)
      }
    }
  }
}

// Every nearby point is a candidate, unless the walk continues and can't get there.
spec fn Step.misses_nothing(self, area: Park, settings: Settings, previous: Step?) -> Bool {
  every point in 0..area.points.size {
    if is_nearby(area, settings, point, @reading) {
      (any candidate in @candidates { candidate.point == point })
        or (@join is :continues
          and previous is some(before)
          and is_out_of_reach(
            area,
            before.candidates,
            point,
            settings.reach(before.reading, @reading),
          ))
    }
  }
}

// The searches find the shortest paths, so the best of theirs is the best of all.
proof fn none_is_cheaper(
  area: Park,
  previous: [Candidate],
  searches: [Paths],
  point: PointId,
  reach: Int,
  cost: Int,
) {
  require searches.size == previous.size
  require every from, search in searches {
    identical(search.area, area)
      and search.start == previous[from].point
      and (search.limit == reach or search.distance_to(point) is not none)
      and if search.distance_to(point) is some(walked) {
        cost <= previous[from].total + spec_walk_cost(walked, reach)
      }
  }

  claim costs_at_least(area, previous, point, reach, cost)

  prove every from in 0..previous.size {
    every path: List<PointId> {
      if connects(area, path, previous[from].point, point) and length(area, path) <= reach {
        cost <= previous[from].total + spec_walk_cost(length(area, path), reach)
      }
    }
  } by {
    if connects(area, path, previous[from].point, point) and length(area, path) <= reach {
      if length(area, path) <= searches[from].limit {
        paths.finds_every_path(searches[from], path, point)
      }
    }
  }
}

// The rank at the reading `index` of the explanation that ends in `rank` at the reading `last`.
spec fn Matching.rank_at(self, index: Int, last: Int, rank: Size) -> Size {
  decreases last - index

  if not (0 <= index < last < @steps.size) { return rank }
  @steps[index + 1].rank_before(@rank_at(index + 1, last, rank))
}

// Whether a route's legs, from the reading `first` on, are those of the explanation that ends in
// `rank`.
spec fn Matching.traces(self, first: Int, route: [List<PointId>], rank: Size) -> Bool {
  first >= 0 and first + route.size <= @steps.size and every offset, leg in route {
    candidates = @steps[first + offset].candidates
    own = @rank_at(first + offset, first + route.size - 1, rank)
    candidates.size == 0 or (own < candidates.size and leg == candidates[own].leg)
  }
}

proof fn costs_its_total(matching: Matching, route: [List<PointId>], last: Size) {
  require matching.is_walkable(0, route) and matching.traces(0, route, 0)
  require last < route.size and matching.steps[last].candidates.size > 0
  claim matching.cost(route, last)
    == matching.steps[last].candidates[matching.rank_at(last, route.size - 1, 0)].total

  if last > 0 and matching.steps[last].join is :continues {
    costs_its_total(matching, route, last - 1)
  }
}

// Any way to walk past the readings ends at a candidate, and costs at least that one's total.
proof fn ends_at_a_candidate(matching: Matching, route: Route, last: Size) {
  require matching.is_walkable(0, route) and last < route.size and route[last].size > 0
  require every leg in route { leg.size <= 1 << 48 }  // As any real list's is.
  claim any candidate in matching.steps[last].candidates {
    candidate.point == route[last][route[last].size - 1]
      and candidate.total <= matching.cost(route, last)
  }

  if last > 0 and matching.steps[last].join is :continues {
    ends_at_a_candidate(matching, route, last - 1)
    (before, step, leg) = (matching.steps[last - 1], matching.steps[last], route[last])
    so_far = matching.cost(route, last - 1)
    if before.candidates.first_where(start => start.point == leg[0] and start.total <= so_far)
        is some(start) {
      goes_on(matching.area, matching.settings, before, start, step, leg)
    }
  }
}

// One step of that induction, along a leg from the candidate `start`.
proof fn goes_on(
  area: Park,
  settings: Settings,
  before: Step,
  start: Candidate,
  step: Step,
  leg: [PointId],
) {
  require step.join is :continues and step.is_scored(area, settings, before)
  require step.misses_nothing(area, settings, before)
  require leg.size > 0 and connects(area, leg, leg[0], leg[leg.size - 1])
  require length(area, leg) <= settings.reach(before.reading, step.reading)
  require is_nearby(area, settings, leg[leg.size - 1], step.reading)
  require before.candidates.has(start) and start.point == leg[0]
  claim any candidate in step.candidates {
    candidate.point == leg[leg.size - 1]
      and candidate.total
        <= start.total
          + spec_walk_cost(length(area, leg), settings.reach(before.reading, step.reading))
          + spec_near_cost(area, settings, leg[leg.size - 1], step.reading)
  }
}

proof fn best_is_cheapest(matching: Matching, route: [List<PointId>]) {
  require matching.is_walkable(0, route) and matching.traces(0, route, 0)
  claim matching.is_cheapest(route)

  prove every other: Route {
    every last in 0..route.size {
      if other.size == route.size
          and matching.is_walkable(0, other)
          and (last + 1 == route.size or matching.steps[last + 1].join is not :continues) {
        matching.cost(route, last) <= matching.cost(other, last)
      }
    }
  } by {
    if other.size == route.size
        and matching.is_walkable(0, other)
        and matching.steps[last].candidates.size > 0 {
      costs_its_total(matching, route, last)
      ends_at_a_candidate(matching, other, last)
    }
  }
}
