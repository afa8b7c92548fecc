// The terms that the matcher's claims use, and its lemmas. None of this runs.
part of matching

// The live guess uses no future readings: two walks that begin alike have the same candidates and
// scores for as long as they're alike, however they go on.
pub proof fn ignores_the_future(one: Matching, other: Matching, count: Size) {
  require identical(one.area, other.area) and one.settings == other.settings
  require count <= one.steps.size and count <= other.steps.size
  require every index in 0..count { one.steps[index].reading == other.steps[index].reading }
  claim every index in 0..count { one.steps[index] == other.steps[index] }

  if count > 0 { ignores_the_future(one, other, count - 1) }
}

// A split can't be avoided: however the visitor might have walked past the readings before it, no
// path goes on from there to a nearby point in time.
pub proof fn splits_only_at_a_dead_end(
  matching: Matching,
  route: Route,
  path: List<PointId>,
  end: PointId,
) {
  require 0 < route.size < matching.steps.size and matching.is_walkable(0, route)
  require route[route.size - 1].last() is some(start) and connects(matching.area, path, start, end)
  require is_nearby(matching.area, matching.settings, end, matching.steps[route.size].reading)
  require length(matching.area, path) <= matching.settings.reach(
    matching.steps[route.size - 1].reading,
    matching.steps[route.size].reading,
  )
  claim matching.steps[route.size].join is :continues

  ends_at_a_candidate(matching, route, route.size - 1)
}

// Whether a route's legs, from the reading `first` on, make a walk that the visitor could have
// taken. Each starts where the last ended, keeps to the trails, fits in the time and ends near its
// own reading. Where a piece starts there's just a point, so nothing crosses a gap.
pub spec fn Matching.is_walkable(self, first: Int, route: [List<PointId>]) -> Bool {
  first >= 0 and first + route.size <= @steps.size and every offset, leg in route {
    step = @steps[first + offset]
    match step.join {
      :off_trail => leg.size == 0
      :starts | :unreachable => leg.size == 1 and is_nearby(@area, @settings, leg[0], step.reading)
      :continues => first + offset > 0
        and leg.size > 0
        and is_nearby(@area, @settings, leg[leg.size - 1], step.reading)
        and connects(@area, leg, leg[0], leg[leg.size - 1])
        and length(@area, leg) <= @settings.reach(@steps[first + offset - 1].reading, step.reading)
        and (offset == 0 or route[offset - 1].last() == leg[0])
    }
  }
}

// Whether each of a step's candidates joins on to the previous step as `join` says.
spec fn Step.follows(self, area: Park, settings: Settings, previous: Step?) -> Bool {
  (@join is :off_trail) == (@candidates.size == 0) and every candidate in @candidates {
    if @join is :continues {
      previous is some(before)
        and candidate.from is some(from)
        and from < before.candidates.size
        and connects(area, candidate.leg, before.candidates[from].point, candidate.point)
        and length(area, candidate.leg) <= settings.reach(before.reading, @reading)
    } else {
      candidate.leg == [candidate.point]
    }
  }
}

// A step has to continue the walk if there's any way to get to a nearby point in time.
spec fn Step.splits_only_if_stuck(self, area: Park, settings: Settings, previous: Step) -> Bool {
  @join is :continues or every point in 0..area.points.size {
    if is_nearby(area, settings, point, @reading) {
      is_out_of_reach(area, previous.candidates, point, settings.reach(previous.reading, @reading))
    }
  }
}

// Whether some point is within three times the noise of a reading, and this one is at most that
// much further from it than any other.
spec fn is_nearby(area: Park, settings: Settings, point: Int, reading: Reading) -> Bool {
  margin = 300 * settings.noise
  0 <= point < area.points.size
    and (any other in 0..area.points.size { area.is_within(other, reading.position, margin) })
    and every other in 0..area.points.size {
      distance(area.points[point].position, reading.position)
        <= distance(area.points[other].position, reading.position) + margin
    }
}

// Every candidate is nearby, and a reading is off the trails only if no point of the park is.
spec fn Step.is_near_its_reading(self, area: Park, settings: Settings) -> Bool {
  (every candidate in @candidates { is_nearby(area, settings, candidate.point, @reading) })
    and if @join is :off_trail {
      every point in 0..area.points.size { not is_nearby(area, settings, point, @reading) }
    }
}

spec fn is_out_of_reach(area: Park, previous: [Candidate], point: PointId, reach: Int) -> Bool {
  every candidate in previous {
    every path: List<PointId> {
      not connects(area, path, candidate.point, point) or length(area, path) > reach
    }
  }
}

// Claims call this in place of `step_after`, since to a proof it's none if that doesn't return.
fn known_step(area: Park, settings: Settings, previous: Step?, reading: Reading) -> Step? {
  step_after(area, settings, previous, reading)
}

proof fn none_arrives(
  area: Park,
  previous: [Candidate],
  searches: [Paths],
  point: PointId,
  reach: Int,
) {
  require searches.size == previous.size
  require every from, search in searches {
    identical(search.area, area)
      and search.start == previous[from].point
      and search.limit == reach
      and search.distance_to(point) is none
  }

  claim is_out_of_reach(area, previous, point, reach)

  prove every from in 0..previous.size {
    every path: List<PointId> {
      not connects(area, path, previous[from].point, point) or length(area, path) > reach
    }
  } by {
    if connects(area, path, previous[from].point, point) and length(area, path) <= reach {
      paths.finds_every_path(searches[from], path, point)
    }
  }
}
