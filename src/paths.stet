// Walking along the trails: which points are within a given distance, and by what path.
import ./geometry { distance }
import ./park { Park, PointId }

// A way to get to `point`, which extends the earlier visit at the index `previous`.
data Visit { point: PointId, walked: Int, previous: Size? }

// The shortest paths from one point to all those within a limit.
pub type Paths {
  visits: List<Visit>,
  // The index of each point's shortest visit.
  shortest: Map<PointId, Size>,
}

// Links are all about as long as each other, so a breadth-first search seldom has to visit a point
// again, and needs no priority queue. `visits` is its queue.
pub fn Paths.new(area: Park, start: PointId, limit: Int) -> Paths {
  var paths = Paths {
    visits: [Visit { point: start, walked: 0, previous: none }],
    shortest: Map.of_pairs([(start, 0)]),
  }

  var next: Size = 0
  while next < paths.visits.size {
    visit = paths.visits[next]
    if paths.shortest.get(visit.point) == next {
      for neighbor in area.points[visit.point].neighbors {
        walked = visit.walked + distance(area.position(visit.point), area.position(neighbor))
        if walked <= limit {
          paths.offer(Visit { point: neighbor, walked, previous: next })
        }
      }
    }

    next += 1
  }

  paths
}

fn Paths.offer(edit self, visit: Visit) {
  if @distance_to(visit.point) is some(known) and known <= visit.walked { return }
  @shortest[visit.point] = @visits.size
  @visits.push(visit)
}

pub fn Paths.reached(self) -> List<PointId> { @shortest.keys() }

// How far it is to walk to a point, or none if that's over the limit.
pub fn Paths.distance_to(self, point: PointId) -> Int? { @visits[try @shortest.get(point)].walked }

// The points on the way, including both ends.
pub fn Paths.path_to(self, point: PointId) -> List<PointId> {
  var index = @shortest.get(point) else panic("the point is within the limit")
  var path: List<PointId> = [point]
  while @visits[index].previous is some(previous) {
    index = previous
    path.push(@visits[index].point)
  }

  path.reversed()
}
