// Slow, plain ways to work out what the program does, for the tests to compare it with. They
// mustn't call the code that they check. A model that one file of tests uses is in that file.
import ./counts { Counts }
import ./geometry { distance }
import ./guide { Trial }
import ./matching { Matching }
import ./park { Park, PointId }

// The walking distance between every two points, by Floyd and Warshall's algorithm.
pub fn all_distances(area: Park) -> List<List<Int?>> {
  count = area.points.size
  var known = List.filled(count, List<Int?>.filled(count, none))
  for from, point in area.points {
    known[from][from] = 0
    for to in point.neighbors {
      known[from][to] = distance(point.position, area.position(to))
    }
  }

  for via in 0..count {
    for from in 0..count {
      first = known[from][via] else continue
      for to in 0..count {
        total = first + (known[via][to] else continue)
        known[from][to] = min(total, known[from][to] else total)
      }
    }
  }

  known
}

// A path's length. It panics if the path leaves the trails.
pub fn measure(area: Park, path: [PointId]) -> Int {
  var total = 0
  for index in 1..path.size {
    if not area.points[path[index - 1]].neighbors.has(path[index]) { panic("the path hops") }
    total += distance(area.position(path[index - 1]), area.position(path[index]))
  }

  total
}

// The final route's points at the nearest readings on a trail, at or before `heard` and at or after
// it. There are none unless both readings exist and are within a minute of each other.
pub fn whereabouts(matching: Matching, heard: Size) -> List<PointId> {
  var earlier = List<(Int, PointId)>(), later = List<(Int, PointId)>()
  for reading, leg in matching.final_route() {
    seen = (Int(matching.steps[reading].reading.seconds), leg.last() else continue)
    if reading <= heard { earlier.push(seen) }
    if reading >= heard { later.push(seen) }
  }

  (some((start, from)), some((end, to))) = (earlier.last(), later.first()) else return []
  if end - start > 60 { [] } else { [from, to] }
}

// A trial's counts, worked out without the program's own counting.
pub fn tally(trial: Trial) -> Counts {
  Counts {
    right: trial.announcements.count(said => said.verdict is :right),
    wrong: trial.announcements.count(said => said.verdict is :wrong),
    late: trial.announcements.count(said => said.verdict is :late),
    again: trial.announcements.count(said => said.verdict is :again),
    missed: trial.missed.size,
  }
}
