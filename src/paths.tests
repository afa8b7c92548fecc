import ./fixtures { Sketch, all_distances, measure, point_at, sketched_park, switchback }

test "the next switchback is as far away as the walk around the bend" {
  area = switchback()
  (below, above) = (point_at(area, 160, 0), point_at(area, 160, 12))
  expect Paths(area, below, 9200).distance_to(above) == 9200
  expect Paths(area, below, 9199).distance_to(above) is none
  expect Paths(area, below, 9200).path_to(above).has(point_at(area, 200, 4))
}

test "the search finds the shortest path to all that's in range" (sketch: Sketch, limit: u8) {
  area = sketched_park(sketch)
  reach = Int(limit) * 50
  for start, distances in all_distances(area) {
    paths = Paths(area, start, reach)
    for end, expected in distances {
      if expected is some(walked) and walked <= reach {
        path = paths.path_to(end)
        expect paths.distance_to(end) == walked and measure(area, path) == walked
        expect path.first() == start and path.last() == end
      } else {
        expect paths.distance_to(end) is none
      }
    }
  }
}
