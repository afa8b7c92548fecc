import random
import ./fixtures { point_at, switchback, trail }
import ./generators { Sketch, sketched_park }
import ./models { all_distances, measure }

test "the next switchback is as far away as the walk around the bend" {
  area = switchback()
  (below, above) = (point_at(area, 160, 0), point_at(area, 160, 12))
  expect Paths(area, below, 9200).distance_to(above) == 9200
  expect Paths(area, below, 9199).distance_to(above) is none
  expect Paths(area, below, 9200).path_to(above).has(point_at(area, 200, 4))
}

test "the search finds the shortest path to all that's in range" (sketch: Sketch, limit: u8) {
  area = sketched_park(sketch)
  reach = Int(limit) * 50
  for start, distances in all_distances(area) {
    paths = Paths(area, start, reach)
    for end, expected in distances {
      if expected is some(walked) and walked <= reach {
        path = paths.path_to(end)
        expect paths.distance_to(end) == walked and measure(area, path) == walked
        expect path.first() == start and path.last() == end
      } else {
        expect paths.distance_to(end) is none
      }
    }
  }
}

// Rows and columns that are 12 m apart, in any order. Each has a corner every 1, 2 or 12 m.
fn mixed_grid(seed: Int, blocks: Int) -> Park {
  var rng = random.new(seed), trails = List<park.Trail>()
  for line in 0..=blocks {
    for is_row in [true, false] {
      step = [1, 2, 12][rng.below(3)]
      corners = List.filled_by(12 * blocks / step + 1, index => {
        if is_row { (index * step, 12 * line) } else { (12 * line, index * step) }
      })

      trails.push(trail("Trail", corners))
    }
  }

  rng.shuffle(edit trails)
  Park(trails)
}

// All the shortest paths to the point that `away` measures from, in the order of their links.
fn shortest_paths(area: Park, away: [Int?], from: PointId) -> List<List<PointId>> {
  if away[from] == 0 { return [[from]] }
  area.points[from].neighbors
    .filter(next => away[next].map(rest => measure(area, [from, next]) + rest) == away[from])
    .flat_map(next => shortest_paths(area, away, next).map(rest => [from][..] + rest))
}

test "of equally short paths, a search takes the fewest links, and then the first laid" (
  seed: Int,
) {
  area = mixed_grid(seed, 2)
  start = seed.floor_mod(area.points.size)
  paths = Paths(area, start, 100 * meter)
  for end, away in all_distances(area) {
    expect shortest_paths(area, away, start).min_by(path => path.size) == paths.path_to(end)
  }
}

test "the search comes to a point at most once by each link, on any mix of corners" (seed: Int) {
  area = mixed_grid(seed, 6)
  paths = Paths(area, seed.floor_mod(area.points.size), 1000 * meter)
  var times = List.filled(area.points.size, 0)
  for way in paths.search.ways { times[way.point] += 1 }
  for id, point in area.points { expect 1 <= times[id] <= point.neighbors.size }
}
