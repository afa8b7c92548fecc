// Walking along the trails: which points are within a given distance, and by what path.
import ./geometry { distance, meter }
import ./park { Park, PointId }

pub spec fn is_link(area: Park, from: PointId, to: PointId) -> Bool {
  from < area.points.size and to < area.points.size and area.points[from].neighbors.has(to)
}

pub spec fn link_length(area: Park, from: PointId, to: PointId) -> Int {
  claim result >= 0

  if not is_link(area, from, to) { return 0 }
  distance(area.points[from].position, area.points[to].position)
}

pub spec fn length(area: Park, path: [PointId]) -> Int {
  claim result >= 0

  if path.size < 2 {
    0
  } else {
    link_length(area, path[0], path[1]) + length(area, path[1..])
  }
}

// Whether a path goes from one point to another without leaving the trails.
pub spec fn connects(area: Park, path: [PointId], from: PointId, to: PointId) -> Bool {
  path.size > 0
    and path[0] == from
    and path[path.size - 1] == to
    and every i in 1..path.size { is_link(area, path[i - 1], path[i]) }
}

// A way to get to `point`, which extends the earlier way at the index `previous`.
data Way { point: PointId, walked: Int, previous: Size? }

// `shortest` has the index of each point's shortest way.
type Search { ways: List<Way>, shortest: Map<PointId, Size> }

// The shortest paths from one point to all those within a limit.
pub type Paths {
  pub readonly area: read Park,
  pub readonly start: PointId,
  pub readonly limit: Int,
  search: Search,
}
  claim @search.is_sound(@area, @start, @limit)
  claim @search.has_reached(@start, 0)
  claim @search.is_expanded(@area, @limit, [])

// This is Dijkstra's algorithm on the junctions. It goes on from the nearest one first, so it never
// has to go on from one twice, however the links differ in length.
pub fn Paths.new(area: Park, start: PointId, limit: Int) -> Paths {
  require limit >= 0
  claim identical(result.area, area) and result.start == start and result.limit == limit

  var search = Search { ways: [Way { point: start, walked: 0, previous: none }], shortest: Map() }

  search.shortest[start] = 0

  var queue = Queue { along_trails: [0] }
  while queue.pop() is some(next) {
    invariant search.is_sound(area, start, limit) and search.has_reached(start, 0)
    invariant search.is_expanded(area, limit, queue.waiting())

    way = search.ways[next]
    if search.shortest.get(way.point) != next { continue }
    for done, neighbor in area.points[way.point].neighbors {
      invariant next < search.ways.size and search.ways[next] == way
      invariant search.is_sound(area, start, limit) and search.has_reached(start, 0)
      invariant search.is_expanded(area, limit, queue.waiting() + [next])
      invariant every i in 0..done {
        search.has_tried(area, limit, way, area.points[way.point].neighbors[i])
      }

      walked = way.walked + distance(area.position(way.point), area.position(neighbor))
      if walked <= limit and search.offer(neighbor, walked, next) {
        queue.push(search.ways.size - 1, walked, area.points[neighbor].neighbors.size > 2)
      }
    }
  }

  Paths { area, start, limit, search }
}

// With frequent readings, this is more than the whole reach.
const first_range = 100 * meter

// A search from each start, which finds every target that's within `limit` of it. After a long
// pause the whole park may be, so they go only about as far as the furthest target.
pub fn search_from_each(
  area: Park,
  starts: [PointId],
  targets: [PointId],
  limit: Int,
) -> List<Paths> {
  require limit >= 0
  claim result.size == starts.size
  claim every index, search in result {
    identical(search.area, area)
      and search.start == starts[index]
      and search.limit <= limit
      and (search.limit == limit or search.reaches_all(targets))
  }

  var searches = List<Paths>(), range = min(first_range, limit)
  for start in starts {
    var search = Paths(area, start, range)
    while range < limit and not search.reaches_all(targets) {
      range = min(2 * range, limit)
      search = Paths(area, start, range)
    }

    searches.push(search)
  }

  searches
}

fn Paths.reaches_all(self, targets: [PointId]) -> Bool {
  targets.all(target => @distance_to(target) is not none)
}

// Adds a way, or returns false if there's already a better one to its point.
fn Search.offer(edit self, point: PointId, walked: Int, previous: Size) -> Bool {
  if @shortest.get(point) is some(index) {
    known = @ways[index]
    is_better = walked < known.walked
      or (walked == known.walked and known.previous is some(other) and @wins_tie(previous, other))
    if not is_better { return false }
  }

  @shortest[point] = @ways.size
  @ways.push(Way { point, walked, previous })
  true
}

// Whether one way has fewer links than another, or as many and the link that was laid first where
// they part. The first way is just the start, and those that extend the same way are in the order
// of their links.
fn Search.wins_tie(self, one: Size, other: Size) -> Bool {
  var ours = one, theirs = other
  while @ways[ours].previous is some(our_last)
      and @ways[theirs].previous is some(their_last)
      and our_last != their_last {
    (ours, theirs) = (our_last, their_last)
  }

  ours < theirs
}

// The indexes of the ways that a search has yet to go on from. Only those at junctions have to
// wait their turn, and it's quicker to keep the rest out of the heap.
type Queue { along_trails: List<Size>, junctions: Heap<Turn> = Heap() }
data Turn { walked: Int, index: Size }

fn is_nearer(one: Turn, other: Turn) -> Bool { one.walked < other.walked }

fn Queue.push(edit self, index: Size, walked: Int, is_junction: Bool) {
  claim @waiting().has(index) and every other in (old self).waiting() { @waiting().has(other) }

  if is_junction {
    @junctions.push(Turn { walked, index }, is_nearer)
  } else {
    @along_trails.push(index)
  }
}

fn Queue.pop(edit self) -> Size? {
  claim every index in (old self).waiting() { result == index or @waiting().has(index) }
  claim if result is none { @waiting().size == 0 }

  @along_trails.pop() else @junctions.pop(is_nearer)?.index
}

spec fn Queue.waiting(self) -> [Size] { @along_trails + @junctions.items().map(turn => turn.index) }

pub fn Paths.reached(self) -> List<PointId> { @search.shortest.keys() }

// How far it is to walk to a point, or none if that's over the limit.
pub fn Paths.distance_to(self, point: PointId) -> Int? {
  claim if result is some(walked) { 0 <= walked <= @limit }

  @search.ways[try @search.shortest.get(point)].walked
}

// The points on the way, including both ends.
pub fn Paths.path_to(self, point: PointId) -> List<PointId> {
  claim connects(@area, result, @start, point)
  claim @distance_to(point) is some(walked) and walked == length(@area, result)

  ways = @search.ways
  var index = @search.shortest.get(point) else panic("the point is within the limit")
  spec total = ways[index].walked
  var path: List<PointId> = [point]
  while ways[index].previous is some(previous) {
    invariant index < ways.size and connects(@area, path.reversed(), ways[index].point, point)
    invariant ways[index].walked + length(@area, path.reversed()) == total

    index = previous
    path.push(ways[index].point)
  }

  path.reversed()
}

// The search misses nothing: however a point can be walked to within the limit, it finds a way
// that's no longer.
pub proof fn finds_every_path(paths: Paths, path: [PointId], end: PointId) {
  require connects(paths.area, path, paths.start, end) and length(paths.area, path) <= paths.limit
  claim paths.distance_to(end) is some(walked) and walked <= length(paths.area, path)

  follows_path(paths.search, paths.area, paths.limit, path, 0)
}

// Each way is just the start, or goes one link further than an earlier one.
spec fn Search.is_sound(self, area: Park, start: PointId, limit: Int) -> Bool {
  (every point, index in @shortest { index < @ways.size and @ways[index].point == point })
    and every index, way in @ways {
      0 <= way.walked <= limit
        and if way.previous is some(previous) {
          previous < index
            and is_link(area, @ways[previous].point, way.point)
            and way.walked
              == @ways[previous].walked + link_length(area, @ways[previous].point, way.point)
        } else {
          way.point == start and way.walked == 0
        }
    }
}

spec fn Search.has_reached(self, point: PointId, walked: Int) -> Bool {
  @shortest.get(point) is some(index) and index < @ways.size and @ways[index].walked <= walked
}

spec fn Search.has_tried(self, area: Park, limit: Int, way: Way, neighbor: PointId) -> Bool {
  walked = way.walked + link_length(area, way.point, neighbor)
  walked > limit or @has_reached(neighbor, walked)
}

// Every link has been tried from each way that's still a shortest one, unless it's waiting.
spec fn Search.is_expanded(self, area: Park, limit: Int, waiting: [Size]) -> Bool {
  every index, way in @ways {
    if not waiting.has(index) and @shortest.get(way.point) == index {
      way.point < area.points.size and every neighbor in area.points[way.point].neighbors {
        @has_tried(area, limit, way, neighbor)
      }
    }
  }
}

proof fn follows_path(search: Search, area: Park, limit: Int, path: [PointId], walked: Int) {
  require every point, index in search.shortest {
    index < search.ways.size and search.ways[index].point == point
  }

  require search.is_expanded(area, limit, [])
  require path.size > 0 and connects(area, path, path[0], path[path.size - 1])
  require search.has_reached(path[0], walked) and walked + length(area, path) <= limit
  claim search.has_reached(path[path.size - 1], walked + length(area, path))

  if path.size > 1 {
    follows_path(search, area, limit, path[1..], walked + link_length(area, path[0], path[1]))
  }
}
