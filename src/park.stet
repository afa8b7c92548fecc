// A park's trails, as a network of closely spaced trail points.
import ./geometry { Position, distance, meter }

// Neighboring trail points are at most this far apart, give or take rounding.
pub const spacing = 4 * meter

// An index into a park's `points`.
pub type PointId = Size

// `trail` is an index into the park's `trails`. A junction belongs to the trail that came first.
pub data Point { position: Position, trail: Size, neighbors: List<PointId> = [] }

// A trail runs in a straight line from each of its corners to the next.
pub data Trail { name: Text, corners: List<Position> }

// Something for the guide to announce.
pub data Place { name: Text, point: PointId }

pub type Park {
  pub readonly trails: List<Trail>,
  pub readonly points: List<Point>,
  pub readonly places: List<Place> = [],
  west_to_east: List<PointId>,
}
  // `west_to_east` has every point, in order.
  claim every id in @west_to_east { id < @points.size }
  claim every id in 0..@points.size { @west_to_east.has(id) }
  claim every later in 0..@west_to_east.size {
    every earlier in 0..later {
      @points[@west_to_east[earlier]].position.x <= @points[@west_to_east[later]].position.x
    }
  }

// Trails join only where they have a corner in common, so one can pass over another on a bridge.
pub fn Park.new(take trails: List<Trail>) -> Park {
  var builder = Builder {}
  for index, trail in trails { builder.add_trail(index, trail.corners) }

  points = take builder.points
  west_to_east =
    List.filled_by(points.size, id => PointId(id)).sorted_by(id => points[id].position.x)
  Park { trails, points, west_to_east }
}

// Puts a place on the nearest trail point. Returns false if the position isn't on a trail.
pub fn Park.add_place(edit self, name: Str, position: Position) -> Bool {
  point = @points_near(position, spacing).first() else return false
  @places.push(Place { name, point })
  true
}

pub fn Park.position(self, point: PointId) -> Position { @points[point].position }

pub fn Park.trail_name(self, point: PointId) -> Str { @trails[@points[point].trail].name }

// The south-west and north-east corners of a box around the trails.
pub fn Park.bounds(self) -> (Position, Position) {
  var low = @points[0].position, high = @points[0].position
  for trail in @trails {
    for corner in trail.corners {
      low = Position { x: min(low.x, corner.x), y: min(low.y, corner.y) }
      high = Position { x: max(high.x, corner.x), y: max(high.y, corner.y) }
    }
  }

  (low, high)
}

pub spec fn Park.is_within(self, point: Int, center: Position, radius: Int) -> Bool {
  0 <= point < @points.size and distance(@points[point].position, center) <= radius
}

// The trail points within `radius` in a straight line, nearest first.
pub fn Park.points_near(self, center: Position, radius: Int) -> List<PointId> {
  claim every id in result { @is_within(id, center, radius) }
  claim every id in 0..@points.size {
    if @is_within(id, center, radius) { result.has(id) }
  }

  claim every id in result {
    distance(@points[result[0]].position, center) <= distance(@points[id].position, center)
  }

  first = @west_to_east.partition_point(id => @position(id).x < center.x - radius)
  end = @west_to_east.partition_point(id => @position(id).x <= center.x + radius)
  prove every at in 0..first { @points[@west_to_east[at]].position.x < center.x - radius }
  prove every at in end..@west_to_east.size {
    @points[@west_to_east[at]].position.x > center.x + radius
  }

  prove every at in 0..@west_to_east.size {
    if @is_within(@west_to_east[at], center, radius) { first <= at < end }
  }

  prove every id in 0..@points.size {
    if @is_within(id, center, radius) { @west_to_east[first..end].has(id) }
  }

  @west_to_east[first..end]
    .filter(id => distance(@position(id), center) <= radius)
    .sorted_by(id => (distance(@position(id), center), id))
}

type Builder {
  points: List<Point> = [],
  corners: Map<Position, PointId> = Map(),
  // Each pair of corners that's already joined, with the lower id first.
  lines: Set<(PointId, PointId)> = Set(),
}

fn Builder.add_trail(edit self, trail: Size, corners: [Position]) {
  for index in 1..corners.size {
    from = @corner(trail, corners[index - 1])
    to = @corner(trail, corners[index])

    // A line that two trails share is laid once, or it would be its own rival.
    line = (min(from, to), max(from, to))
    if from != to and not @lines.has(line) {
      @lines.add(line)
      @add_line(trail, from, to)
    }
  }
}

fn Builder.corner(edit self, trail: Size, position: Position) -> PointId {
  if @corners.get(position) is some(id) { return id }
  id = @add_point(trail, position)
  @corners[position] = id
  id
}

fn Builder.add_line(edit self, trail: Size, from: PointId, to: PointId) {
  start = @points[from].position
  end = @points[to].position
  parts = distance(start, end).ceil_div(spacing)
  var last = from
  for part in 1..parts {
    next = @add_point(trail, geometry.between(start, end, part, parts))
    @link(last, next)
    last = next
  }

  @link(last, to)
}

fn Builder.add_point(edit self, trail: Size, position: Position) -> PointId {
  @points.push(Point { position, trail })
  @points.size - 1
}

fn Builder.link(edit self, one: PointId, other: PointId) {
  @points[one].neighbors.push(other)
  @points[other].neighbors.push(one)
}
