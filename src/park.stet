// A park's trails, as a network of closely spaced trail points.
part park_rules

import ./geometry { Position, distance, is_part_way, meter }
import ./paths { connects, is_link }

// Neighboring trail points are at most this far apart, give or take rounding.
pub const spacing = 4 * meter

// An index into a park's `points`.
pub type PointId = Size

// `trail` is an index into the park's `trails`. A junction belongs to the trail that came first.
pub data Point { position: Position, trail: Size, neighbors: List<PointId> = [] }

// A trail runs in a straight line from each of its corners to the next.
pub data Trail { name: Text, corners: List<Position> }

// A line counts as often as it's listed.
pub fn Trail.length(self) -> Int {
  claim result == length_through(@corners)

  var total = 0
  for end in 1..@corners.size {
    invariant total == length_through(@corners[..min(end, @corners.size)])

    total += distance(@corners[end - 1], @corners[end])
  }

  total
}

// How long an announcement waits.
pub type Wait = readings(Amount) | seconds(Amount)
pub type Amount = Int where it >= 0

// A wait is shown as a park file spells it.
pub Wait is Shown {
  fn text(self) -> Text {
    match self {
      :readings(count) => "{count}"
      :seconds(seconds) => "{seconds}s"
    }
  }
}

// Something for the guide to announce.
pub data Place {
  name: Text,
  point: PointId,
  // Its position, as the park file spells it.
  written: Text,
  // The wait that the file gives it. Without one, it follows the common wait.
  wait: Wait? = none,
}

pub type Park {
  pub readonly trails: List<Trail>,
  pub readonly points: List<Point>,
  pub readonly places: List<Place> = [],
  west_to_east: List<PointId>,
  // These record how the points were laid, for the claims.
  laid: ProofOnly<List<Line>>,
  corners: ProofOnly<Map<Position, PointId>>,
}
  // Every link lies along a straight line that some trail draws.
  claim links_follow(@laid, @points)
  claim every line in @laid { line.is_straight(@points) }
  claim every line in @laid {
    any trail in @trails { line.is_drawn_by(trail.corners) }
  }
  // Lines join at the corners that they share, and nowhere else.
  claim share_corners(@laid, @corners, @points) and meet_only_at_ends(@laid)
  // No part of a trail is left out.
  claim every trail in @trails { is_laid(trail.corners, @laid, @corners) }
  // `west_to_east` has every point, in order.
  claim every id in @west_to_east { id < @points.size }
  claim every id in 0..@points.size { @west_to_east.has(id) }
  claim every later in 0..@west_to_east.size {
    every earlier in 0..later {
      @points[@west_to_east[earlier]].position.x <= @points[@west_to_east[later]].position.x
    }
  }

// Trails join only where they have a corner in common, so one can pass over another on a bridge.
pub fn Park.new(take trails: List<Trail>) -> Park {
  claim result.trails == old trails

  var builder = Builder {}
  for index, trail in trails {
    invariant every done in 0..index {
      is_laid(trails[done].corners, builder.laid, builder.corners)
    }

    builder.add_trail(index, trail.corners)
  }

  spec corners = builder.corners
  points = take builder.points
  west_to_east =
    List.filled_by(points.size, id => PointId(id)).sorted_by(id => points[id].position.x)
  Park { trails, points, west_to_east, laid: builder.laid, corners: proof_only(corners) }
}

// Puts a place on the trail that passes nearest, which under a bridge may not have the nearest
// point. Returns false if the position isn't on a trail.
pub fn Park.add_place(edit self, name: Str, position: Position, written: Str, wait: Wait?) -> Bool {
  nearby = @points_near(position, spacing)
  point = nearby.min_by(id => @distance_to_links(position, id)) else return false
  @places.push(Place { name, point, written, wait })
  true
}

// How close to a position the trail comes, between a point and its neighbors.
fn Park.distance_to_links(self, position: Position, point: PointId) -> Int {
  here = @position(point)
  var nearest = distance(position, here)
  for neighbor in @points[point].neighbors {
    nearest = min(nearest, geometry.distance_to_line(position, here, @position(neighbor)))
  }

  nearest
}

pub fn Park.position(self, point: PointId) -> Position { @points[point].position }

pub fn Park.trail_name(self, point: PointId) -> Str { @trails[@points[point].trail].name }

// The south-west and north-east corners of a box around the trails.
pub fn Park.bounds(self) -> (Position, Position) {
  var low = @points[0].position, high = @points[0].position
  for trail in @trails {
    for corner in trail.corners {
      low = Position { x: min(low.x, corner.x), y: min(low.y, corner.y) }
      high = Position { x: max(high.x, corner.x), y: max(high.y, corner.y) }
    }
  }

  (low, high)
}

pub spec fn Park.is_within(self, point: Int, center: Position, radius: Int) -> Bool {
  0 <= point < @points.size and distance(@points[point].position, center) <= radius
}

// The trail points within `radius` in a straight line, nearest first.
pub fn Park.points_near(self, center: Position, radius: Int) -> List<PointId> {
  claim every id in result { @is_within(id, center, radius) }
  claim every id in 0..@points.size {
    if @is_within(id, center, radius) { result.has(id) }
  }

  claim every id in result {
    distance(@points[result[0]].position, center) <= distance(@points[id].position, center)
  }

  first = @west_to_east.partition_point(id => @position(id).x < center.x - radius)
  end = @west_to_east.partition_point(id => @position(id).x <= center.x + radius)
  prove every at in end..@west_to_east.size {
    @points[@west_to_east[at]].position.x > center.x + radius
  }

  @west_to_east[first..end]
    .filter(id => distance(@position(id), center) <= radius)
    .sorted_by(id => (distance(@position(id), center), id))
}

type Builder {
  points: List<Point> = [],
  corners: Map<Position, PointId> = Map(),
  // Each pair of corners that's already joined, with the lower id first.
  lines: Set<(PointId, PointId)> = Set(),
  laid: ProofOnly<List<Line>> = proof_only([]),
}

fn Builder.add_trail(edit self, trail: Size, corners: [Position]) {
  proved require @is_sound() and @knows_its_lines()
  claim @is_sound() and @knows_its_lines() and is_laid(corners, @laid, @corners)
  claim keeps_corners(old @corners, @corners) and (old @laid).is_prefix_of(@laid)
  claim every new in (old @laid).size..@laid.size { @laid[new].is_drawn_by(corners) }

  for index in 1..corners.size {
    invariant @is_sound()
      and @knows_its_lines()
      and is_laid(corners[..min(index, corners.size)], @laid, @corners)
    invariant every new in (old @laid).size..@laid.size { @laid[new].is_drawn_by(corners) }

    from = @corner(trail, corners[index - 1])
    to = @corner(trail, corners[index])

    // A line that two trails share is laid once, or it would be its own rival.
    line = (min(from, to), max(from, to))
    if from != to and not @lines.has(line) {
      @lines.add(line)
      @add_line(trail, from, to)
    }
  }
}

fn Builder.corner(edit self, trail: Size, position: Position) -> PointId {
  proved require @is_sound()
  claim @is_sound() and @corners.get(position) == result
  claim keeps_corners(old @corners, @corners) and keeps_positions(old @points, @points)
  claim identical(@laid, old @laid) and identical(@lines, old @lines)

  if @corners.get(position) is some(id) { return id }
  id = @add_point(trail, position)
  @corners[position] = id
  id
}

fn Builder.add_line(edit self, trail: Size, from: PointId, to: PointId) {
  proved require @is_sound() and from != to and from < @points.size and to < @points.size
  proved require @corners.get(@points[from].position) == from
    and @corners.get(@points[to].position) == to
  claim @is_sound() and keeps_positions(old @points, @points)
  claim identical(@corners, old @corners) and identical(@lines, old @lines)
  claim @laid.size == (old @laid).size + 1 and (old @laid).is_prefix_of(@laid)
  claim @laid[@laid.size - 1].start == @points[from].position
    and @laid[@laid.size - 1].end == @points[to].position

  start = @points[from].position
  end = @points[to].position
  parts = distance(start, end).ceil_div(spacing)
  var last = from
  spec var ids: List<PointId> = [from]
  for part in 1..parts {
    invariant ids.size == part and ids[0] == from and ids[part - 1] == last
    invariant @points.size == (old @points).size + part - 1
      and keeps_positions(old @points, @points)
    invariant every index in 1..part { ids[index] == (old @points).size + index - 1 }
    invariant every index, id in ids {
      id < @points.size and is_part_way(@points[id].position, start, end, index, parts)
    }

    invariant adds_links(old @points, @points, ids)

    next = @add_point(trail, geometry.between(start, end, part, parts))
    @link(last, next)
    last = next
    spec ids = ids + [next]
  }

  @link(last, to)
  @laid = proof_only(@laid + [Line { start, end, points: ids + [to] }])
}

fn Builder.add_point(edit self, trail: Size, position: Position) -> PointId {
  @points.push(Point { position, trail })
  @points.size - 1
}

fn Builder.link(edit self, one: PointId, other: PointId) {
  @points[one].neighbors.push(other)
  @points[other].neighbors.push(one)
}
