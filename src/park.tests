import ./fixtures { at, point_at, switchback, trail }
import ./generators { Sketch, sketched_park }

fn neighbors_at(area: Park, x: Int, y: Int) -> List<Position> {
  area.points[point_at(area, x, y)].neighbors.map(id => area.position(id))
}

test "a trail has a point every 4 m" {
  area = Park([trail("Creek", [(0, 0), (12, 0)])])
  expect area.points.size == 4
  expect neighbors_at(area, 4, 0) == [at(0, 0), at(8, 0)]
}

test "trails join at a corner that they share" {
  area = Park([trail("Creek", [(0, 0), (8, 0), (16, 0)]), trail("Ridge", [(8, 0), (8, 8)])])
  expect neighbors_at(area, 8, 0) == [at(4, 0), at(12, 0), at(8, 4)]
  expect area.trail_name(point_at(area, 8, 0)) == "Creek"
  expect area.trail_name(point_at(area, 8, 4)) == "Ridge"
}

test "trails that only cross don't join" {
  area = Park([trail("Creek", [(0, 4), (8, 4)]), trail("Bridge", [(4, 0), (4, 8)])])
  expect area.points_near(at(4, 4), 0).map(id => area.points[id].neighbors.size) == [2, 2]
}

test "a line that two trails share is laid once" {
  area = Park([trail("Out", [(0, 0), (8, 0)]), trail("Back", [(8, 0), (8, 0), (0, 0)])])
  expect area.points.size == 3
}

test "a place has to be on a trail" {
  var area = switchback()
  expect area.add_place("Bench", at(41, 1), "41,1", none)
  expect not area.add_place("Cave", at(40, 6), "40,6", none)
  expect area.places == [Place { name: "Bench", point: point_at(area, 40, 0), written: "41,1" }]
}

// Both trails are about 40 m long, at any angle, and pass within 3 m of 0,0.
type Heading = Int where 0 <= it < 360
type Shift = Int where -200 <= it <= 200
type Crossing = [(Heading, Shift, Shift); 2]

fn crossing_trail(heading: Heading, east: Shift, north: Shift) -> Trail {
  angle = F64(heading).to_radians()
  (x, y) = ((2000.0 * angle.cos()).to_int_clamped(), (2000.0 * angle.sin()).to_int_clamped())
  corners = [-1, 1].map(side => Position { x: east + side * x, y: north + side * y })
  Trail { name: "Trail", corners }
}

test "a place goes on the trail that it lies on, however close another comes" (
  crossing: Crossing,
  along: Shift,
) {
  var area = Park(crossing.map(((heading, east, north)) => crossing_trail(heading, east, north)))
  own = each(0, 1)
  (ends, others) = (area.trails[own].corners, area.trails[1 - own].corners)
  spot = geometry.between(ends[0], ends[1], 2000 + along, 4000)

  // A spot that's on both trails, give or take rounding, can go on either.
  is_on_both = List
    .filled_by(4001, part => geometry.between(others[0], others[1], part, 4000))
    .any(position => distance(position, spot) <= 5)

  expect area.add_place("Waterfall", spot, "", none)
  point = area.points[area.places[0].point]
  expect point.trail == own or is_on_both
  expect area.points.all(other => {
    other.trail != point.trail or distance(point.position, spot) <= distance(other.position, spot)
  })
}

// The corners are rounded, so this allows a few centimeters.
fn is_on_line(position: Position, from: Position, to: Position) -> Bool {
  distance(from, position) + distance(position, to) <= distance(from, to) + 3
}

test "every link is short, goes both ways and lies along a trail" (sketch: Sketch) {
  area = sketched_park(sketch)
  for id, point in area.points {
    for neighbor in point.neighbors {
      other = area.points[neighbor]
      expect other.neighbors.has(id) and distance(point.position, other.position) <= 402
      expect area.trails.any(drawn => [1, 2].any(end => {
        (from, to) = (drawn.corners[end - 1], drawn.corners[end])
        is_on_line(point.position, from, to) and is_on_line(other.position, from, to)
      }))
    }
  }
}

test "every point lies on the trail that it's named after" (sketch: Sketch) {
  area = sketched_park(sketch)
  for point in area.points {
    corners = area.trails[point.trail].corners
    expect [1, 2].any(end => is_on_line(point.position, corners[end - 1], corners[end]))
  }
}

test "the nearby points are all those in the radius" (sketch: Sketch, x: u8, y: u8, radius: u8) {
  area = sketched_park(sketch)
  center = at(x % 32, y % 32)
  limit = Int(radius) * 10
  found = area.points_near(center, limit)
  expect found.map(id => distance(area.position(id), center)).is_sorted()
  for id, point in area.points {
    expect found.count(each_id => each_id == id)
      == if distance(point.position, center) <= limit { 1 } else { 0 }
  }
}
