// Positions on a flat map. Lengths are whole centimeters, so every run gives the same scores.

pub const meter = 100

// 10,000 km is enough for UTM coordinates, and keeps a squared distance within an Int.
pub const max_coordinate = 1_000_000_000

pub type Coordinate = Int where -max_coordinate <= it <= max_coordinate

// x grows to the east, and y to the north.
pub data Position { x: Coordinate, y: Coordinate }

pub spec fn squared_distance(from: Position, to: Position) -> Int {
  (to.x - from.x) * (to.x - from.x) + (to.y - from.y) * (to.y - from.y)
}

// The straight-line distance, rounded down.
pub fn distance(from: Position, to: Position) -> Int {
  claim result >= 0
  claim result * result <= squared_distance(from, to) < (result + 1) * (result + 1)
  claim (to.x - from.x).abs() <= result

  east = to.x - from.x
  north = to.y - from.y
  (east * east + north * north).isqrt()
}

// How far a position is from the nearest part of a straight line, rounded down.
pub fn distance_to_line(position: Position, from: Position, to: Position) -> Int {
  (east, north) = (i128(to.x - from.x), i128(to.y - from.y))
  (x, y) = (position.x - from.x, position.y - from.y)
  (along, across) = (x * east + y * north, x * north - y * east)
  squared_length = east * east + north * north
  if along <= 0 { return distance(position, from) }
  if along >= squared_length { return distance(position, to) }
  Int(across * across / squared_length).isqrt()
}

// Whether a position is less than a centimeter, on each axis, from `part / whole` of the way along
// a straight line.
pub spec fn is_part_way(
  position: Position,
  from: Position,
  to: Position,
  part: Int,
  whole: Int,
) -> Bool {
  opaque

  -whole < (position.x - from.x) * whole - (to.x - from.x) * part < whole
    and -whole < (position.y - from.y) * whole - (to.y - from.y) * part < whole
}

// The position that is `part / whole` of the way along a straight line.
pub fn between(from: Position, to: Position, part: Int, whole: Int) -> Position {
  require 0 <= part <= whole and whole > 0
  claim is_part_way(result, from, to, part, whole)

  Position {
    x: from.x + (to.x - from.x) * part / whole,
    y: from.y + (to.y - from.y) * part / whole,
  }
}

// Neighboring parts of a line are as far apart as they should be, give or take rounding.
pub proof fn parts_are_short(
  one: Position,
  next: Position,
  from: Position,
  to: Position,
  part: Int,
  whole: Int,
) {
  require whole >= 1 and distance(from, to) <= 400 * whole
  require is_part_way(one, from, to, part - 1, whole) and is_part_way(next, from, to, part, whole)
  claim squared_distance(one, next) < 404 * 404

  (east, north) = ((next.x - one.x).abs(), (next.y - one.y).abs())

  // Rounding adds less than 2 cm on each axis.
  (a, b) = (max(east - 2, 0), max(north - 2, 0))
  squares_keep_order(a * whole, to.x - from.x)
  squares_keep_order(b * whole, to.y - from.y)
  prove squared_distance(from, to) < (401 * whole) * (401 * whole)
  prove a * a + b * b < 401 * 401
  prove a + b <= 568
}

proof fn squares_keep_order(small: Int, large: Int) {
  require 0 <= small <= large.abs()
  claim small * small <= large * large
}

expect distance(Position { x: 1, y: 1 }, Position { x: -2, y: 5 }) == 5
expect between(Position { x: 0, y: 8 }, Position { x: 8, y: 0 }, 1, 4) == Position { x: 2, y: 6 }

test "the nearest part of a line is beside a position, or is one of its ends" {
  (from, to) = (Position { x: 0, y: 0 }, Position { x: 80, y: 60 })
  (x, y, expected) = each((40, 30, 0), (37, 34, 5), (-5, -12, 13), (88, 66, 10))
  expect distance_to_line(Position { x, y }, from, to) == expected
  expect distance_to_line(Position { x, y }, to, from) == expected
}

test "the corners of the map are in range" {
  south_west = Position { x: -max_coordinate, y: -max_coordinate }
  north_east = Position { x: max_coordinate, y: max_coordinate }
  expect distance(south_west, north_east) == 2_828_427_124
  north_west = Position { x: -max_coordinate, y: max_coordinate }
  expect distance_to_line(north_west, south_west, north_east) == 1_414_213_562
}
