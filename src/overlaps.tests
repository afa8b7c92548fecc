import ./fixtures { trail }
import ./geometry { max_coordinate }

test "lines that only touch, cross or run side by side don't overlap" {
  other = each(
    [(8, 0), (12, 0)],
    [(0, 0), (-4, 0)],
    [(4, 0), (4, 4)],
    [(4, -4), (4, 4)],
    [(0, 1), (6, 1)],
  )
  expect first([trail("Creek", [(0, 0), (8, 0)]), trail("Other", other)]) is none
}

test "a centimeter tells two lines apart, from one corner of the map to the other" {
  (far, side) = (max_coordinate, each(1, -1))
  start = Position { x: -far, y: -far * side }
  whole = Trail { name: "Whole", corners: [start, Position { x: far, y: far * side }] }
  along = Trail { name: "Along", corners: [Position { x: far - 1, y: (far - 1) * side }, start] }
  beside = Trail { name: "Beside", corners: [Position { x: far - 1, y: far * side }, start] }
  expect first([whole, beside, along]) == Overlap { earlier: 0, later: 2 }
}
