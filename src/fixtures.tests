// Small parks for the tests. All of their numbers are in meters.
import ./geometry { Position, meter }
import ./park { Park, PointId, Trail }

pub fn at(x: Int, y: Int) -> Position { Position { x: x * meter, y: y * meter } }

pub fn trail(name: Str, corners: [(Int, Int)]) -> Trail {
  Trail { name, corners: corners.map(((x, y)) => at(x, y)) }
}

pub fn point_at(area: Park, x: Int, y: Int) -> PointId {
  area.points_near(at(x, y), 0).first() else panic("there's no trail point at {x},{y}")
}

// Two legs that are 12 m apart, and meet only at their east ends.
pub fn switchback() -> Park {
  Park([trail("Zigzag", [(0, 0), (200, 0), (200, 12), (0, 12)])])
}

// Generated trails have their corners on a 5 by 5 grid, so they often meet, cross and overlap.
pub type GridLine = Int where 0 <= it <= 4
pub type Sketch = List<[(GridLine, GridLine); 3]> where 1 <= it.size <= 4

pub fn sketched_park(sketch: Sketch) -> Park {
  Park(sketch.map(corners => trail("Trail", corners.map(((x, y)) => (x * 7, y * 7)))))
}
