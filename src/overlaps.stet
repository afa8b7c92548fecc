// Finds ground that a park's trails would lay twice. Straight lines that lie along each other
// become separate paths, unless they have the same two ends.
import sorted { SortedMap }
import ./geometry { Position }
import ./park { Trail }

// Both are indexes into the trails. They're equal if a trail lies along itself.
pub data Overlap { earlier: Size, later: Size }

// The first trail that lays some ground again, with the first trail that it lies along.
pub fn first(trails: [Trail]) -> Overlap? {
  var ground = Ground {}
  for later, trail in trails {
    var beneath = List<Size>()
    for end in 1..trail.corners.size {
      stretch = stretch_between(trail.corners[end - 1], trail.corners[end]) else continue
      beneath += ground.lay(stretch, later)
    }

    if beneath.min() is some(earlier) { return Overlap { earlier, later } }
  }

  none
}

// An endless straight line: its steps east and north in lowest terms, and its offset from 0,0. Each
// line has just one course, whichever way it's drawn.
type Course = (Int, Int, Int)

// A part of a course. Its ends are measured along that, in a unit that depends on the course.
data Stretch { course: Course, start: Int, end: Int }

// It's none if a trail repeats a corner.
fn stretch_between(one: Position, other: Position) -> Stretch? {
  if one == other { return none }
  (from, to) = if (one.x, one.y) < (other.x, other.y) { (one, other) } else { (other, one) }
  steps = (to.x - from.x).gcd(to.y - from.y)
  (east, north) = ((to.x - from.x) / steps, (to.y - from.y) / steps)
  Stretch {
    course: (east, north, east * from.y - north * from.x),
    start: east * from.x + north * from.y,
    end: east * to.x + north * to.y,
  }
}

data Laid { end: Int, trail: Size }

// The stretches so far, by their course and start. No two of them overlap.
type Ground { stretches: SortedMap<(Course, Int), Laid> = SortedMap() }

// Lays a stretch, or else returns the trails of those that it overlaps without having their ends.
fn Ground.lay(edit self, stretch: Stretch, trail: Size) -> List<Size> {
  var beneath = List<Size>()
  for entry in @stretches.iter().less_than((stretch.course, stretch.end)).descending() {
    ((course, start), laid) = (entry.key, entry.value)
    if course != stretch.course or laid.end <= stretch.start { break }
    if start == stretch.start and laid.end == stretch.end { return [] }
    beneath.push(laid.trail)
  }

  if beneath.is_empty() {
    _ = @stretches.put((stretch.course, stretch.start), Laid { end: stretch.end, trail })
  }

  beneath
}
