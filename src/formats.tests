import random
import tasks
import ./counts { Counts }
import ./fixtures { at, creek, point_at, trail }
import ./models
import ./trials

test "a park file has trails and places, in any order" {
  area =
    parse_park("# Ours\r\n\r\nplace Gate #2: the arch: 8,0\r\n  trail  Creek Trail : 0,0  8,0\r\n")
  expect area.trails == [trail("Creek Trail", [(0, 0), (8, 0)])]
  expect area.places
    == [Place { name: "Gate #2: the arch", point: point_at(area, 8, 0), written: "8,0" }]
}

test "a place's line may end in its own wait" (drawn: Amount) {
  amount = each(drawn, 0, Int.max_value())
  (unit, wait) = each(("", Wait.readings(amount)), ("s", Wait.seconds(amount)))
  area =
    parse_park("trail Creek: 0,0 8,0\nplace wait 2: 0,0\twait  {amount}{unit}\nplace Gate: 8,0")
  expect area.places.map(place => place.wait) == [wait, none]
}

test "a place's line reads back as the same place, with the new wait" (wait: Wait?) {
  first_line = "trail Creek: 0,0 8,0\n"
  place = parse_park(first_line + "place  Gate #2:\t滝 :  +8.000,-0  wait 07").places[0]
  expect place_line(place, none) == "place Gate #2:\t滝: +8.000,-0"
  expect parse_park(first_line + place_line(place, wait)).places == [Place { ..place, wait }]
}

test "a place's line can't send commands to the terminal" {
  place = Place { name: "\x1b[2J\u{9b}滝\x07\r", point: 0, written: "0,0" }
  expect place_line(place, :readings(1)) == "place ?[2J?滝??: 0,0 wait 1"
}

// Long enough to have many corners, and small enough to lay out quickly.
type Centimeters = Int where -20_000 <= it <= 20_000
type Corners = List<(Centimeters, Centimeters)> where it.size <= 30

fn written(position: Position) -> Text {
  "{(F64(position.x) / 100.0).to_fixed(2)},{(F64(position.y) / 100.0).to_fixed(2)}"
}

test "a park has just the trails that its file lists" (drawn: [Corners; 3]) {
  var trails = List.filled_by(3, index => trail("Trail {index}", [(0, 0), (1, 0)]))
  for index, corners in drawn {
    for (x, y) in corners {
      line = trails[index].corners.last_items(1) + [Position { x, y }]
      if trails.any(other => lay_ground_twice(other.corners, line)) { continue }
      trails[index].corners.push(line[1])
    }
  }

  lines = trails.map(listed => "trail {listed.name}: {listed.corners.map(written).join(" ")}")
  expect parse_park(lines.join("\n")).trails == trails
}

test "a walk has just the readings that its file lists" (listed: List<Reading>) {
  readings = listed.sorted_by(reading => reading.seconds)
  if readings.is_empty() { return }
  lines = readings.map(reading => "{reading.seconds} {written(reading.position)}")
  expect parse_walk(lines.join("\n")) == readings
}

test "a mistake in a park file has a line number" {
  (line, problem) = each(
    ("road A: 0,0 1,1", Problem.unknown_line),
    ("trail A 0,0 1,1", Problem.unknown_line),
    (": 0,0", Problem.unknown_line),
    ("trail : 0,0 1,1", Problem.no_name),
    ("trail A: 0,0 1", Problem.bad_position),
    ("trail A: 0,0 nan,1", Problem.bad_position),
    ("trail A: 0,0 1,10000000.01", Problem.bad_position),
    ("trail A:", Problem.short_trail),
    ("trail A: 1,1 1,1", Problem.short_trail),
    ("place A: 0,0 4,0", Problem.not_one_position),
    ("place A:", Problem.not_one_position),
    ("place A: wait 3", Problem.bad_position),
    ("place A: 0,0 3", Problem.bad_wait),
    ("place A: 0,0 wait", Problem.bad_wait),
    ("place A: 0,0 wait -1", Problem.bad_wait),
    ("place A: 0,0 wait +1", Problem.bad_wait),
    ("place A: 0,0 wait 1.5", Problem.bad_wait),
    ("place A: 0,0 wait 3 4", Problem.bad_wait),
    ("place A: 0,0 Wait 3", Problem.bad_wait),
    ("place A: 0,0 wait 9223372036854775808", Problem.bad_wait),
    ("place A: 0,0 wait 9223372036854775808s", Problem.bad_wait),
    ("place A: 0,0 wait +1s", Problem.bad_wait),
    ("place A: 0,0 wait 30ss", Problem.bad_wait),
    ("place A: 0,0 wait 30ms", Problem.bad_wait),
    ("trail A: 0,0 4,0 wait 3", Problem.bad_position),
    ("place A: 4,5", Problem.place_off_trail),
  )
  _ = parse_park("trail Creek: 0,0 8,0\n\n{line}") catch mistake {
    expect mistake == Mistake { line: 3, problem }
    return
  }

  panic("the line was accepted")
}

// `text` is a park file, with semicolons between its lines.
fn mistake_in(text: Str) -> Mistake? {
  _ = parse_park(fixtures.file_text(text)) catch mistake { return mistake }
  none
}

test "a line that runs on into a comment or another trail is refused" {
  (text, line) = each(
    ("{creek}; place Waterfall: 100,0 # was: 200,0", 2),
    ("trail Creek: 0,0 400,0trail Ridge: 0,20 200,20", 1),
    ("trail Creek: 0,0 400,0\rtrail Ridge: 0,20 200,20", 1),
  )
  expect mistake_in(text) == Mistake { line, problem: :runs_on }
}

test "no trail or place is lost in the name of what follows it on its line" (position: Position) {
  first = each(written(position), "+.5,-.5", "1e2,3.", "7,8")
  space = each("", " ", "\t ")
  entry = each(
    "trail A:{space}{first} 9,9",
    "place A: b:{space}{first}",
    "place A:{space}{first} wait 3s",
  )
  for joint in ["", " ", "\r"] {
    for next in ["trail B: 0,20 8,20", "place B: 4,0", "# was: 4,0", "# see: the map"] {
      expect mistake_in("{creek}; {entry}{joint}{next}") == Mistake { line: 2, problem: :runs_on }
    }
  }
}

test "a name that hides no entry keeps its colons and #" {
  name = each(
    "Gate #2: the arch",
    "1,2: east",
    "Open 9:30, daily",
    "Post: 1, 2",
    "A: 1,-x",
    "A: at 1,2",
    "A:",
  )
  area = parse_park("trail {name}: 0,0 400,0\nplace {name}: 200,0")
  expect area.trails[0].name == name and area.places[0].name == name
  trial = trials.try_wait(fixtures.matched(area, fixtures.creek_stroll()), :readings(0))
  expect models.tally(trial) == Counts { right: 1 }
}

test "a park is refused if two lines share a stretch but not their corners" {
  (text, line) = each(
    ("{creek}; trail Loop: 0,0 150,0 400,0 400,200; place Waterfall: 200,0", 2),
    ("{creek}; trail Loop: 500,0 300,0", 2),
    ("trail A: 0,0 300,150; trail B: 100,50 200,100", 2),
    ("trail A: 0,0 100,0 50,0", 1),
  )
  expect mistake_in(text)?.line == line
}

test "ground that's laid twice is the last reason to refuse a park, even on an earlier line" {
  (line, problem) = each(
    ("oops", Problem.unknown_line),
    ("trail Far: 0,9 2000000,9", Problem.too_much_trail),
    ("place Cave: 50,50", Problem.place_off_trail),
  )
  expect mistake_in("trail A: 0,0 100,0 50,0; {line}") == Mistake { line: 2, problem }
}

test "a park with several faults is refused for a bad line, then no trails, then a place" {
  (far, cave) = ("trail Far: 0,9 2000001,9", "place Cave: 50,50")
  expect mistake_in("{far}; oops") == Mistake { line: 1, problem: :too_much_trail }
  expect mistake_in("oops; {far}") == Mistake { line: 1, problem: :unknown_line }
  expect mistake_in("{cave}; oops") == Mistake { line: 2, problem: :unknown_line }
  expect mistake_in("{cave}; {far}") == Mistake { line: 2, problem: :too_much_trail }
  expect mistake_in(cave) == Mistake { line: none, problem: :no_trails }
  expect mistake_in("place Gate: 0,0; {cave}; {creek}; {cave}")
    == Mistake { line: 2, problem: :place_off_trail }
}

fn is_on(spot: Position, line: [Position]) -> Bool {
  (ax, ay) = (line[0].x - spot.x, line[0].y - spot.y)
  (bx, by) = (line[1].x - spot.x, line[1].y - spot.y)
  ax * by == ay * bx and ax * bx + ay * by <= 0
}

// A slow model. Two straight lines share a stretch if two different positions are on both, and they
// have the same ends if there are only two in all.
fn lay_ground_twice(one: [Position], other: [Position]) -> Bool {
  for ours in 2..=one.size {
    for theirs in 2..=other.size {
      (first, second) = (one[ours - 2..ours], other[theirs - 2..theirs])
      ends = Set.of(first + second)
      if ends.size > 2 and ends.count(end => is_on(end, first) and is_on(end, second)) >= 2 {
        return true
      }
    }
  }

  false
}

// Up to four trails on a small, skewed grid that's anywhere on the map. Many of these parks
// have lines along each other.
fn crowded_trails(edit rng: random.Rng) -> List<List<Position>> {
  far = max_coordinate - 20 * meter
  (x, y, skew) = (rng.between(-far, far), rng.between(-far, far), rng.between(-1, 1))
  grid = List.filled_by(12, cell => {
    Position { x: x + cell % 3 * 70 + cell / 3 * skew, y: y + cell / 3 * 301 }
  })

  var trails = List<List<Position>>()
  while trails.size < 4 and (trails.is_empty() or rng.chance(0.8)) {
    corners = List.filled_by(rng.between(2, 6), _ => grid[rng.below(grid.size)])
    if Set.of(corners).size > 1 { trails.push(corners) }
  }

  trails
}

test "a park is refused just when it lays ground twice, at the first line that does" (seed: Int) {
  var rng = random.new(seed)
  for _ in 0..20 {
    trails = crowded_trails(edit rng)
    var text = "# Ours", expected: Mistake? = none
    for later, corners in trails {
      text.add("; trail T{later}: {corners.map(written).join(" ")}")
      earlier =
        trails[..later + 1].find_where(other => lay_ground_twice(other, corners)) else continue
      if expected is none {
        expected = Mistake { line: later + 2, problem: :laid_twice("T{later}", "T{earlier}") }
      }
    }

    expect mistake_in(text) == expected
  }
}

test "a park can have exactly 2,000 km of trail, counting a line as often as it's listed" {
  text = "trail A: 0,0 3000,4000 0,0\n".repeat(200)
  expect parse_park(text).trails.size == 200
  expect parse_park(text + "trail B: 0,0 0,0.01") fails Mistake {
    line: 201,
    problem: :too_much_trail,
  }
}

// Reads a park in 4 MB, which is too little to lay out even 100 km of trail.
fn mistake_in_little_memory(text: Str) -> Mistake? {
  tasks.isolated(limits: tasks.Limits { memory: 4 << 20 }, () => {
    _ = parse_park(text) catch mistake { return some(mistake) }
    none
  })
}

test "a park that's too large is refused in little memory, at the trail that makes it so" (
  drawn: List<List<Position>>,
) {
  // The last three trails are the same 800 km, so every park is too large in the end.
  out_and_back: List<Position> = [at(0, 0), at(240_000, 320_000), at(0, 0)]
  trails = drawn.map(corners => [at(0, 0), at(1, 0)][..] + corners) + List.filled(3, out_and_back)
  var text = "# Ours\nplace Gate: 0,0\n", total = 0, culprit: Int? = none
  for index, corners in trails {
    text.add("trail Far: {corners.map(written).join(" ")}\n")
    for end in 1..corners.size { total += geometry.distance(corners[end - 1], corners[end]) }
    if total > 2_000_000 * meter and culprit is none { culprit = index + 3 }
  }

  expect mistake_in_little_memory(text) == Mistake { line: culprit, problem: :too_much_trail }
}

test "a walk file has times and positions, which are rounded to centimeters" {
  expect parse_walk("# Ours\n0 1,2\n7\t-0.126,10000000\n7 3,4") == [
    Reading { seconds: 0, position: at(1, 2) },
    Reading { seconds: 7, position: Position { x: -13, y: max_coordinate } },
    Reading { seconds: 7, position: at(3, 4) },
  ]
}

expect parse_park("# Nothing yet") fails Mistake { line: none, problem: :no_trails }
expect parse_walk("") fails Mistake { line: none, problem: :no_readings }
expect parse_walk("5 0,0\n4 0,0") fails Mistake { line: 2, problem: :out_of_order }
expect parse_walk("5 0;0") fails Mistake { line: 1, problem: :bad_position }

test "a reading needs a whole number of seconds and one position" {
  line = each("0,0", "1.5 0,0", "-1 0,0", "4294967296 0,0", "1 0,0 0,0")
  expect parse_walk(line) fails Mistake { line: 1, problem: :bad_reading }
}

test "no text makes the readers panic" (text: Text) {
  _ = parse_park(text) catch _ {}
  _ = parse_park("trail {text}") catch _ {}
  _ = parse_park("place A: 0,0 wait {text}") catch _ {}
  _ = parse_walk(text) catch _ {}
}
