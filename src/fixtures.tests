// Small parks for the tests. All of their numbers are in meters.
import random
import ./app { App, Walk }
import ./counts { Counts }
import ./formats
import ./geometry { Position, distance, meter }
import ./guide { Ranges, Replay, Trial }
import ./matching { Matching, Reading, Settings }
import ./park { Park, PointId, Trail, Wait }

pub fn at(x: Int, y: Int) -> Position { Position { x: x * meter, y: y * meter } }

pub fn trail(name: Str, corners: [(Int, Int)]) -> Trail {
  Trail { name, corners: corners.map(((x, y)) => at(x, y)) }
}

pub fn point_at(area: Park, x: Int, y: Int) -> PointId {
  area.points_near(at(x, y), 0).first() else panic("there's no trail point at {x},{y}")
}

// Two legs that are side by side, and meet only at their east ends.
pub fn switchback(apart: Int = 12) -> Park {
  Park([trail("Zigzag", [(0, 0), (200, 0), (200, apart), (0, apart)])])
}

// Generated trails have their corners on a 5 by 5 grid, so they often meet, cross and overlap.
pub type GridLine = Int where 0 <= it <= 4
pub type Sketch = List<[(GridLine, GridLine); 3]> where 1 <= it.size <= 4

pub fn sketched_park(sketch: Sketch) -> Park {
  Park(sketch.map(corners => trail("Trail", corners.map(((x, y)) => (x * 7, y * 7)))))
}

// The walking distance between every two points, by Floyd and Warshall's algorithm.
pub fn all_distances(area: Park) -> List<List<Int?>> {
  count = area.points.size
  var known = List.filled(count, List<Int?>.filled(count, none))
  for from, point in area.points {
    known[from][from] = 0
    for to in point.neighbors {
      known[from][to] = distance(point.position, area.position(to))
    }
  }

  for via in 0..count {
    for from in 0..count {
      first = known[from][via] else continue
      for to in 0..count {
        total = first + (known[via][to] else continue)
        known[from][to] = min(total, known[from][to] else total)
      }
    }
  }

  known
}

// A path's length. It panics if the path leaves the trails.
pub fn measure(area: Park, path: [PointId]) -> Int {
  var total = 0
  for index in 1..path.size {
    if not area.points[path[index - 1]].neighbors.has(path[index]) { panic("the path hops") }
    total += distance(area.position(path[index - 1]), area.position(path[index]))
  }

  total
}

// The final route's points at the nearest readings on a trail, at or before `heard` and at or after
// it. There are none unless both readings exist and are within a minute of each other.
pub fn whereabouts(matching: Matching, heard: Size) -> List<PointId> {
  var earlier = List<(Int, PointId)>(), later = List<(Int, PointId)>()
  for reading, leg in matching.final_route() {
    seen = (Int(matching.steps[reading].reading.seconds), leg.last() else continue)
    if reading <= heard { earlier.push(seen) }
    if reading >= heard { later.push(seen) }
  }

  (some((start, from)), some((end, to))) = (earlier.last(), later.first()) else return []
  if end - start > 60 { [] } else { [from, to] }
}

// Readings that are 10 s apart. With the default settings, the visitor can walk 29 m in that time.
pub fn walk(positions: [(Int, Int)]) -> List<Reading> {
  List.filled_by(positions.size, index => {
    (x, y) = positions[index]
    Reading { seconds: u32(10 * index), position: at(x, y) }
  })
}

pub fn matched(area: Park, positions: [(Int, Int)]) -> Matching {
  Matching(Frozen.of(area), Settings {}, walk(positions))
}

pub fn opened(take matching: Matching) -> App { App([Walk("only.walk", matching)]) }

pub fn try_wait(matching: Matching, readings: Size) -> Trial {
  trial_with(matching, :readings(readings))
}

pub fn trial_with(matching: Matching, wait: Wait) -> Trial {
  Replay(Frozen.of(matching), Frozen.of(Ranges(matching.area))).try_wait(wait)
}

// A trial's counts, worked out without the program's own counting.
pub fn tally(trial: Trial) -> Counts {
  Counts {
    right: trial.announcements.count(said => said.verdict is :right),
    wrong: trial.announcements.count(said => said.verdict is :wrong),
    late: trial.announcements.count(said => said.verdict is :late),
    again: trial.announcements.count(said => said.verdict is :again),
    missed: trial.missed.size,
  }
}

pub fn starred(matching: Matching) -> Size? {
  counts.best_wait(List.filled_by(matching.steps.size, wait => tally(try_wait(matching, wait))))
}

// A generated walk across a sketched park: each reading's pause in seconds, and its x and y.
pub type Pause = Int where 0 <= it <= 12
pub type Meters = Int where 0 <= it <= 32
pub type Stroll = List<(Pause, Meters, Meters)> where it.size <= 12

// The noise is low, so that a stroll is sometimes off the trails or out of reach.
pub fn strolled(sketch: Sketch, stroll: [(Pause, Meters, Meters)]) -> Matching {
  var readings = List<Reading>(), seconds = 0
  for (pause, x, y) in stroll {
    seconds += pause
    readings.push(Reading { seconds: u32(seconds), position: at(x, y) })
  }

  Matching(Frozen.of(sketched_park(sketch)), Settings { noise: 3 }, readings)
}

// The ridge runs 20 m above the creek, and turns north after passing over the waterfall.
pub fn ridge_and_creek() -> Park {
  var area = Park([
    trail("Creek", [(0, 0), (400, 0)]),
    trail("Ridge", [(0, 0), (0, 20), (200, 20), (200, 200)]),
  ])
  if not area.add_place("Waterfall", at(180, 0)) { panic("the waterfall is on the creek") }
  area
}

// A walk along the ridge, whose readings are nearer to the creek until the ridge turns north.
pub fn misleading_walk() -> Matching {
  readings = [(140, 9), (154, 9), (168, 9), (182, 9), (196, 9), (200, 28), (200, 42), (200, 56)]
  matched(ridge_and_creek(), readings)
}

// Two trails that are 20 m apart and never meet, with a waterfall halfway along the first.
pub fn side_by_side(creek: Str = "Creek", ridge: Str = "Ridge") -> Park {
  var area = Park([trail(creek, [(0, 0), (200, 0)]), trail(ridge, [(0, 20), (200, 20)])])
  if not area.add_place("Waterfall", at(100, 0)) { panic("the waterfall is on the creek") }
  area
}

// `readings` is a walk file, with semicolons between its lines.
pub fn walked(readings: Str, area: Park = side_by_side()) -> Matching {
  Matching(Frozen.of(area), Settings {}, formats.parse_walk(readings.replace(";", "\n")))
}

// The visitor stands at that waterfall, while the live guess flips to the ridge and back twice.
pub const wavering = "0 100,8; 10 100,14; 20 100,6; 30 100,14; 40 100,6; 50 100,0"

// The same with a reading each second, and a guess that flips to the ridge and back after 12 of
// them.
pub fn slow_flip() -> Text {
  heights = List.filled(12, 9) + List.filled(3, 20) + List.filled(85, 0)
  List.filled_by(100, second => "{second} 100,{heights[second]}").join(";")
}

// A park file with that waterfall on its third line, which ends in `ending`.
pub fn three_places(ending: Str = "") -> Text {
  """
    trail Creek: 0,0 400,0
    trail Ridge: 0,20 200,20
    place Waterfall: 100,0 {ending}
    place Bridge: 300.0,1
    place Bench: 20,20
    """
}

// The visitor walks over that park's bridge.
pub const crossing = "0 260,0; 20 292,0; 40 324,0; 60 356,0"

// A park with a waterfall halfway along its creek, and these lines between the two.
pub fn creek_with(lines: Str) -> Park {
  formats.parse_park("trail Creek: 0,0 400,0\n{lines}\nplace Waterfall: 200,0")
}

// 29 positions that are exactly on that creek.
pub fn creek_stroll() -> List<(Int, Int)> { List.filled_by(29, index => (14 * index, 0)) }

// A loop with a ridge above its creek. Two places are close together, and one is over another.
fn valley() -> Park {
  var area = Park([
    trail("Creek", [(0, 0), (53, 2), (101, -3), (150, 0)]),
    trail("Ridge", [(0, 0), (3, 17), (70, 19), (108, 16), (150, 0)]),
    trail("Spur", [(70, 19), (75, 90)]),
  ])
  places = [("Waterfall", 80, -1), ("Pool", 101, -3), ("Lookout", 70, 19), ("Gate", 0, 0)]
  for (name, x, y) in places {
    if not area.add_place(name, at(x, y)) { panic("{name} is on a trail") }
  }

  area
}

// A visitor who wanders in the valley. The readings are pulled north or south for a while, and now
// and then there's a long pause, a stray reading or a jump that can't be walked.
pub fn ramble(seed: Int, count: Size) -> Matching {
  area = valley()
  var rng = random.new(seed), readings = List<Reading>(), seconds = 0
  var here = rng.below(area.points.size), last = here, pull = 0
  for _ in 0..count {
    pause = if rng.chance(0.1) { 40 } else { 10 }
    seconds += pause
    if rng.chance(0.03) { here = rng.below(area.points.size) }
    for _ in 0..rng.between(0, pause * 6 / 10) {
      onward = area.points[here].neighbors.filter(next => next != last)
      (last, here) = (here, rng.choice(onward) else last)
    }

    if rng.chance(0.3) { pull = rng.between(-14 * meter, 14 * meter) }
    stray = if rng.chance(0.05) { 150 * meter } else { 0 }
    position = Position {
      x: area.position(here).x + rng.between(-5 * meter, 5 * meter),
      y: area.position(here).y + rng.between(-5 * meter, 5 * meter) + pull - stray,
    }

    readings.push(Reading { seconds: u32(seconds), position })
  }

  Matching(Frozen.of(area), Settings { noise: 6 }, readings)
}

// A visitor who loiters by a pond, with many flipped guesses and stray readings. The way round is
// so short that one leg can go out of a place's range and come back into it from the other side.
pub fn loiter(seed: Int, count: Size) -> Matching {
  var area = Park([
    trail("Pond", [(0, 0), (48, 0), (48, 12), (0, 12), (0, 0)]),
    trail("Ridge", [(0, -12), (48, -12)]),
  ])
  for (name, x, y) in [("Jetty", 24, 0), ("Bench", 48, 4)] {
    if not area.add_place(name, at(x, y)) { panic("{name} is on a trail") }
  }

  pauses = [0, 10, 20, 30, 30, 31]
  var rng = random.new(seed), readings = List<Reading>(), seconds = 0
  for _ in 0..count {
    seconds += pauses[rng.below(pauses.size)]
    y = if rng.chance(0.2) { 500 } else { rng.between(-12, 14) }
    readings.push(Reading { seconds: u32(seconds), position: at(rng.between(0, 48), y) })
  }

  Matching(Frozen.of(area), Settings { noise: 5 }, readings)
}
