// Parks and walks that are generated from a test's parameters. Their numbers are in meters.
import random
import ./fixtures { at, recorded, trail, with_places }
import ./geometry { Position, meter }
import ./matching { Matching, Reading, Settings }
import ./park { Park }

// Generated trails have their corners on a 5 by 5 grid, so they often meet, cross and overlap.
pub type GridLine = Int where 0 <= it <= 4
pub type Sketch = List<[(GridLine, GridLine); 3]> where 1 <= it.size <= 4

pub fn sketched_park(sketch: Sketch) -> Park {
  Park(sketch.map(corners => trail("Trail", corners.map(((x, y)) => (x * 7, y * 7)))))
}

// A generated walk across a sketched park: each reading's pause in seconds, and its x and y.
pub type Pause = Int where 0 <= it <= 12
pub type Meters = Int where 0 <= it <= 32
pub type Stroll = List<(Pause, Meters, Meters)> where it.size <= 12

// The noise is low, so that a stroll is sometimes off the trails or out of reach.
pub fn strolled(sketch: Sketch, stroll: [(Pause, Meters, Meters)]) -> Matching {
  var readings = List<Reading>(), seconds = 0
  for (pause, x, y) in stroll {
    seconds += pause
    readings.push(Reading { seconds: u32(seconds), position: at(x, y) })
  }

  recorded(sketched_park(sketch), readings, Settings { noise: 3 })
}

// A loop with a ridge above its creek. Two places are close together, and one is over another.
fn valley() -> Park {
  area = Park([
    trail("Creek", [(0, 0), (53, 2), (101, -3), (150, 0)]),
    trail("Ridge", [(0, 0), (3, 17), (70, 19), (108, 16), (150, 0)]),
    trail("Spur", [(70, 19), (75, 90)]),
  ])
  places = [("Waterfall", 80, -1), ("Pool", 101, -3), ("Lookout", 70, 19), ("Gate", 0, 0)]
  with_places(area, places)
}

// A visitor who wanders in the valley. The readings are pulled north or south for a while, and now
// and then there's a long pause, a stray reading or a jump that can't be walked.
pub fn ramble(seed: Int, count: Size) -> Matching {
  area = valley()
  var rng = random.new(seed), readings = List<Reading>(), seconds = 0
  var here = rng.below(area.points.size), last = here, pull = 0
  for _ in 0..count {
    pause = if rng.chance(0.1) { 40 } else { 10 }
    seconds += pause
    if rng.chance(0.03) { here = rng.below(area.points.size) }
    for _ in 0..rng.between(0, pause * 6 / 10) {
      onward = area.points[here].neighbors.filter(next => next != last)
      (last, here) = (here, rng.choice(onward) else last)
    }

    if rng.chance(0.3) { pull = rng.between(-14 * meter, 14 * meter) }
    stray = if rng.chance(0.05) { 150 * meter } else { 0 }
    position = Position {
      x: area.position(here).x + rng.between(-5 * meter, 5 * meter),
      y: area.position(here).y + rng.between(-5 * meter, 5 * meter) + pull - stray,
    }

    readings.push(Reading { seconds: u32(seconds), position })
  }

  recorded(area, readings, Settings { noise: 6 })
}

// A visitor who loiters by a pond, with many flipped guesses and stray readings. The way round is
// so short that one leg can go out of a place's range and come back into it from the other side.
pub fn loiter(seed: Int, count: Size) -> Matching {
  trails = Park([
    trail("Pond", [(0, 0), (48, 0), (48, 12), (0, 12), (0, 0)]),
    trail("Ridge", [(0, -12), (48, -12)]),
  ])
  area = with_places(trails, [("Jetty", 24, 0), ("Bench", 48, 4)])
  pauses = [0, 10, 20, 30, 30, 31]
  var rng = random.new(seed), readings = List<Reading>(), seconds = 0
  for _ in 0..count {
    seconds += pauses[rng.below(pauses.size)]
    y = if rng.chance(0.2) { 500 } else { rng.between(-12, 14) }
    readings.push(Reading { seconds: u32(seconds), position: at(rng.between(0, 48), y) })
  }

  recorded(area, readings, Settings { noise: 5 })
}
