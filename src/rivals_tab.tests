import extra/tui { Run }
import ./fixtures { opened, walks_in }
import ./formats
import ./generators
import ./geometry { Position }
import ./matching { Matching, Reading, Settings }
import ./sample
import ./screens { Screen, down, end, left, right, sample_screen, screen, to_reading }

test "the rivals are listed with their scores, and one can be selected" {
  shown = sample_screen(to_reading(16))
  expect shown.contains("1 Creek Trail     114   14    5  88%")
  expect shown.contains("2 Ridge Trail      65   14  252  12%")
  expect shown.contains("8 m from Creek Trail.")
  expect sample_screen(to_reading(16) + down).contains("8 m from Ridge Trail.")
  expect sample_screen(to_reading(15) + down + right).text() == shown.text()
}

test "the key a lists every nearby trail point" {
  expect sample_screen(to_reading(16) + "a").contains("2 Creek Trail      99   31    5  15%")
}

test "a point that's out of reach says so, and so does a reading with no trail nearby" {
  shown =
    screen(fixtures.matched(fixtures.switchback(apart: 40), [(40, 0), (52, 30)]), right + down)
  expect shown.contains("2 Zigzag           50  far    -    -") and shown.contains("too far")
  expect sample_screen(to_reading(58)).contains("No trail is within 30 m.")
}

test "very close corners list one explanation as several rivals" {
  close_corners = List.filled_by(401, half => "{F64(half) / 2.0},0").join(" ")
  (corners, listed) = each(
    ("0,0 200,0", "Ridge 60%, Creek 40%"),
    (close_corners, "Ridge 33%, Creek 23%, Creek 22%, Creek 22%"),
  )
  park_file = "trail Creek: {corners}; trail Ridge: 0,20 200,20"
  shown = Screen(walks_in(park_file, ["0 100,11; 10 111,10; 20 127,11"]), end)
  expect shown.rivals_and_odds().join(", ") == listed
}

// The visitor keeps to the creek, so the ridge beside it falls ever further behind.
fn beside_the_ridge(count: Size) -> Matching {
  area = formats.parse_park("trail Creek: 0,0 9000,0\ntrail Ridge: 0,20 9000,20")
  fixtures.matched(area, List.filled_by(count, index => (12 * index, 0)))
}

// What's left of a candidate's total without its Near, its Walk and the previous reading's best.
fn past_of(walk: Matching, reading: Size, rank: Size) -> Int {
  candidate = walk.steps[reading].candidates[rank]
  candidate.total
    - candidate.near_cost
    - candidate.walk_cost
    - walk.steps[reading - 1].candidates[0].total
}

test "a rival that's far behind has its whole score shown" {
  walk = beside_the_ridge(70)
  ridge = rivals.distinct(walk.area, walk.steps[69])[1].rank else panic("the ridge is in reach")
  past = past_of(walk, 69, ridge)
  expect past > 9999 and screen(walk, end).contains("207   15 {past}   0%")
}

test "each rival's row has its own scores, however large they are" {
  walk = beside_the_ridge(each(2, 7, 70, 700))
  last = walk.steps.size - 1
  shown = screen(walk, end)
  for row, rival in rivals.distinct(walk.area, walk.steps[last]) {
    rank = rival.rank else panic("both trails are in reach")
    candidate = walk.steps[last].candidates[rank]
    expect shown.numbers_in(row)
      == [row + 1, candidate.near_cost, candidate.walk_cost, past_of(walk, last, rank)]
  }
}

test "the screen shows nothing of the readings to come" {
  whole = sample.matched(Settings {})
  count = each(14, 17, 36)
  start = fixtures.rematched(whole, whole.steps[..count].map(step => step.reading))

  // The first line has the number of readings.
  expect screen(start, end).lines()[1..] == screen(whole, to_reading(count)).lines()[1..]
}

// The same walk up to the reading `last`, and then one that goes another way at another pace. It
// has as many readings, since the header and the timeline's scrolling tell how many there are.
fn with_another_future(walk: Matching, last: Size, elsewhere: Position) -> Matching {
  readings = List.filled_by(walk.steps.size, index => {
    reading = walk.steps[index].reading
    if index <= last {
      reading
    } else {
      Reading { seconds: reading.seconds + 60, position: elsewhere }
    }
  })

  fixtures.rematched(walk, readings)
}

// The first tab, with its colors, at a reading and after each of these keys.
fn live_screens(take state: App, reading: Size, wait: Size, keys: [Text]) -> List<List<List<Run>>> {
  state.go_to(reading)
  state.set_common_wait(wait)
  var shown = Screen(state)
  keys.map(key => {
    shown.press(key)
    shown.frame.runs()
  })
}

test "the first tab doesn't depend on the future, at any reading of the sample" {
  set_time_limit(120s)
  whole = opened(sample.matched(Settings {}))
  for reading in 0..=whole.last_reading() {
    other = opened(with_another_future(whole.matching(), reading, fixtures.at(188, 8)))
    for wait in [0, 3] {
      expect live_screens(whole, reading, wait, ["", "-"])
        == live_screens(other, reading, wait, ["", "-"])
    }
  }
}

test "the first tab doesn't depend on the future, whatever the wait and the keys" (
  seed: Int,
  choice: (u8, u8),
  elsewhere: (u8, u8),
) {
  walk = generators.ramble(seed, 16)
  (reading, wait) = (Int(choice.0) % 16, Int(choice.1) % 7)
  other = with_another_future(walk, reading, fixtures.at(elsewhere.0, elsewhere.1 % 64))
  keys: List<Text> = ["", down, "a", down, "+", "]", left, "p", "p"]
  expect live_screens(opened(walk), reading, wait, keys)
    == live_screens(opened(other), reading, wait, keys)
}

test "the first tab doesn't depend on the future with a wait in seconds" {
  area = formats.parse_park(fixtures.three_places("wait {each(1, 20, 30)}s"))
  walk = fixtures.walked(fixtures.wavering, area)
  for reading in 0..walk.steps.size {
    other = with_another_future(walk, reading, fixtures.at(100, 20))
    expect live_screens(opened(walk), reading, 0, ["", "p"])
      == live_screens(opened(other), reading, 0, ["", "p"])
  }
}

test "the first tab neither shows a missed visit nor stops at one" {
  walk = fixtures.matched(fixtures.ridge_and_creek(), [(140, -8), (164, -8), (180, -8)])
  (third, live) = (screen(walk, "3]]" + right), screen(walk, "1]]" + right))
  expect third.contains("Wait 2    ?") and third.contains("never announced")
  expect not live.contains("Wait 2    ?") and not live.contains("never announced")
  expect screen(walk, "3]]" + end + "p").contains("Reading 2 of")
  expect screen(walk, "1]]" + end + "p").contains("Reading 3 of")
}
