// What's the same on every tab. Each tab, and each other part of the screen, has its own tests.
import ./fixtures { two_walks }
import ./formats
import ./generators
import ./matching { Settings }
import ./screens { Screen, down, end, home, left, right, sample_screen, screen, to_reading, up }
import ./trials
import ./walks { Walk }

test "the arrows step through the walk, and stop at its ends" {
  expect sample_screen(left).contains("Reading 1 of 100, at 0:00")
  expect sample_screen(to_reading(9) + left).contains("Reading 8 of 100, at 1:10")
  expect sample_screen(end + right).contains("Reading 100 of 100, at 16:30")
}

test "space plays the walk to its end, and then again from the start" {
  var shown = screen(fixtures.misleading_walk(), " ")
  expect shown.contains("▶ Reading 1 of 8")
  for _ in 0..10 {
    shown.session.advance(play_interval)
    shown.draw()
  }

  expect shown.state.reading == 7 and not shown.state.is_playing
  shown.press(" ")
  expect shown.contains("▶ Reading 1 of 8")
}

test "n and p go from one event to the next" {
  expect sample_screen("nnn").contains("Reading 18 of")
    and sample_screen("nnp").contains("Reading 14 of")
  expect sample_screen(right + "p").contains("Reading 2 of")
}

test "with the help closed, a key with Ctrl, Alt or Shift isn't taken for the plain one" {
  expect sample_screen(each("\x0e", "\x1b2", "\x1b?", "\x1b[Z", "\x1b[1;2C")).text()
    == sample_screen("").text()
}

test ". and , show the next and previous walk, and do nothing past either end" {
  (keys, title, reading) = each(
    ("{right}.", "Walk 2 of 2: b.walk", "  Reading 1 of 4"),
    ("{right}.{right}.", "Walk 2 of 2: b.walk", "  Reading 2 of 4"),
    (".{right} ,", "Walk 1 of 2: a.walk", "  Reading 1 of 6"),
    ("{right} ,", "Walk 1 of 2: a.walk", "▶ Reading 2 of 6"),
  )
  shown = Screen(two_walks(), "{Int(each(Tab.all)) + 1}{keys}")
  expect shown.contains("╭ {title} ") and shown.contains(reading)
}

test "the tab, zoom and wait stay when another walk is shown, however short it is" {
  shown = Screen(two_walks(), "2+]]]]].")
  expect shown.state.tab is :routes and shown.state.zoom == Screen(two_walks(), "+").state.zoom
  expect shown.contains("Wait 5    ?") and shown.contains("4 of 4 live guesses held.")
  expect Screen(two_walks(), ".]]]]]]]").state.tuning.common == 5
}

test "with one walk, the map's title doesn't name it" {
  expect sample_screen(each("", ".", ",")).contains("╭ Map ")
}

// Whether there's a ╳ in each of the first `count` rows on the second tab.
fn listed_gaps(shown: Screen, count: Size) -> List<Bool> {
  shown.panel()[1..][..count].map(row => row.contains("╳"))
}

test "both kinds of gap are on every tab's timeline, and in the second tab's list" {
  readings = [(20, 0), (32, 0), (160, 0), (172, 0), (172, -90), (172, 0)]
  walk = fixtures.matched(fixtures.switchback(), readings)
  gaps = [false, false, true, false, true, false]
  expect screen(walk, each("1", "2", "3", "4") + end).timeline_gaps(6) == gaps
  expect listed_gaps(screen(walk, "2"), 6) == gaps
}

test "a gap is shown at each split, and nowhere else" (
  sketch: generators.Sketch,
  stroll: generators.Stroll,
) {
  walk = generators.strolled(sketch, [(0, 7, 7)] + stroll)
  splits = walk.steps.map(step => step.join is :unreachable | :off_trail)
  listed = splits.first_items(11)  // The list has room for this many.
  expect listed_gaps(screen(walk, "2"), listed.size) == listed
  for tab in ["1", "2", "3", "4"] {
    shown = screen(walk, tab + end)
    expect shown.timeline_gaps(splits.size) == splits
    expect shown.contains("Gap: ") == splits.last()
  }
}

const moves: List<Text> = [right, right, left, home, end, down, up, "\x1b[6~"]
const letters = "1234\tnpa[]+- ?.,cbf"

// Presses one of those keys, and lets enough time pass for a playing walk to go on.
fn press_chosen(edit shown: Screen, choice: u8) {
  keys = moves + letters.char_list().map(letter => "{letter}")
  shown.session.send_keys(keys[choice % keys.size])
  shown.session.advance(play_interval)
  shown.draw()
}

type Choices = List<u8> where it.size <= 20
type ScreenSide = Int where 0 <= it <= 100

test "no keys break the screen, at any size" (
  sketch: generators.Sketch,
  stroll: generators.Stroll,
  choices: Choices,
  size: (ScreenSide, ScreenSide),
) {
  var shown = screen(generators.strolled(sketch, [(0, 7, 7)] + stroll), "", size)
  for choice in choices {
    press_chosen(edit shown, choice)
    state = shown.state
    expect state.selected == 0 or state.selected < state.rivals().size
    expect state.trial.value == trials.try_wait(state.matching(), :readings(state.tuning.common))
  }
}

test "no keys break the screen with several walks and places, or leave it out of date" (
  seeds: [Int; 3],
  choices: Choices,
  size: (ScreenSide, ScreenSide),
) {
  walks = seeds.map(seed => Walk("{seed}", generators.ramble(seed, 1 + seed.floor_mod(16))))
  var shown = Screen(App(walks), "4", size)
  for choice in choices {
    press_chosen(edit shown, choice)
    state = shown.state
    expect state.matching().steps == walks[state.walk_index].matching.steps
    expect state.review() == walks[state.walk_index].review.value
    expect state.trial.value == state.tuning.trial(state.walk_index)
  }
}

test "the largest times, coordinates and settings can be shown" {
  area = formats.parse_park("trail Edge: -10000000,-10000000 -9999980,-9999990")
  readings = "0 -10000000,-10000000; 4294967295 -9999990,-9999995; 4294967295 10000000,10000000"
  settings = each(Settings { noise: 1, top_speed: 1 }, Settings { noise: 65535, top_speed: 65535 })
  keys = end + each("", "2", "3]]", "4", "+".repeat(20))
  expect screen(fixtures.walked(readings, area, settings), keys).contains("Reading 3 of 3")
}

test "a name can't send commands to the terminal" {
  area = formats.parse_park("trail \x1b[2J滝: 0,0 90,0\nplace 滝\x07: 40,0")
  shown = screen(fixtures.matched(area, [(40, 5)]), each("1", "2", "3", "4"))
  expect shown.contains("滝") and not shown.contains("\x1b") and not shown.contains("\x07")
}
