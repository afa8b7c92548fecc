import ./app { Walk }
import ./fixtures { opened, two_walks, walks_in }
import ./formats
import ./generators
import ./guide
import ./matching { Matching, Reading, Settings }
import ./models
import ./park
import ./paths { Paths }
import ./screens { Screen, down, end, home, left, right, sample_screen, screen, to_reading, up }
import ./trials

test "the arrows step through the walk, and stop at its ends" {
  expect sample_screen(left).contains("Reading 1 of 100, at 0:00")
  expect sample_screen(to_reading(9) + left).contains("Reading 8 of 100, at 1:10")
  expect sample_screen(end + right).contains("Reading 100 of 100, at 16:30")
}

test "space plays the walk to its end, and then again from the start" {
  var shown = screen(fixtures.misleading_walk(), " ")
  expect shown.contains("▶ Reading 1 of 8")
  for _ in 0..10 {
    shown.session.advance(play_interval)
    shown.draw()
  }

  expect shown.state.reading == 7 and not shown.state.is_playing
  shown.press(" ")
  expect shown.contains("▶ Reading 1 of 8")
}

test "the map shows a gap once the walk has reached it" {
  (number, gaps) = each((57, 0), (58, 1), (77, 1), (78, 2))
  panels =
    sample_screen("-" + to_reading(number)).lines().filter(line => line.starts_with("│")).join("")
  expect panels.count("╳") == gaps
}

test "a reading that's off the map is pointed to" {
  expect screen(fixtures.matched(fixtures.switchback(), [(100, -9000)]), "-").contains(" ↓ ")
}

test "the map opens close up and follows the reading, and zooms out to the whole park" {
  expect not sample_screen("").contains("Lookout") and sample_screen("-").contains("Lookout")
  expect sample_screen(to_reading(53)).contains("Lookout")
  expect sample_screen(to_reading(53) + "++").contains("Lookout")
  expect sample_screen("+---").text() == sample_screen("-").text()
}

test "an overturn is told, and the timeline keeps the guesses that it overturned" {
  expect sample_screen(to_reading(17)).contains("Now      CCCCCCCCCCCCCCCCC")
  shown = sample_screen(to_reading(18))
  expect shown.contains("Overturns 4 guesses, back to reading 14: Ridge Trail, not Creek Trail.")
  expect shown.contains("Live     CCCCCRRRRRRRRCCCCR")
    and shown.contains("Now      CCCCRRRRRRRRRRRRRR")
  expect shown.contains("Events   ─────────────!───!")
}

test "a reading with much to tell has none of it cut off" {
  shown = screen(generators.ramble(12, 24), "2" + to_reading(22))
  expect shown.told().starts_with("Overturns the guess at reading 21: Ridge, not Creek. The guide")
  expect shown.told().contains("Reading 23 overturned this guess: Creek, not Ridge. ←→ step")
}

test "each kind of gap is told" {
  expect sample_screen(to_reading(58)).contains("Gap: no trail is within 30 m")
  expect sample_screen(to_reading(78)).contains("Gap: no nearby point is within a 29 m walk")
}

// Whether there's a ╳ in each of the first `count` rows on the second tab.
fn listed_gaps(shown: Screen, count: Size) -> List<Bool> {
  shown.panel()[1..][..count].map(row => row.contains("╳"))
}

test "both kinds of gap are on every tab's timeline, and in the second tab's list" {
  readings = [(20, 0), (32, 0), (160, 0), (172, 0), (172, -90), (172, 0)]
  walk = fixtures.matched(fixtures.switchback(), readings)
  gaps = [false, false, true, false, true, false]
  expect screen(walk, each("1", "2", "3", "4") + end).timeline_gaps(6) == gaps
  expect listed_gaps(screen(walk, "2"), 6) == gaps
}

test "a gap is shown at each split, and nowhere else" (
  sketch: generators.Sketch,
  stroll: generators.Stroll,
) {
  walk = generators.strolled(sketch, [(0, 7, 7)] + stroll)
  splits = walk.steps.map(step => step.join is :unreachable | :off_trail)
  listed = splits.first_items(11)  // The list has room for this many.
  expect listed_gaps(screen(walk, "2"), listed.size) == listed
  for tab in ["1", "2", "3", "4"] {
    shown = screen(walk, tab + end)
    expect shown.timeline_gaps(splits.size) == splits
    expect shown.contains("Gap: ") == splits.last()
  }
}

test "n and p go from one event to the next" {
  expect sample_screen("nnn").contains("Reading 18 of")
    and sample_screen("nnp").contains("Reading 14 of")
  expect sample_screen(right + "p").contains("Reading 2 of")
}

test "trails whose initials are two columns wide go by their numbers on the timeline" {
  walk = fixtures.walked(fixtures.wavering, fixtures.side_by_side("滝の道", "尾根道"))
  expect screen(walk, "2").contains("Live     121211\nFinal    111111\n")
}

type TrailNumber = Int where 1 <= it <= 25

test "a trail's mark is its initial if that's one column wide, or else its number's last digit" (
  drawn: Char,
  number: TrailNumber,
) {
  // Few characters have no width, so an accent and a zero-width space are always tried.
  initial = "{each(drawn, '🌲', '\u{301}', '\u{200b}')}"
  if initial.is_blank() { return }  // The park's reader trims names.
  trails = List.filled_by(number, index => {
    fixtures.trail("{initial} Trail", [(0, 100 * index), (8, 100 * index)])
  })

  // This is how the initial is drawn, which for a control character is as a question mark.
  var cell = tui.Frame.new((2, 1))
  cell.put(0, 0, initial, Style {})
  mark = if tui.display_width(initial) == 1 { Text(cell.text().trim()) } else { "{number % 10}" }
  walk = fixtures.matched(park.Park(trails), List.filled(2, (0, 100 * (number - 1))))
  marks = mark.repeat(2)
  expect screen(walk, end).contains("Live     {marks}\nNow      {marks}\n")
  expect screen(walk, "2").contains("Live     {marks}\nFinal    {marks}\n")
}

test "an announcement is judged only in hindsight" {
  expect sample_screen(to_reading(15)).contains("The guide announces Waterfall. ")
  expect sample_screen("3" + to_reading(15))
    .contains("announces Waterfall, but the visitor is elsewhere, on Ridge Trail.")
}

test "each verdict has a color of its own" {
  used =
    [styles.place, styles.missed][..] + guide.Verdict.all.map(verdict => styles.verdict(verdict))
  expect used.all(style => used.count(other => other.color == style.color) == 1)
}

test "a stray reading isn't told as the visitor leaving" {
  (seconds, outcome) = each(
    (60, "while the visitor is there"),
    (61, "at a reading that's off the trails, which counts as late"),
  )
  shown = screen(fixtures.walked("0 100,0; 10 100,500; {seconds} 100,0"), "3]" + right)
  expect shown.told().contains("announces Waterfall, {outcome}.")
  expect shown.told().starts_with("Gap: ") and shown.timeline_gaps(3) == [false, true, false]
}

test "each announcement is told with where the final route puts the visitor" (seed: Int) {
  var state = opened(generators.ramble(seed, 24))
  state.tab = :waits
  area = copy state.matching.area
  for wait in 0..6 {
    state.set_wait(wait)
    for said in copy state.trial.announcements {
      place = area.places[said.place]
      position = state.review.final_route[said.heard].last()
      in_range = Paths(area, place.point, 4500).reached()
      whereabouts = models.whereabouts(state.matching.value, said.heard)
      is_there = not whereabouts.is_empty() and whereabouts.all(point => in_range.has(point))
      state.go_to(said.heard)
      sentences = story.sentences(state).map(run => run.text).join("")
      expect sentences.contains("announces {place.name}, ")
      is_repeat = said.verdict is :again
      expect sentences.contains("{place.name}, while the visitor is there")
        == (is_there and not is_repeat)
      expect sentences.contains("{place.name}, again, ") == (is_there and is_repeat)
      if sentences.contains("{place.name}, after the visitor has left") {
        expect position is not none and not is_there
      }
    }
  }
}

test "? opens the help, and the next key only closes it" {
  expect sample_screen("?").contains("zoom the map") and sample_screen("?").contains("? missed")
  expect sample_screen("?" + right).text() == sample_screen("").text()
  expect sample_screen("2?" + down).text() == sample_screen("2").text()
}

test "Ctrl-A, Alt-X, Shift-Tab and Shift-→ only close the help" {
  key = each("\x01", "\x1bx", "\x1b[Z", "\x1b[1;2C")
  expect sample_screen("3?" + key).text() == sample_screen("3").text()
}

test "any key closes the help and does nothing else, but for the terminal's own" (drawn: tui.Key) {
  key = each(drawn, :tab, :down, :char('q'), :char('c'), :char('l'), :char('z'))
  var shown = screen(fixtures.misleading_walk(), "3")
  without_help = shown.text()
  for mods in tui.Mods.all {
    if mods is :ctrl and key is :char('c' | 'l' | 'z') { continue }  // main.tests has these.
    shown.session.send_keys("?")
    shown.session.send_event(:key(key, mods))
    shown.draw()
    expect shown.text() == without_help and not shown.session.has_quit()
  }
}

test "with the help closed, a key with Ctrl, Alt or Shift isn't taken for the plain one" {
  expect sample_screen(each("\x0e", "\x1b2", "\x1b?", "\x1b[Z", "\x1b[1;2C")).text()
    == sample_screen("").text()
}

const moves: List<Text> = [right, right, left, home, end, down, up, "\x1b[6~"]
const letters = "1234\tnpa[]+- ?.,cbf"

// Presses one of those keys, and lets enough time pass for a playing walk to go on.
fn press_chosen(edit shown: Screen, choice: u8) {
  keys = moves + letters.char_list().map(letter => "{letter}")
  shown.session.send_keys(keys[choice % keys.size])
  shown.session.advance(play_interval)
  shown.draw()
}

type Choices = List<u8> where it.size <= 20
type ScreenSide = Int where 0 <= it <= 100

test "no keys break the screen, at any size" (
  sketch: generators.Sketch,
  stroll: generators.Stroll,
  choices: Choices,
  size: (ScreenSide, ScreenSide),
) {
  var shown = screen(generators.strolled(sketch, [(0, 7, 7)] + stroll), "", size)
  for choice in choices {
    press_chosen(edit shown, choice)
    state = shown.state
    expect state.selected == 0 or state.selected < state.rivals().size
    expect state.trial.value == trials.try_wait(state.matching, :readings(state.tuning.common))
  }
}

test "no keys break the screen with several walks and places, or leave it out of date" (
  seeds: [Int; 3],
  choices: Choices,
  size: (ScreenSide, ScreenSide),
) {
  walks = seeds.map(seed => Walk("{seed}", generators.ramble(seed, 1 + seed.floor_mod(16))))
  var shown = Screen(App(walks), "4", size)
  for choice in choices {
    press_chosen(edit shown, choice)
    state = shown.state
    expect state.matching.steps == walks[state.walk].matching.steps
    expect state.review.value == walks[state.walk].review.value
    expect state.trial.value == state.tuning.trial(state.walk)
  }
}

test "the largest times, coordinates and settings can be shown" {
  area = formats.parse_park("trail Edge: -10000000,-10000000 -9999980,-9999990")
  readings = "0 -10000000,-10000000; 4294967295 -9999990,-9999995; 4294967295 10000000,10000000"
  settings = each(Settings { noise: 1, top_speed: 1 }, Settings { noise: 65535, top_speed: 65535 })
  keys = end + each("", "2", "3]]", "4", "+".repeat(20))
  expect screen(fixtures.walked(readings, area, settings), keys).contains("Reading 3 of 3")
}

test "a name can't send commands to the terminal" {
  area = formats.parse_park("trail \x1b[2J滝: 0,0 90,0\nplace 滝\x07: 40,0")
  shown = screen(fixtures.matched(area, [(40, 5)]), each("1", "2", "3", "4"))
  expect shown.contains("滝") and not shown.contains("\x1b") and not shown.contains("\x07")
}

test ". and , show the next and previous walk, and do nothing past either end" {
  (keys, title, reading) = each(
    ("{right}.", "Walk 2 of 2: b.walk", "  Reading 1 of 4"),
    ("{right}.{right}.", "Walk 2 of 2: b.walk", "  Reading 2 of 4"),
    (".{right} ,", "Walk 1 of 2: a.walk", "  Reading 1 of 6"),
    ("{right} ,", "Walk 1 of 2: a.walk", "▶ Reading 2 of 6"),
  )
  shown = Screen(two_walks(), "{Int(each(Tab.all)) + 1}{keys}")
  expect shown.contains("╭ {title} ") and shown.contains(reading)
}

test "the tab, zoom and wait stay when another walk is shown, however short it is" {
  shown = Screen(two_walks(), "2+]]]]].")
  expect shown.state.tab is :routes and shown.state.zoom == Screen(two_walks(), "+").state.zoom
  expect shown.contains("Wait 5    ?") and shown.contains("4 of 4 live guesses held.")
  expect Screen(two_walks(), ".]]]]]]]").state.tuning.common == 5
}

test "with one walk, the map's title doesn't name it" {
  expect sample_screen(each("", ".", ",")).contains("╭ Map ")
}

test "the timeline, the sentences and n go by a place's own wait, and the label by the common one" {
  walks = two_walks(fixtures.three_places("wait 3"))
  expect Screen(walks, end).contains("Wait 0       ♪\n")
  expect Screen(walks, "]{end}").contains("Wait 1       ♪\n")
  expect Screen(walks, to_reading(5)).told().contains("The guide announces Waterfall.")
  expect Screen(walks, "3").rows()[7..] == ["0:40 Waterfall right"]

  slow_bridge = two_walks(fixtures.three_places().replace("300.0,1", "300.0,1 wait 2"))
  expect Screen(slow_bridge, ".n").contains("Reading 4 of 4")
}

test "the whole help fits in 80 by 24" {
  shown = sample_screen(each("?", "4?"))
  for entry in ["← →   step", ", .   show", "1-4   choose", "zoom the map", "? missed"] {
    expect shown.contains(entry)
  }

  for key in ["[ ]", "c", "b", "f"] { expect shown.contains(key.pad_end(6) + "on tab 4, ") }
  expect not shown.contains("…")
}
