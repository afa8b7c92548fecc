import ./counts
import ./fixtures { opened, two_walks, walks_in }
import ./formats
import ./matching { Settings }
import ./sample
import ./screens { Screen, down, end, right, sample_screen, screen, up }

// What the tab shows

const place_titles = "Place Wait Best Right Wrong Late Again Missed"

test "the fourth tab has each place's wait, Best and counts over all the walks" {
  expect Screen(two_walks(), each("4", "\t\t\t", "4.")).rows() == [
    place_titles,
    "Waterfall (0) 3 1 0 0 2 0",
    "Bridge (0) 0 1 0 0 0 0",
    "Bench (0) - 0 0 0 0 0",
  ]
  expect Screen(two_walks(), "]]4").rows()[1..3]
    == ["Waterfall (2) 3 1 0 0 1 0", "Bridge (2) 0 0 0 1 0 0"]
  expect Screen(two_walks(fixtures.three_places("wait 500")), "4").rows()[1]
    == "Waterfall 500 3 0 0 0 0 1"
  expect Screen(two_walks(), "4\t").state.tab is :rivals
}

test "the sample's header, and its fourth tab's titles and names, fit in 80 by 24" {
  shown = sample_screen("4" + end)
  expect screens.squeezed(shown.lines()[0])
    == "1 Rivals 2 Routes 3 Waits 4 Places Reading 100 of 100, at 16:30"
  expect shown.panel()[..5] == [
    place_titles,
    "Waterfall (0) 3 1 1 0 0 0",
    "Lookout (0) 0 1 0 0 0 0",
    "Old Quarry (0) 0 1 0 0 0 0",
    "Footbridge (0) - 0 0 0 0 0",
  ]
}

test "the fourth tab's panel widens for a long name or wait, as far as the map allows" {
  (place, row) = each(
    ("Little Bridge: 300,0", "Little Bridge (0) 0 1 0 0 0 0"),
    ("Footbridge: 300,0 wait 1000000", "Footbridge 1000000 0 0 0 0 0 1"),
    ("The Bridge of Sighs: 300,0", "The Bridge o… (0) 0 1 0 0 0 0"),
    ("Bridge: 300,0 wait {Int.max_value()}", "Bridge 922337203… 0 0 0 0 0 1"),
  )
  expect Screen(two_walks("trail Creek: 0,0 400,0\nplace {place}"), "4").rows()
    == [place_titles, row]
}

test "a park with no places says so" {
  expect Screen(two_walks("trail Creek: 0,0 400,0"), "4" + down).rows()
    == ["This park has no places."]
}

test "the arrows select a place, which stays selected at other readings, walks and tabs" {
  expect Screen(two_walks(), "4").state.place == 0
    and Screen(two_walks(), "4" + down.repeat(5) + up).state.place == 1
  expect Screen(two_walks(), "4{down}{right}.3{down}4").state.place == 1
}

test "time off the trails never ends a visit" {
  walk = "0 100,0; 60 100,500; 7200 100,500; 7260 100,0"
  shown = Screen(walks_in("{fixtures.creek}; place Waterfall: 100,0", [walk]), "4")
  expect shown.timeline_gaps(4) == [false, true, true, false] and shown.guide_marks() == "♪"
  expect shown.rows() == [place_titles, "Waterfall (0) 0 1 0 0 0 0"]
}

test "a place that's listed twice counts twice" {
  park_file = "{fixtures.creek}; place Waterfall: 100,0; place Waterfall: 100,0 wait 1"
  state = walks_in(park_file, ["0 100,0; 10 100,0"])
  expect Screen(state, "4").rows()[1..] == ["Waterfall (0) 0 1 0 0 0 0", "Waterfall 1 0 1 0 0 0 0"]
  expect Screen(state, "3").numbers_in(0) == [0, 2, 0, 0, 0, 0]
}

// Changing one place's wait

test "on the fourth tab, [, ] and c change just the selected place's wait" {
  (keys, bridge) = each(
    ("[", "Bridge (0) 0 1 0 0 0 0"),
    ("][", "Bridge 0 0 1 0 0 0 0"),
    ("]]", "Bridge 2 0 0 0 1 0 0"),
    ("]]]", "Bridge 3 0 0 0 0 0 1"),
    ("]]]]]]", "Bridge 5 0 0 0 0 0 1"),
    ("]]c", "Bridge (0) 0 1 0 0 0 0"),
  )
  expect Screen(two_walks(), "4{down}{keys}").rows()[1..]
    == ["Waterfall (0) 3 1 0 0 2 0", bridge, "Bench (0) - 0 0 0 0 0"]
}

test "[ and ] start from the common wait, and ] does nothing at the longest" {
  (keys, wait) = each(("]]4]", "3"), ("]]4[", "1"), ("]]]]]4]", "(5)"), ("4]3]]]4", "1"))
  expect Screen(two_walks(), keys).rows()[1].starts_with("Waterfall {wait} ")
}

test "the fourth tab's keys do nothing on the others, or in a park with no places" {
  tab = each("1", "2", "3")
  for key in ["b", "c"] {
    expect Screen(two_walks(), "4]{tab}{key}4").rows() == Screen(two_walks(), "4]").rows()
  }

  no_places = two_walks("trail Creek: 0,0 400,0")
  expect Screen(no_places, "4]][cbf").text() == Screen(no_places, "4").text()
}

// Waits in seconds

// One walk has a reading every 10 seconds, and the other has one each second.
fn two_rates(waterfall_wait: Str) -> App {
  walks_in(fixtures.three_places("wait {waterfall_wait}"), [
    fixtures.wavering,
    fixtures.slow_flip(),
  ])
}

// The readings with an announcement in the shown walk, counting from 1 as the screen does.
fn announced(state: App) -> List<Int> { state.trial.announcements.map(said => said.heard + 1) }

test "a wait in seconds suits walks with different rates of readings" {
  walks = two_rates("30s")
  expect Screen(walks, "4").rows()[1] == "Waterfall 30s 3 2 0 0 0 0"
  expect Screen(walks, "3").rows()[1] == "0 (0 s) ★ 2 0 0 0 0"
  shown = Screen(walks, end)
  expect shown.state.tuning.totals() == List.filled(61, counts.Counts { right: 2 })
  expect announced(shown.state) == [5] and shown.contains("Wait 0       ♪\n")
  expect announced(Screen(walks, ".").state) == [31]
}

test "[ and ] change a wait in seconds by one, from 0s to the greatest duration, and c drops it" {
  (wait, keys, row) = each(
    ("21s", "", "21s 3 2 0 0 0 0"),
    ("21s", "[", "20s 3 2 0 0 1 0"),
    ("21s", "c3]]]4", "(3) 3 2 0 0 1 0"),
    ("1s", "[[", "0s 3 2 0 0 3 0"),
    ("98s", "]]]", "99s 3 1 0 0 0 1"),
    ("100s", "]", "100s 3 0 0 0 0 2"),
    ("100s", "[", "99s 3 1 0 0 0 1"),
  )
  expect Screen(two_rates(wait), "4{keys}").rows()[1] == "Waterfall {row}"
}

test "] goes by the walk that lasts longest, and not the one with the most readings or latest end" {
  walks = walks_in(fixtures.three_places("wait 58s"), [
    fixtures.wavering,
    "100 100,0; 160 100,0",
    "900 100,0",
  ])
  expect Screen(walks, "4]]]").rows()[1].starts_with("Waterfall 60s ")
}

test "a wait as long as a walk lasts is announced at its last reading" {
  expect announced(Screen(two_rates("98s"), "4]]].").state) == [100]
}

test "a walk that takes no time announces a place at 0s, and misses it at 1s" {
  readings = each("0 100,0", "5 100,0; 5 100,0; 5 100,0")
  (wait, totals) = each(("0s", "1 0 0 0 0"), ("1s", "0 0 0 0 1"))
  walks = walks_in(fixtures.three_places("wait {wait}"), [readings])
  expect Screen(walks, "4").rows()[1] == "Waterfall {wait} 0 {totals}"
}

const sample_park: [u8] = embed "../samples/alder-falls.park"

fn sample_with(waterfall_wait: Str) -> App {
  area =
    formats.parse_park(sample_park.utf8_lossy().replace("188,8", "188,8 wait {waterfall_wait}"))
  readings = sample.matched(Settings {}).steps.map(step => step.reading)
  opened(fixtures.recorded(area, readings))
}

test "the sample's waterfall needs more than 20 seconds, and no more than 30" {
  (wait, totals) = each(("20s", "1 1 0 0 0"), ("30s", "1 0 0 0 0"), ("31s", "0 0 1 0 0"))
  expect Screen(sample_with(wait), "4").rows()[1] == "Waterfall {wait} 3 {totals}"
}

// Taking each place's Best

test "b gives every place its Best, and leaves one that has none alone" {
  expect Screen(two_walks(), "4b").rows()[1..]
    == ["Waterfall 3 3 1 0 0 0 0", "Bridge 0 0 1 0 0 0 0", "Bench (0) - 0 0 0 0 0"]
  waits = Screen(two_walks(), "4b3").rows()[1..7]
  expect waits.all(row => row.ends_with(" 2 0 0 0 0")) and waits[0].contains("★")
  expect Screen(two_walks(), "4b1" + end).contains("Wait 0       ♪\n")
  expect Screen(two_walks(), "4{down}{down}]b").rows()[3] == "Bench 1 - 0 0 0 0 0"
  expect screen(fixtures.walked(fixtures.slow_flip()), "4").rows()[1]
    == "Waterfall (0) 13 1 0 0 1 0"
}

test "b keeps a wait in seconds that has no more faults than Best, and replaces any other" {
  (wait, before, row) = each(
    ("30s", "2 0 0 0 0", "30s 3 2 0 0 0 0"),
    ("20s", "2 0 0 1 0", "20s 3 2 0 0 1 0"),
    ("12s", "2 0 0 2 0", "3 3 2 0 0 1 0"),
    ("4", "2 0 0 1 0", "3 3 2 0 0 1 0"),
  )
  expect Screen(two_rates(wait), "4").rows()[1] == "Waterfall {wait} 3 {before}"
  expect Screen(two_rates(wait), "4b").rows()[1] == "Waterfall {row}"
}

test "b keeps the sample's waterfall at 30s" {
  state = Screen(sample_with("30s"), "4b").state
  expect state.trial.announcements.filter(said => said.place == 0).map(said => said.heard + 1)
    == [88]
  expect state.changed_lines()
    == ["place Lookout: 190,170 wait 0", "place Old Quarry: 304,90 wait 0"]
}

// Finding a fault

test "f shows the selected place's next fault, through the later walks and round" {
  (keys, walk, reading) = each(
    ("4f", "a", 3),
    ("4ff", "a", 5),
    ("4fff", "a", 3),
    ("4.f", "a", 3),
    ("4{right}{down}f", "a", 2),
    ("4{down}]]f", "b", 4),
    ("4{down}]]f]f", "b", 2),
    ("4{down}]]f]f f", "b", 2),
    ("1f2f3f", "a", 1),
  )
  shown = Screen(two_walks(), keys)
  expect shown.contains(": {walk}.walk") and shown.contains("  Reading {reading} of")
}

test "f goes to where a missed place is reached" {
  expect Screen(two_walks(), "4{down}]]]f")
    .told()
    .contains("Bridge is reached, but never announced.")
}

test "with no fault, f doesn't even pause" {
  expect Screen(two_walks(), "4{down} f").state.is_playing
}

test "f goes by a wait in seconds" {
  state = Screen(two_rates("21s"), "4[f").state
  expect (state.walk_index, state.reading + 1) == (0, 5)
}
