import ./fixtures { two_walks, walks_in }
import ./generators
import ./matching { Reading }
import ./models
import ./screens { Screen, down, end, right, sample_screen, screen, to_reading }
import ./trials

test "the third tab counts each wait's faults, and stars the best" {
  shown = sample_screen("3")
  expect shown.contains("Wait         Right Wrong Late Again Missed")
  expect shown.contains("0 (0 s)          3     1    0     0      0")
  expect shown.contains("3 (30 s) ★       3     0    0     0      0")
  expect shown.contains("2:20 Waterfall                      wrong")
  expect sample_screen("3" + down.repeat(3)).text() == sample_screen("3]]]").text()
  expect sample_screen("]]]][").contains("Wait 3") and sample_screen("[").contains("Wait 0")
  expect not sample_screen("3]]]").contains("wrong")
}

test "each row of the third tab has its wait's own counts, and only the best is starred" (
  seed: Int,
) {
  walk = generators.ramble(seed, 24)
  totals = List.filled_by(24, wait => models.tally(trials.try_wait(walk, :readings(wait))))
  shown = screen(walk, "3", (80, 54))
  for wait, total in totals {
    expect shown.numbers_in(wait)
      == [wait, total.right, total.wrong, total.late, total.again, total.missed]
    expect shown.panel()[1 + wait].contains("★") == (counts.best_wait(totals) == wait)
  }
}

test "the third tab totals all the walks, and lists the shown one's announcements" {
  totals: List<Text> = [
    "Wait Right Wrong Late Again Missed",
    "0 (0 s) 2 0 0 2 0",
    "1 (13 s) ★ 2 0 0 1 0",
    "2 (27 s) 1 0 1 1 0",
    "3 (41 s) 1 0 0 0 1",
    "4 (55 s) 1 0 0 0 1",
    "5 (68 s) 1 0 0 0 1",
  ]
  expect Screen(two_walks(), "3").rows()
    == totals + ["0:00 Waterfall right", "0:20 Waterfall again", "0:40 Waterfall again"]
  expect Screen(two_walks(), "3{right}.").rows() == totals + ["0:20 Bridge right"]
  reversed = walks_in(fixtures.three_places(), [fixtures.crossing, fixtures.wavering])
  expect Screen(reversed, "3").rows() == totals + ["0:20 Bridge right"]
}

test "a repeat is counted, listed, told and colored, except on the first tab" {
  walk = fixtures.walked(fixtures.wavering)
  shown = screen(walk, "3" + to_reading(3))
  expect shown.contains("0 (0 s)          1     0    0     2      0")
  expect shown.contains("3 (30 s) ★       1     0    0     0      0")
  expect shown.contains("0:20 Waterfall                      again")
  expect shown.told()
    .contains("announces Waterfall, again, though the visitor has heard it and hasn't left.")
  again = styles.verdict(:again)
  expect screen(walk, each("2", "3", "4")).note_styles() == [styles.verdict(:right), again, again]

  live = screen(walk, to_reading(3))
  expect live.told().contains("The guide announces Waterfall. ") and not live.contains("again")
  expect screen(walk, end).note_styles() == List.filled(3, styles.place)
}

test "a wait as long as the walk misses the waterfall" {
  matched = fixtures.matched(fixtures.ridge_and_creek(), [(140, -8), (160, -8), (180, -8)])
  shown = screen(matched, "3]]]]]n")
  expect shown.contains("Wait 2") and shown.contains("Waterfall is reached, but never announced.")
}

test "a wait beyond 8 is starred without being chosen" {
  rows = screen(fixtures.walked(fixtures.slow_flip()), "3", (80, 40)).panel()
  for wait in 0..=12 { expect rows[1 + wait] == "{wait} ({wait} s) 1 0 0 1 0" }
  expect rows[14] == "13 (13 s) ★ 1 0 0 0 0"
}

test "the star is shown when the wait is long" {
  walk = fixtures.misleading_walk()
  next_week = Reading { seconds: 604_800, position: fixtures.at(200, 56) }
  readings = walk.steps.map(step => step.reading) + [next_week]
  expect screen(fixtures.rematched(walk, readings), "3").contains("★")
}

test "the best wait has its star, however long it is and however slow the readings" {
  // The guide has to wait for as long as the visitor lingers above the waterfall.
  (best, pause) = (each(3, 10, 100), each(10, 1000, 10_000_000))
  positions = List.filled(best - 2, (168, 9)) + [(182, 9), (196, 9), (200, 42), (200, 56)]
  var readings = fixtures.walk(positions)
  readings.push(Reading { seconds: u32(pause * readings.size), position: fixtures.at(200, 56) })
  walk = fixtures.recorded(fixtures.ridge_and_creek(), readings)
  shown = screen(walk, "3" + "]".repeat(best))
  expect shown.text().count("★") == 1
  expect shown.panel().any(row => row.starts_with("{best} (") and row.contains("★"))
}

test "an own wait may exceed the longest wait, and each row of the third tab keeps it" {
  rows = Screen(two_walks(fixtures.three_places("wait 500")), "3").rows()
  expect rows[1] == "0 (0 s) ★ 1 0 0 0 1"
  expect rows[6..] == ["5 (68 s) 0 0 0 0 2", "0:00 Waterfall missed"]
}

test "seconds are rounded up to a reading, and a walk that lasts less misses the place" {
  (seconds, outcome) = each(
    (20, "0:40 Bridge right"),
    (21, "1:00 Bridge late"),
    (40, "1:00 Bridge late"),
    (41, "0:20 Bridge missed"),
  )
  park_file = fixtures.three_places().replace("300.0,1", "300.0,1 wait {seconds}s")
  expect Screen(walks_in(park_file, [fixtures.crossing]), "3").rows()[5..] == [outcome]
}

test "two places that are passed on one leg are listed in order, and share the first one's mark" {
  state = walks_in("{fixtures.creek}; place Far: 200,0; place Near: 100,0", ["0 20,0; 600 200,0"])
  (at_once, waiting) = (Screen(state, "3"), Screen(state, "3]"))
  expect at_once.rows()[3..] == ["10:00 Near late", "10:00 Far right"]
  expect at_once.guide_marks() == " ♪" and at_once.note_styles() == [styles.verdict(:late)]
  expect waiting.rows()[3..] == ["10:00 Near missed", "10:00 Far missed"]
  expect waiting.guide_marks() == " ?"
}
