import ./fixtures { opened, walks_in }
import ./generators
import ./hindsight
import ./screens { Screen, down, sample_screen, to_reading }

test "the second tab sets each live guess beside the final route" {
  shown = sample_screen("2" + to_reading(15))
  expect shown.contains(" 15 Creek Trail    Ridge Trail     x")
    and shown.contains("Final    CCCCRRRRRRRRRRRRRRRRZ")
  expect shown.contains("Reading 18 overturned this guess: Ridge Trail, not Creek Trail.")
  expect shown.contains("90 of 96 live guesses held.")
  expect sample_screen("\t" + down).contains("Reading 2 of")
  expect sample_screen("2").contains("The live guess of Creek Trail held.")
}

test "a guess that the final route disagrees with is marked, and its overturn is told" (seed: Int) {
  state = opened(generators.ramble(seed, 24))
  var shown = Screen(state, "2")
  row = shown.lines().find_where(line => line.starts_with("Live")) else panic("it's missing")
  guesses = shown.frame.runs()[row].flat_map(run => run.text.char_list().map(_ => run.style))[9..]
  for reading, leg in state.final_route() {
    is_mistaken = hindsight.is_mistaken(state.matching(), reading, leg)
    expect (guesses[reading] == styles.mistaken) == is_mistaken
    if not is_mistaken { continue }

    latest = state.review().mistaken.get(reading) else panic("nothing overturned it")
    shown.state.go_to(reading)
    shown.draw()
    expect shown.told().contains("Reading {latest + 1} overturned this guess")
    shown.state.go_to(latest)
    shown.draw()
    expect latest > reading and shown.told().starts_with("Overturns ")
  }
}

// The visitor walks east along the creek, and turns north at 200,0.
fn up_the_spur(creek_corners: Str) -> Screen {
  park_file = "trail Creek: {creek_corners}; trail Spur: 200,0 200,200"
  walk = "0 172,0; 10 186,0; 20 200,0; 30 200,14; 40 200,28; 50 200,42; 60 200,56"
  Screen(walks_in(park_file, [walk]), "2")
}

test "a spur that starts away from the creek's corners isn't joined, and takes the whole route" {
  shown = up_the_spur("0,0 400,0")
  expect shown.timeline_gaps(7) == List.filled(7, false) and shown.contains("Final    SSSSSSS\n")
  expect shown.state.review().overturned[4] == [0, 1, 2, 3]
  expect shown.contains("3 of 7 live guesses held.")
}

test "a spur that starts at one of the creek's corners is joined to it" {
  shown = up_the_spur("0,0 200,0 400,0")
  expect shown.timeline_gaps(7) == List.filled(7, false) and shown.contains("Final    CCCSSSS\n")
  expect shown.contains("7 of 7 live guesses held.")
}
