import ./fixtures { opened, walks_in }
import ./formats
import ./generators
import ./matching { Settings }
import ./models
import ./paths { Paths }
import ./screens { Screen, right, sample_screen, screen, to_reading }

test "each kind of gap is told" {
  expect sample_screen(to_reading(58)).contains("Gap: no trail is within 30 m")
  expect sample_screen(to_reading(78)).contains("Gap: no nearby point is within a 29 m walk")
}

test "an overturn is told, and the timeline keeps the guesses that it overturned" {
  expect sample_screen(to_reading(17)).contains("Now      CCCCCCCCCCCCCCCCC")
  shown = sample_screen(to_reading(18))
  expect shown.contains("Overturns 4 guesses, back to reading 14: Ridge Trail, not Creek Trail.")
  expect shown.contains("Live     CCCCCRRRRRRRRCCCCR")
    and shown.contains("Now      CCCCRRRRRRRRRRRRRR")
  expect shown.contains("Events   ─────────────!───!")
}

test "a reading with much to tell has none of it cut off" {
  shown = screen(generators.ramble(12, 24), "2" + to_reading(22))
  expect shown.told().starts_with("Overturns the guess at reading 21: Ridge, not Creek. The guide")
  expect shown.told().contains("Reading 23 overturned this guess: Creek, not Ridge. ←→ step")
}

test "an announcement is judged only in hindsight" {
  expect sample_screen(to_reading(15)).contains("The guide announces Waterfall. ")
  expect sample_screen("3" + to_reading(15))
    .contains("announces Waterfall, but the visitor is elsewhere, on Ridge Trail.")
}

test "a stray reading isn't told as the visitor leaving" {
  (seconds, outcome) = each(
    (60, "while the visitor is there"),
    (61, "at a reading that's off the trails, which counts as late"),
  )
  shown = screen(fixtures.walked("0 100,0; 10 100,500; {seconds} 100,0"), "3]" + right)
  expect shown.told().contains("announces Waterfall, {outcome}.")
  expect shown.told().starts_with("Gap: ") and shown.timeline_gaps(3) == [false, true, false]
}

test "each announcement is told with where the final route puts the visitor" (seed: Int) {
  var state = opened(generators.ramble(seed, 24))
  state.tab = :waits
  area = copy state.area()
  for wait in 0..6 {
    state.set_common_wait(wait)
    for said in copy state.trial.announcements {
      place = area.places[said.place]
      position = state.final_route()[said.heard].last()
      in_range = Paths(area, place.point, 4500).reached()
      whereabouts = models.whereabouts(state.matching(), said.heard)
      is_there = not whereabouts.is_empty() and whereabouts.all(point => in_range.has(point))
      state.go_to(said.heard)
      sentences = sentences(state).map(run => run.text).join("")
      expect sentences.contains("announces {place.name}, ")
      is_repeat = said.verdict is :again
      expect sentences.contains("{place.name}, while the visitor is there")
        == (is_there and not is_repeat)
      expect sentences.contains("{place.name}, again, ") == (is_there and is_repeat)
      if sentences.contains("{place.name}, after the visitor has left") {
        expect position is not none and not is_there
      }
    }
  }
}

test "a guess that moves to another part of its own trail is told as that" {
  state = walks_in("trail Zigzag: 0,0 200,0 200,12 0,12", ["0 100,5; 10 100,12"])
  first = Screen(state)
  expect first.rivals_and_odds() == ["Zigzag 53%", "Zigzag 47%"]
  expect first.contains("A piece of the walk starts here.")
  expect Screen(state, right)
    .told()
    .contains("Overturns the guess at reading 1: another part of Zigzag.")
  expect Screen(state, "2")
    .told()
    .contains("Reading 2 overturned this guess: another part of Zigzag.")
  expect Screen(state, "3").rows().last() == "Nothing is announced."
}

test "a gap is told as no trail nearby when it's only the trail's points that are too far" {
  area = formats.parse_park(fixtures.creek)
  shown = screen(fixtures.walked("0 96,0; 1 98,2.5; 2 100,0", area, Settings { noise: 1 }), right)
  expect shown.state.matching().steps.map(step => step.is_split()) == [false, true, false]
  expect shown.told().contains("Gap: no trail is within 3 m, so the walk is split.")
}
