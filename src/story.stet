// Says in words what happened at the current reading.
import extra/tui { Run }
import ./app { App }
import ./park { Park, PointId }
import ./styles
import ./words

pub fn sentences(state: App) -> List<Run> {
  if gap(state) is some(text) { return [Run { text, style: styles.gap }] }
  if overturn(state) is some(text) { return [Run { text, style: styles.overturn }] }
  guess = state.step().live_guess() else panic("a reading with no guess is a gap")
  [Run { text: "The live guess is {state.matching.area.trail_name(guess)}." }]
}

fn gap(state: App) -> Text? {
  step = state.step()
  settings = state.matching.settings
  match step.join {
    :off_trail => "Gap: no trail is within {words.meters(settings.radius())}, so the walk is split."
    :unreachable => {
      reach = settings.reach(state.matching.steps[state.reading - 1].reading, step.reading)
      "Gap: no nearby point is within a {words.meters(reach)} walk, so the walk is split."
    }
    :starts | :continues => none
  }
}

fn overturn(state: App) -> Text? {
  overturned = state.overturned[state.reading]
  first = try overturned.first()
  guess = state.matching.steps[first].live_guess() else panic("only a guess is overturned")
  leg = state.matching.route(first, state.reading)[0]
  change = correction(state.matching.area, guess, leg[leg.size - 1])
  if overturned.size == 1 {
    return "Overturns the guess at reading {first + 1}: {change}."
  }

  "Overturns {overturned.size} guesses, back to reading {first + 1}: {change}."
}

fn correction(area: Park, guess: PointId, revised: PointId) -> Text {
  (before, after) = (area.trail_name(guess), area.trail_name(revised))
  if before == after { "another part of {after}" } else { "{after}, not {before}" }
}
