// Says in words what happened at the current reading.
import extra/tui { Run }
import ./app { App }
import ./park { Park, PointId }
import ./styles
import ./verdicts { Announcement }
import ./words

pub fn sentences(state: App) -> List<Run> {
  var runs = List<Run>()
  if gap(state) is some(text) { runs.push(Run { text: text + " ", style: styles.gap }) }
  if overturn(state) is some(text) { runs.push(Run { text: text + " ", style: styles.overturn }) }
  for said in state.trial.heard_at(state.reading) { runs.push(announcement(state, said)) }
  for visit in state.missed_at(state.reading) {
    name = state.area().places[visit.place].name
    runs.push(Run { text: "{name} is reached, but never announced. ", style: styles.missed })
  }

  if state.step().live_guess() is some(guess) { runs.push(guess_sentence(state, guess)) }
  runs
}

fn announcement(state: App, said: Announcement) -> Run {
  text = "The guide announces {state.area().places[said.place].name}"
  if state.is_live() { return Run { text: "{text}. ", style: styles.place } }

  position = state.final_route()[said.heard].last()
  trail = if position is some(point) { state.area().trail_name(point) } else { "no trail" }
  outcome = match said.verdict {
    :right => "while the visitor is there"
    :again => "again, though the visitor has heard it and hasn't left"
    :late if position is none => "at a reading that's off the trails, which counts as late"
    :late => "after the visitor has left"
    :wrong => "but the visitor is elsewhere, on {trail}"
  }

  Run { text: "{text}, {outcome}. ", style: styles.verdict(said.verdict) }
}

// Names the live guess, and in hindsight says whether it held.
fn guess_sentence(state: App, guess: PointId) -> Run {
  area = state.area()
  if state.is_live() {
    return Run { text: "The live guess is {area.trail_name(guess)}." }
  }

  latest = state.review().mistaken.get(state.reading)
    else return Run { text: "The live guess of {area.trail_name(guess)} held." }

  change = correction(area, guess, state.final_route()[state.reading])
  Run { text: "Reading {latest + 1} overturned this guess: {change}.", style: styles.overturn }
}

fn gap(state: App) -> Text? {
  step = state.step()
  settings = state.matching().settings
  match step.join {
    :off_trail => "Gap: no trail is within {words.meters(settings.radius())}, so the walk is split."
    :unreachable => {
      reach = settings.reach(state.matching().steps[state.reading - 1].reading, step.reading)
      "Gap: no nearby point is within a {words.meters(reach)} walk, so the walk is split."
    }
    :starts | :continues => none
  }
}

fn overturn(state: App) -> Text? {
  overturned = state.review().overturned[state.reading]
  first = try overturned.first()
  guess = state.matching().steps[first].live_guess() else panic("only a guess is overturned")
  leg = state.matching().route(first, state.reading)[0]
  change = correction(state.area(), guess, leg)
  if overturned.size == 1 {
    return "Overturns the guess at reading {first + 1}: {change}."
  }

  "Overturns {overturned.size} guesses, back to reading {first + 1}: {change}."
}

fn correction(area: Park, guess: PointId, leg: [PointId]) -> Text {
  (before, after) = (area.trail_name(guess), area.trail_name(leg[leg.size - 1]))
  if before == after { "another part of {after}" } else { "{after}, not {before}" }
}
