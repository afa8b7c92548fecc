// The strip below the map. It has a column for each reading, with the initial of its trail.
import extra/tui { Frame, Style }
import ./app { App }
import ./hindsight
import ./park { Park, PointId }
import ./styles

pub const height = 5

const label_width = 9

pub fn draw(edit frame: Frame, state: App) {
  width = frame.columns - label_width
  if width <= 0 { return }

  // The current reading is kept in the middle, except near the ends of the walk.
  first = max(min(state.reading - width / 2, state.last_reading() + 1 - width), 0)
  legs = if state.is_live() {
    state.matching().route(first, state.reading)
  } else {
    copy state.final_route()[first..].first_items(width)
  }

  labels: [Text; 4] = [
    "Live",
    if state.is_live() { "Now" } else { "Final" },
    "Events",
    "Wait {state.tuning.common}",
  ]
  for row, label in labels { frame.put(0, row, label, styles.quiet) }
  for offset, leg in legs {
    (reading, column) = (first + offset, label_width + offset)
    (guess, guess_style) = initial(state.area(), state.matching().steps[reading].live_guess())
    is_mistaken = hindsight.is_mistaken(state.matching(), reading, leg)
    frame.put(column, 0, guess, if is_mistaken { styles.mistaken } else { guess_style })

    (revised, revised_style) = initial(state.area(), leg.last())
    frame.put(column, 1, revised, revised_style)

    (event, event_style) = event_symbol(state, reading)
    frame.put(column, 2, event, event_style)

    (said, said_style) = guide_symbol(state, reading)
    frame.put(column, 3, said, said_style)
  }

  frame.put(label_width + state.reading - first, 4, "▲", styles.reading)
}

// An initial that isn't one column wide is replaced by the last digit of the trail's number.
fn initial(area: Park, point: PointId?) -> (Text, Style) {
  id = point else return ("·", styles.gap)
  trail = area.points[id].trail
  letter = "{area.trail_name(id).char_list().first() else '?'}"
  mark = if tui.display_width(letter) == 1 { letter } else { "{(trail + 1) % 10}" }
  (mark, styles.trail(trail))
}

fn event_symbol(state: App, reading: Size) -> (Str, Style) {
  if state.matching().steps[reading].is_split() { return ("╳", styles.gap) }
  if not state.review().overturned[reading].is_empty() { return ("!", styles.overturn) }
  ("─", styles.quiet)
}

// A verdict is hindsight, so the first tab leaves out its color.
fn guide_symbol(state: App, reading: Size) -> (Str, Style) {
  if state.trial.heard_at(reading).first() is some(said) {
    return ("♪", if state.is_live() { styles.place } else { styles.verdict(said.verdict) })
  }

  (if state.missed_at(reading).is_empty() { " " } else { "?" }, styles.missed)
}
