// The second tab's panel, which sets the live guesses beside the final route.
import extra/term_ui as ui
import extra/tui { Style }
import ./app { App }
import ./park { Park, PointId }
import ./styles

pub fn show(edit state: App) {
  count = state.last_reading() + 1
  columns = [
    ui.TableColumn { title: "#", width: :fixed("{count}".size), align: :right },
    ui.TableColumn { title: "Live guess" },
    ui.TableColumn { title: "Final route" },
    ui.TableColumn { title: "", width: :fixed(1) },
  ]

  selected = ui.table_list("readings", columns, count, state.reading, (reading, column) => {
    style = if state.review().is_mistaken(reading) { styles.overturn } else { Style {} }
    ui.label(cells(state, reading)[column], style: style, align: columns[column].align)
  })

  if selected != state.reading { state.go_to(selected) }

  guesses = state.matching().steps.count(step => step.live_guess() is not none)
  held = guesses - state.review().mistaken.size
  ui.label("{held} of {guesses} live guesses held.", style: styles.strong)
}

fn cells(state: App, reading: Size) -> [Text; 4] {
  step = state.matching().steps[reading]
  [
    "{reading + 1}",
    name(state.area(), step.live_guess()),
    name(state.area(), state.final_route()[reading].last()),
    if step.is_split() { "╳" } else if state.review().is_mistaken(reading) { "x" } else { "" },
  ]
}

fn name(area: Park, point: PointId?) -> Text { area.trail_name(point else return "no trail") }
