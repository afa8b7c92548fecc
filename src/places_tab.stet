// The fourth tab's panel, for tuning each place's own wait.
import extra/term_ui as ui
import extra/tui
import ./app { App }
import ./count_columns
import ./styles

const columns = [
  ui.TableColumn { title: "Place" },
  ui.TableColumn { title: "Wait", width: :at_most(10), align: :right },
  ui.TableColumn { title: "Best", width: :fit, align: :right },
][..] + count_columns.all

// The border, the scroll bar, and the Best and count columns if they're no wider than their titles.
const other_width = 39

// How wide the panel has to be to show every name and wait in full.
pub fn full_width(state: App) -> Size {
  var name_width = columns[0].title.size, wait_width = columns[1].title.size
  for index, place in state.area().places {
    name_width = max(name_width, tui.display_width(place.name))
    wait_width = max(wait_width, wait_cell(state, index).size)
  }

  name_width + wait_width + other_width
}

pub fn show(edit state: App) {
  count = state.area().places.size
  if count == 0 {
    return ui.label("This park has no places.", style: styles.quiet)
  }

  selected = ui.table_list("places", columns, count, state.place, (place, column) => {
    ui.label(cells(state, place)[column], align: columns[column].align)
  })

  state.select_place(selected)
}

fn cells(state: App, place: Size) -> List<Text> {
  settings: List<Text> = [
    state.area().places[place].name,
    wait_cell(state, place),
    if state.tuning.best(place) is some(best) { "{best}" } else { "-" },
  ]
  settings + count_columns.cells(state.tuning.counts_at(place, state.tuning.wait_of(place)))
}

fn wait_cell(state: App, place: Size) -> Text {
  if state.tuning.own[place] is some(own) { "{own}" } else { "({state.tuning.common})" }
}
