// The first tab's panel, which lists the rival explanations of a reading, with their scores.
import extra/term_ui as ui
import ./app { App }
import ./geometry { distance }
import ./matching { Candidate }
import ./rivals { Rival }
import ./styles
import ./words

pub fn show(edit state: App) {
  listed = state.rivals()
  if listed.is_empty() {
    return ui.text("No trail is within {words.meters(state.matching().settings.radius())}.")
  }

  odds = rivals.odds(state.step(), listed)

  // Past has no limit, since a rival can fall further behind at every reading.
  largest_past = listed
      .filter_map(rival => past_cost(state, state.step().candidates[try rival.rank]))
      .max()
    else panic("the live guess is listed")
  columns = [
    ui.TableColumn { title: "Trail" },
    ui.TableColumn { title: "Near", width: :fixed(4), align: :right },
    ui.TableColumn { title: "Walk", width: :fixed(4), align: :right },
    ui.TableColumn { title: "Past", width: :fixed(max("{largest_past}".size, 4)), align: :right },
    ui.TableColumn { title: "Odds", width: :fixed(4), align: :right },
  ]

  selected = ui.table_list("rivals", columns, listed.size, state.selected, (row, column) => {
    ui.label(
      cells(state, row, listed[row], odds[row])[column],
      style: styles.rival(row, listed[row].rank),
      align: columns[column].align,
    )
  })

  state.select(selected)

  ui.column(height: :fixed(3), () => ui.text(details(state, listed[state.selected])))
  ui.label("Costs add up, and the lowest wins.", style: styles.quiet)
}

fn cells(state: App, row: Size, rival: Rival, odds: F64) -> [Text; 5] {
  name = "{row + 1} {state.area().trail_name(rival.point)}"
  near = "{state.matching().settings.near_cost(offset(state, rival))}"
  rank = rival.rank else return [name, near, "far", "-", "-"]
  candidate = state.step().candidates[rank]
  [name, near, "{candidate.walk_cost}", "{past_cost(state, candidate)}", "{odds.to_fixed(0)}%"]
}

fn offset(state: App, rival: Rival) -> Int {
  distance(state.area().position(rival.point), state.step().reading.position)
}

// Past is how far a candidate's explanation was behind the best one at the previous reading.
fn past_cost(state: App, candidate: Candidate) -> Int {
  from = candidate.from else return 0
  previous = state.matching().steps[state.reading - 1].candidates
  previous[from].total - previous[0].total
}

fn details(state: App, rival: Rival) -> Text {
  near = "{words.meters(offset(state, rival))} from the reading.\n"
  rank = rival.rank else return near + "It's too far to walk to from every previous candidate."
  candidate = state.step().candidates[rank]
  if candidate.from is none { return near + "A piece of the walk starts here." }
  start = state.area().trail_name(candidate.leg[0])
  near + "Walked {words.meters(candidate.walked)} from {start}."
}
