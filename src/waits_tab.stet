// The third tab's panel: how each common wait does, and what the chosen one announces.
import extra/term_ui as ui
import extra/tui { Style }
import ./app { App }
import ./count_columns
import ./counts { Counts }
import ./styles
import ./words

const columns = [ui.TableColumn { title: "Wait" }][..] + count_columns.all

pub fn show(edit state: App) {
  totals = state.tuning.totals()
  best = counts.best_wait(totals)
  selected = ui.table_list(
    "waits",
    columns,
    totals.size,
    state.tuning.common,
    height: :weighted(2),
    (wait, column) => {
      style = if best == wait { styles.route } else { Style {} }
      text = cells(state, wait, totals[wait])[column]
      if best == wait and column == 0 { return starred(text, style) }
      ui.label(text, style: style, align: columns[column].align)
    },
  )
  if selected != state.tuning.common { state.set_common_wait(selected) }

  ui.separator()
  ui.with_size((_, rows) => list_trial(state, rows))
}

// If there isn't room for both, the text is shortened and the star is kept.
fn starred(text: Str, style: Style) {
  ui.with_size(height: :fixed(1), (width, _) => {
    ui.label("{tui.truncate(text, max(width - 2, 0))} ★", style: style)
  })
}

fn cells(state: App, wait: Size, total: Counts) -> List<Text> {
  ["{wait} ({state.typical_seconds(wait)} s)"] + count_columns.cells(total)
}

// A row of the list below the table: an announcement, or a missed visit.
data Listing { reading: Size, place: Size, label: Text, style: Style }

// Lists what's announced and what's missed, scrolled to the current reading.
fn list_trial(state: App, rows: Size) {
  trial = state.trial
  heard = trial.announcements.map(said => Listing {
    reading: said.heard,
    place: said.place,
    label: said.verdict.name,
    style: styles.verdict(said.verdict),
  })

  missed = trial.missed.map(visit => {
    Listing { reading: visit.arrival, place: visit.place, label: "missed", style: styles.missed }
  })

  all = (heard + missed).sorted_by(listing => listing.reading)
  if all.is_empty() {
    return ui.label("Nothing is announced.", style: styles.quiet)
  }

  passed = all.count(listing => listing.reading < state.reading)
  first = max(min(passed - rows / 2, all.size - rows), 0)
  for listing in all[first..].first_items(rows) {
    style = Style { ..listing.style, reverse: listing.reading == state.reading }
    ui.row(gap: 1, () => {
      ui.label(words.clock(state.elapsed(listing.reading)).pad_start(6), style: styles.quiet)
      ui.label(state.area().places[listing.place].name, width: :fill)
      ui.label(listing.label, style: style)
    })
  }
}
