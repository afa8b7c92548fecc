// What the screen shows, and what each key does.
import extra/term_ui as ui
import ./app { App }
import ./explanations
import ./map
import ./story
import ./styles
import ./timeline
import ./words

const play_interval = 400ms

// This runs again after every key or timer, so it changes the state only inside a handler.
pub fn show(edit state: App) {
  handle_keys(edit state)
  if state.is_playing and ui.every("play", play_interval) { state.play_next() }

  header(state)
  ui.with_size((columns, _) => ui.row(height: :fill, () => {
    ui.panel("Map", width: :fill, () => ui.canvas((edit frame) => map.draw(edit frame, state)))
    ui.panel("Explanations", width: :fixed((columns / 3).clamp(39, 52)), () => {
      explanations.show(edit state)
    })
  }))

  ui.canvas(height: :fixed(timeline.height), (edit frame) => timeline.draw(edit frame, state))
  ui.column(height: :fixed(2), () => ui.styled_text(story.sentences(state)))
  ui.label(
    "←→ step  n/p event  ↑↓ select  a all points  space play  +- zoom  q quit",
    style: styles.quiet,
  )
}

fn handle_keys(edit state: App) {
  ui.intercept_keys(event => {
    :key(key, :plain) = event else return false
    match key {
      :right => state.go_to(state.reading + 1)
      :left => state.go_to(state.reading - 1)
      :home => state.go_to(0)
      :end => state.go_to(state.last_reading())
      :char('n') => state.go_to_next_event()
      :char('p') => state.go_to_previous_event()
      :char(' ') => state.toggle_playing()
      :char('+' | '=') => state.zoom_by(1)
      :char('-') => state.zoom_by(-1)
      :char('a') => state.toggle_all_points()
      :char('q') => ui.quit()
      else => return false
    }

    true
  })
}

fn header(state: App) {
  elapsed = state.step().reading.seconds - state.matching.steps[0].reading.seconds
  playing = if state.is_playing { "▶ " } else { "" }
  ui.label(
    "{playing}Reading {state.reading + 1} of {state.last_reading() + 1}, at {words.clock(elapsed)}",
    style: styles.strong,
    align: :right,
  )
}
