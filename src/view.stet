// What the screen shows, and what each key does.
import extra/term_ui as ui
import ./app { App }
import ./map
import ./styles

const play_interval = 400ms

// This runs again after every key or timer, so it changes the state only inside a handler.
pub fn show(edit state: App) {
  handle_keys(edit state)
  if state.is_playing and ui.every("play", play_interval) { state.play_next() }

  header(state)
  ui.panel("Map", height: :fill, () => ui.canvas((edit frame) => map.draw(edit frame, state)))
  ui.label("←→ step  space play  +- zoom  q quit", style: styles.quiet)
}

fn handle_keys(edit state: App) {
  ui.intercept_keys(event => {
    :key(key, :plain) = event else return false
    match key {
      :right => state.go_to(state.reading + 1)
      :left => state.go_to(state.reading - 1)
      :home => state.go_to(0)
      :end => state.go_to(state.last_reading())
      :char(' ') => state.toggle_playing()
      :char('+' | '=') => state.zoom_by(1)
      :char('-') => state.zoom_by(-1)
      :char('q') => ui.quit()
      else => return false
    }

    true
  })
}

fn header(state: App) {
  elapsed = state.step().reading.seconds - state.matching.steps[0].reading.seconds
  clock = "{elapsed / 60}:{(elapsed % 60).zero_pad(2)}"
  playing = if state.is_playing { "▶ " } else { "" }
  ui.label(
    "{playing}Reading {state.reading + 1} of {state.last_reading() + 1}, at {clock}",
    style: styles.strong,
    align: :right,
  )
}
