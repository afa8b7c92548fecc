// What the screen shows, and what each key does.
import extra/term_ui as ui
import extra/tui { Run, Style }
import ./app { App, Tab }
import ./help
import ./map
import ./places_tab
import ./rivals_tab
import ./routes_tab
import ./story
import ./styles
import ./timeline
import ./waits_tab
import ./words

const play_interval = 400ms
const key_hints = "←→ step  n/p event  space play  ↑↓ select  [ ] wait  +- zoom  ? help  q quit"
const place_hints = "←→ step  ↑↓ place  [ ] own wait  c common  b best  f fault  ? help  q quit"

// This runs again after every key or timer, so it changes the state only inside a handler.
pub fn show(edit state: App) {
  handle_keys(edit state)
  if state.is_playing and ui.every("play", play_interval) { state.play_next() }

  header(state)
  ui.with_size((columns, _) => ui.row(height: :fill, () => {
    ui.panel(
      map_title(state),
      width: :fill,
      () => ui.canvas((edit frame) => map.draw(edit frame, state)),
    )
    ui.panel(state.tab.title, width: :fixed(panel_width(state, columns)), () => {
      match state.tab {
        :rivals => rivals_tab.show(edit state)
        :routes => routes_tab.show(edit state)
        :waits => waits_tab.show(edit state)
        :places => places_tab.show(edit state)
      }
    })
  }))

  ui.canvas(height: :fixed(timeline.height), (edit frame) => timeline.draw(edit frame, state))
  tell_story(state)
  ui.label(if state.tab is :places { place_hints } else { key_hints }, style: styles.quiet)
  if state.shows_help {
    ui.dialog("help", "Any key closes this", width: :fixed(80), help.show)
  }
}

// The later tabs' tables have more columns. The map gets what's left.
fn panel_width(state: App, columns: Size) -> Size {
  match state.tab {
    :rivals | :routes => (columns / 3).clamp(39, 52)
    :waits => (columns / 3).clamp(45, 52)
    :places => max(min(places_tab.full_width(state), columns * 7 / 10), 53)
  }
}

fn map_title(state: App) -> Text {
  count = state.walks.value.size
  if count == 1 {
    "Map"
  } else {
    "Walk {state.walk_index + 1} of {count}: {state.walk().name}"
  }
}

// Two rows are nearly always enough, so the map seldom moves. A busy reading can have more.
fn tell_story(state: App) {
  sentences = story.sentences(state)
  ui.with_size(height: :auto, (columns, _) => {
    rows = tui.wrap(sentences, columns).size.clamp(2, 6)
    ui.column(height: :fixed(rows), () => ui.styled_text(sentences))
  })
}

fn handle_keys(edit state: App) {
  ui.intercept_keys(event => {
    :key(key, mods) = event else return false
    on_places = state.tab is :places
    match key {
      // `ui.run` interrupts, redraws and suspends at these, even while the help is open.
      :char('c' | 'l' | 'z') if mods is :ctrl => return false
      _ if state.shows_help => state.shows_help = false
      _ if mods is not :plain => return false
      :char('?') => state.shows_help = true
      :right => state.go_to(state.reading + 1)
      :left => state.go_to(state.reading - 1)
      :home => state.go_to(0)
      :end => state.go_to(state.last_reading())
      :char('.') => state.show_walk(state.walk_index + 1)
      :char(',') => state.show_walk(state.walk_index - 1)
      :tab => state.next_tab()
      :char('1') => state.tab = :rivals
      :char('2') => state.tab = :routes
      :char('3') => state.tab = :waits
      :char('4') => state.tab = :places
      :char(']') if on_places => state.adjust(:longer)
      :char('[') if on_places => state.adjust(:shorter)
      :char('c') if on_places => state.adjust(:common)
      :char('b') if on_places => state.adjust(:best_for_all)
      :char('f') if on_places => state.go_to_next_fault()
      :char(']') => state.set_common_wait(state.tuning.common + 1)
      :char('[') => state.set_common_wait(state.tuning.common - 1)
      :char('n') => state.go_to_next_event()
      :char('p') => state.go_to_previous_event()
      :char(' ') => state.toggle_playing()
      :char('+' | '=') => state.zoom_by(1)
      :char('-') => state.zoom_by(-1)
      :char('a') => state.toggle_all_points()
      :char('q') => ui.quit()
      else => return false
    }

    true
  })
}

fn header(state: App) {
  tabs = Tab.all.map(tab => {
    style = if tab == state.tab { Style { bold: true, reverse: true } } else { styles.quiet }
    Run { text: " {Int(tab) + 1} {tab.label} ", style }
  })

  playing = if state.is_playing { "▶ " } else { "" }
  count = state.last_reading() + 1
  ui.row(() => {
    ui.styled_text(tabs, wraps: false, width: :fill)
    ui.label(
      "{playing}Reading {state.reading + 1} of {count}, at {words.clock(state.elapsed(state.reading))}"
    )
  })
}
