// Runs the view with no terminal, and reads back the parts of the screen.
import extra/term_ui as ui
import extra/tui { Frame, Style }
import ./app { App }
import ./fixtures
import ./matching { Matching, Settings }
import ./sample
import ./view

pub const right = "\x1b[C"
pub const left = "\x1b[D"
pub const down = "\x1b[B"
pub const up = "\x1b[A"
pub const home = "\x1b[H"
pub const end = "\x1b[F"

// The keys that go to a reading, counting from 1 as the screen does.
pub fn to_reading(number: Int) -> Text { home + right.repeat(number - 1) }

// `frame` is what was drawn last. A test that changes the other fields calls `draw` to see that.
pub data Screen { state: App, session: ui.Session, frame: Frame }

// The screen after these keys are typed. Its size is in columns and rows.
pub fn Screen.new(take state: App, keys: Str = "", size: (Size, Size) = (80, 24)) -> Screen {
  var shown = Screen { state, session: ui.Session.new(size), frame: Frame(size) }
  shown.press(keys)
  shown
}

// The same, with just one walk open.
pub fn screen(take walk: Matching, keys: Str = "", size: (Size, Size) = (80, 24)) -> Screen {
  Screen(fixtures.opened(walk), keys, size)
}

pub fn sample_screen(keys: Str) -> Screen { screen(sample.matched(Settings {}), keys) }

pub fn Screen.press(edit self, keys: Str) {
  @session.send_keys(keys)
  @draw()
}

pub fn Screen.draw(edit self) {
  @frame =
    @session.render((edit provider) => with ui.View = edit provider { view.show(edit @state) })
}

pub fn Screen.text(self) -> Text { @frame.text() }

pub fn Screen.contains(self, part: Str) -> Bool { @text().contains(part) }

pub fn Screen.lines(self) -> List<Text> { @text().lines().map(line => Text(line)) }

// The text inside the map's box and the panel's.
pub fn Screen.boxes(self) -> Text { @lines().filter(line => line.starts_with("│")).join("\n") }

// Each row of the panel beside the map, from its titles down, with one space between its words.
pub fn Screen.panel(self) -> List<Text> {
  @lines().filter_map(line => {
    cells = try line.cut_text("││").1
    squeezed(cells.replace("│", "").replace("┃", ""))
  })
}

// The panel without its blank rows and separators.
pub fn Screen.rows(self) -> List<Text> {
  @panel().filter(row => not row.is_empty() and not row.starts_with("─"))
}

// The whole numbers in a row of the panel's table. The first row below the titles is 0.
pub fn Screen.numbers_in(self, row: Size) -> List<Int> {
  @panel()[1 + row].words().filter_map(word => word.to_int())
}

// Each row of the first tab's table, as its trail's name and its odds. The name has to be one word.
pub fn Screen.rivals_and_odds(self) -> List<Text> {
  @rows().filter_map(row => {
    [_, name, _, _, _, odds] = row.words().list() else return none
    if odds.ends_with("%") { "{name} {odds}" } else { none }
  })
}

// The sentences below the timeline, on one line.
pub fn Screen.told(self) -> Text {
  squeezed(@text().cut_text("▲").1 else panic("the timeline points to the reading"))
}

pub fn squeezed(text: Str) -> Text { text.words().list().join(" ") }

// Whether there's a ╳ in each of the timeline's first `count` columns.
pub fn Screen.timeline_gaps(self, count: Size) -> List<Bool> {
  line = @lines().first_where(line => line.starts_with("Events")) else panic("it's missing")
  line.char_list()[9..][..count].map(symbol => symbol == '╳')
}

// The marks in the timeline's row for the guide, after its label.
pub fn Screen.guide_marks(self) -> Text {
  line = @lines().first_where(line => line.starts_with("Wait ")) else panic("it's missing")
  line[9..].trim_end()
}

// The style of each ♪ on the timeline.
pub fn Screen.note_styles(self) -> List<Style> {
  @frame.runs().flat_map(row => row.filter(run => run.text.contains("♪")).map(run => run.style))
}
