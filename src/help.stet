// The dialog that explains the keys and the symbols.
import extra/term_ui as ui
import extra/tui { Run, Style }
import ./styles

const keys: List<(Text, Text)> = [
  ("← →", "step to the previous or next reading, and Home and End to the ends"),
  ("n p", "jump to the next or previous overturn, gap or announcement"),
  (", .", "show the previous or next walk"),
  ("space", "play or pause"),
  ("1-4", "choose a tab, as Tab does. Only the first hides the future"),
  ("↑ ↓", "select an explanation, a reading, a wait or a place"),
  ("a", "list all nearby trail points, or just the distinct rivals"),
  ("[ ]", "make the common wait fewer or more readings, on tabs 1 to 3"),
  ("+ -", "zoom the map"),
]

const place_keys: List<(Text, Text)> = [
  ("[ ]", "on tab 4, give the selected place a shorter or longer wait of its own"),
  ("c", "on tab 4, return it to the common wait"),
  ("b", "on tab 4, give every place its Best, unless its seconds do as well"),
  ("f", "on tab 4, show the selected place's next fault, in any walk"),
]

const scores: List<(Text, Text)> = [
  ("Near", "the cost of the point's distance from the reading"),
  ("Walk", "the cost of walking to it from the previous candidate"),
  ("Past", "how far that candidate was behind the best one"),
]

pub fn show() {
  for (name, meaning) in keys { entry(name, meaning) }
  ui.separator()
  for (name, meaning) in place_keys { entry(name, meaning) }
  ui.separator()
  for (name, meaning) in scores { entry(name, meaning) }
  ui.separator()
  legend([
    ("●", "reading", styles.reading),
    ("·", "earlier ones", styles.past_reading),
    ("◆", "place", styles.place),
    ("╳", "gap", styles.gap),
  ])
  legend([
    ("1", "best explanation", styles.route),
    ("2", "rival", styles.rival(1, 1)),
    ("L", "live guess", styles.strong),
    ("F", "final route", styles.route),
  ])
  legend([
    ("!", "overturn", styles.overturn),
    ("x", "overturned guess", styles.overturn),
    ("♪", "announced", styles.place),
    ("?", "missed", styles.missed),
  ])
}

fn entry(name: Str, meaning: Str) {
  ui.styled_text([Run { text: name.pad_end(6), style: styles.strong }, Run { text: meaning }])
}

fn legend(symbols: [(Str, Str, Style)]) {
  ui.row(
    () => for (symbol, meaning, style) in symbols {
      ui.styled_text([Run { text: symbol, style }, Run { text: " {meaning}" }], width: :fixed(19))
    }
  )
}
