import ./fixtures
import ./screens { down, right, sample_screen, screen }

test "? opens the help, and the next key only closes it" {
  expect sample_screen("?").contains("zoom the map") and sample_screen("?").contains("? missed")
  expect sample_screen("?" + right).text() == sample_screen("").text()
  expect sample_screen("2?" + down).text() == sample_screen("2").text()
}

test "the whole help fits in 80 by 24" {
  shown = sample_screen(each("?", "4?"))
  for entry in ["← →   step", ", .   show", "1-4   choose", "zoom the map", "? missed"] {
    expect shown.contains(entry)
  }

  for key in ["[ ]", "c", "b", "f"] { expect shown.contains(key.pad_end(6) + "on tab 4, ") }
  expect not shown.contains("…")
}

test "Ctrl-A, Alt-X, Shift-Tab and Shift-→ only close the help" {
  key = each("\x01", "\x1bx", "\x1b[Z", "\x1b[1;2C")
  expect sample_screen("3?" + key).text() == sample_screen("3").text()
}

test "any key closes the help and does nothing else, but for the terminal's own" (drawn: tui.Key) {
  key = each(drawn, :tab, :down, :char('q'), :char('c'), :char('l'), :char('z'))
  var shown = screen(fixtures.misleading_walk(), "3")
  without_help = shown.text()
  for mods in tui.Mods.all {
    if mods is :ctrl and key is :char('c' | 'l' | 'z') { continue }  // main.tests has these.
    shown.session.send_keys("?")
    shown.session.send_event(:key(key, mods))
    shown.draw()
    expect shown.text() == without_help and not shown.session.has_quit()
  }
}
