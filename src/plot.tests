import ./geometry { max_coordinate }

// Draws on 4 by 2 cells, with a dot for each centimeter.
fn drawn(draw: fn(edit Plot)) -> List<Text> {
  var plot = Plot(4, 2, Position { x: 0, y: 0 }, 1), frame = Frame((4, 2))
  draw(edit plot)
  plot.paint(edit frame)
  frame.text().lines().map(line => line.trim_end())
}

fn cm(x: Int, y: Int) -> Position { Position { x, y } }

test "north is up, and east is to the right" {
  expect drawn((edit plot) => plot.line(cm(-4, -3), cm(3, 4), Style {})) == ["  ⡠⠊", "⡠⠊"]
  expect drawn((edit plot) => plot.line(cm(-4, 4), cm(-4, -1), Style {})) == ["⡇", "⠃"]
}

test "a line across the whole map is clipped" {
  (west, east) = (cm(-max_coordinate, 0), cm(max_coordinate, 0))
  expect drawn((edit plot) => plot.line(west, east, Style {})) == ["", "⠉⠉⠉⠉"]
  expect drawn((edit plot) => plot.line(west, east, Style {}, is_dashed: true)) == ["", "⠁⠁⠁⠁"]
}

test "a line in a new style replaces the dots in its cells" {
  lines = drawn((edit plot) => {
    plot.line(cm(-4, 0), cm(3, 0), Style {})
    plot.line(cm(0, -3), cm(3, -3), Style { bold: true })
  })

  expect lines == ["", "⠉⠉⣀⣀"]
}

test "any line can be drawn" (from: Position, to: Position) {
  expect drawn((edit plot) => plot.line(from, to, Style {})).size <= 2
}
