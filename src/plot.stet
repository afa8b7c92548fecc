// Draws lines on the terminal in Braille dots. A cell has 2 by 4 of them, so they're about square.
import extra/tui { Frame, Style }
import ./geometry { Position }

// A position in dots from the top left. It may be far off the screen.
pub data Dot { x: Int, y: Int }

pub fn Dot.column(self) -> Int { @x.floor_div(2) }
pub fn Dot.row(self) -> Int { @y.floor_div(4) }

data Cell { dots: u8 = 0, style: Style = Style {} }

// `center` is in the middle of the screen, and each dot is `scale` centimeters wide.
pub type Plot { columns: Size, rows: Size, center: Position, scale: Int, cells: List<Cell> }

pub fn Plot.new(columns: Size, rows: Size, center: Position, scale: Int) -> Plot {
  require scale > 0

  Plot { columns, rows, center, scale, cells: List.filled(columns * rows, Cell {}) }
}

pub fn Plot.dot(self, position: Position) -> Dot {
  Dot {
    x: @columns + (position.x - @center.x).floor_div(@scale),
    y: 2 * @rows + (@center.y - position.y).floor_div(@scale),
  }
}

// A dashed line has every other dot.
pub fn Plot.line(edit self, from: Position, to: Position, style: Style, is_dashed: Bool = false) {
  (start, end) = (@dot(from), @dot(to))

  // This steps along the longer axis, and only over the part of it that's on the screen.
  is_steep = (end.y - start.y).abs() > (end.x - start.x).abs()
  (first, last, size) = if is_steep {
    (Dot { x: start.y, y: start.x }, Dot { x: end.y, y: end.x }, 4 * @rows)
  } else {
    (start, end, 2 * @columns)
  }

  slope = if first.x == last.x { 0.0 } else { F64(last.y - first.y) / F64(last.x - first.x) }
  for along in max(min(first.x, last.x), 0)..min(max(first.x, last.x) + 1, size) {
    if is_dashed and along % 2 == 1 { continue }
    across = first.y + (slope * F64(along - first.x)).round().to_int_clamped()
    @set(if is_steep { Dot { x: across, y: along } } else { Dot { x: along, y: across } }, style)
  }
}

// The bit for each dot of a Braille character, by row and then column.
const dot_bits: [[u8; 2]; 4] = [[0x01, 0x08], [0x02, 0x10], [0x04, 0x20], [0x40, 0x80]]

// A cell has only one style. So a new style erases what was there, or a route would seem to cover
// a trail that it only passes close to.
fn Plot.set(edit self, dot: Dot, style: Style) {
  if not (0 <= dot.x < 2 * @columns and 0 <= dot.y < 4 * @rows) { return }
  edit cell = @cells[dot.row() * @columns + dot.column()]
  if cell.style != style { cell = Cell { style } }
  cell.dots |= dot_bits[dot.y % 4][dot.x % 2]
}

// Whether `width` cells of a row are all on the screen, and have no dots.
pub fn Plot.is_blank(self, column: Int, row: Int, width: Size) -> Bool {
  0 <= row < @rows
    and 0 <= column <= @columns - width
    and @cells[row * @columns + column..][..width].all(cell => cell.dots == 0)
}

pub fn Plot.paint(self, edit frame: Frame) {
  for index, cell in @cells {
    if cell.dots == 0 { continue }
    braille = Char.of(0x2800 + u32(cell.dots)) else panic("all of the Braille block is assigned")
    frame.put(index % @columns, index / @columns, "{braille}", cell.style)
  }
}
