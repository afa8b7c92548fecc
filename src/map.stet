// Draws the trail map, with routes and markers on it.
import extra/tui { Frame, Style }
import ./app { App }
import ./geometry { Position, meter }
import ./matching { Route, Step }
import ./park { Park, PointId }
import ./plot { Plot }
import ./rivals { Rival }
import ./styles

// How many readings before the current one are marked.
const trailing_readings = 8

// The rivals after these are drawn only when they're selected.
const numbered_rivals = 5

// Text on the map, which starts at a position.
data Marker { position: Position, text: Text, style: Style }

// Whatever is added later goes on top, and markers go over all lines.
type Picture { area: read Park, plot: Plot, markers: List<Marker> = [] }

pub fn draw(edit frame: Frame, state: App) {
  area = state.area()
  (center, scale) = viewpoint(state, frame.columns, frame.rows)
  var picture = Picture { area, plot: Plot(frame.columns, frame.rows, center, scale) }
  picture.add_park()
  if state.is_live() { picture.add_explanations(state) } else { picture.add_comparison(state) }
  mark_past_readings(edit frame, picture.plot, state)
  picture.paint(edit frame, state.step().reading.position)
  draw_scale(edit frame, scale)
}

// The center of the map, and the centimeters to a dot. A map that's zoomed in follows the reading.
fn viewpoint(state: App, columns: Size, rows: Size) -> (Position, Int) {
  (south_west, north_east) = state.area().bounds()

  // The margins leave room for readings that stray, and for the scale.
  whole_park = max(
    (north_east.x - south_west.x) / max(2 * columns - 4, 1),
    (north_east.y - south_west.y) / max(4 * rows - 10, 1),
  )
  scale = (whole_park >> state.zoom) + 1
  if state.zoom == 0 {
    return (geometry.between(south_west, north_east, 1, 2), scale)
  }

  reading = state.step().reading.position
  center = Position {
    x: follow(reading.x, south_west.x, north_east.x, columns * scale),
    y: follow(reading.y, south_west.y, north_east.y, 2 * rows * scale),
  }

  (center, scale)
}

// Centers one axis on the reading. Near the park's edges, at `low` and `high`, the center moves
// inward by up to two thirds of `half_span`, so that less of the map is empty.
fn follow(reading: Int, low: Int, high: Int, half_span: Int) -> Int {
  inset = min(half_span * 2 / 3, (high - low) / 2)
  reading.clamp(low + inset, high - inset).clamp(reading - inset, reading + inset)
}

fn Picture.mark(edit self, position: Position, text: Str, style: Style) {
  @markers.push(Marker { position, text, style })
}

fn Picture.add_park(edit self) {
  for trail in @area.trails {
    for index in 1..trail.corners.size {
      @plot.line(trail.corners[index - 1], trail.corners[index], styles.quiet)
    }
  }

  for place in @area.places { @mark(@area.position(place.point), "◆", styles.place) }
}

fn Picture.add_leg(edit self, leg: [PointId], style: Style) {
  for index, point in leg {
    @plot.line(@area.position(leg[max(index - 1, 0)]), @area.position(point), style)
  }
}

// Adds the best explanation so far, and its rivals back to where they part from it.
fn Picture.add_explanations(edit self, state: App) {
  best = state.matching().route(0, state.reading)
  listed = state.rivals()
  for row, rival in listed.first_items(numbered_rivals) {
    @add_rival(state, best, rival, styles.rival(row, rival.rank))
  }

  @add_route(state.matching().steps, best)
  for reading in state.review().overturned[state.reading] {
    @mark_mistake(state.matching().steps[reading])
  }

  for row, rival in reverse listed.first_items(numbered_rivals) {
    @mark(@area.position(rival.point), "{row + 1}", styles.rival(row, rival.rank))
  }

  if listed.get(state.selected) is some(rival) {
    style = Style { ..styles.rival(state.selected, rival.rank), bold: true }
    @add_rival(state, best, rival, style)
    @mark(@area.position(rival.point), "{state.selected + 1}", Style { ..style, reverse: true })
  }
}

// Adds the final route and the guesses that it proved wrong. At the current reading, L marks the
// live guess and F the final route.
fn Picture.add_comparison(edit self, state: App) {
  @add_route(state.matching().steps, state.final_route())
  for reading, _ in state.review().mistaken { @mark_mistake(state.matching().steps[reading]) }

  if state.step().live_guess() is some(guess) {
    style = if state.review().is_mistaken(state.reading) { styles.mistaken } else { styles.strong }
    @mark(@area.position(guess), "L", style)
  }

  if state.final_route()[state.reading].last() is some(point) {
    @mark(@area.position(point), "F", Style { ..styles.route, reverse: true })
  }
}

fn Picture.mark_mistake(edit self, step: Step) {
  if step.live_guess() is some(guess) { @mark(@area.position(guess), "x", styles.overturn) }
}

fn Picture.add_rival(edit self, state: App, best: Route, rival: Rival, style: Style) {
  for index, leg in state.matching().route(0, state.reading, rival.rank else return) {
    if leg != best[index] { @add_leg(leg, style) }
  }
}

// Adds a route that starts at the first reading. Its gaps are dashed, by way of any readings that
// were off the trails.
fn Picture.add_route(edit self, steps: [Step], route: [List<PointId>]) {
  var previous: Position? = none
  for index, leg in route {
    step = steps[index]
    end = if leg.last() is some(point) { @area.position(point) } else { step.reading.position }
    if step.join is not :continues and previous is some(start) {
      @plot.line(start, end, styles.gap, is_dashed: true)
      if steps[index - 1].join is not :off_trail { @mark(start, "╳ gap", styles.gap) }
    }

    @add_leg(leg, styles.route)
    previous = end
  }
}

fn Picture.paint(self, edit frame: Frame, reading: Position) {
  @plot.paint(edit frame)

  // These are the cells that have text in them.
  var taken = Set<(Int, Int)>()
  for marker in @markers {
    dot = @plot.dot(marker.position)
    frame.put(dot.column(), dot.row(), marker.text, marker.style)
    taken.extend(cells(dot.column(), dot.row(), marker.text))
  }

  here = @plot.dot(reading)
  taken.add((here.column(), here.row()))
  for place in @area.places { @paint_name(edit frame, edit taken, place) }
  mark_reading(edit frame, here)
}

fn cells(column: Int, row: Int, text: Str) -> List<(Int, Int)> {
  List.filled_by(tui.display_width(text), offset => (column + offset, row))
}

// A name goes in the first spot beside its place where it hides nothing, or else is left out.
fn Picture.paint_name(self, edit frame: Frame, edit taken: Set<(Int, Int)>, place: park.Place) {
  dot = @plot.dot(@area.position(place.point))
  width = tui.display_width(place.name)
  beside = [(2, 0), (-1 - width, 0), (-width / 2, 1), (-width / 2, -1)]
  diagonal = [(0, 1), (0, -1), (1 - width, 1), (1 - width, -1), (-1 - width, -1), (2, 1)]
  for (right, down) in beside[..] + diagonal {
    (column, row) = (dot.column() + right, dot.row() + down)
    if not @plot.is_blank(column, row, width) { continue }
    if cells(column, row, place.name).any(cell => taken.has(cell)) { continue }
    taken.extend(cells(column, row, place.name))
    return frame.put(column, row, place.name, styles.place)
  }
}

fn mark_past_readings(edit frame: Frame, lines: Plot, state: App) {
  for step in state.matching().steps[..state.reading].last_items(trailing_readings) {
    dot = lines.dot(step.reading.position)
    frame.put(dot.column(), dot.row(), "·", styles.past_reading)
  }
}

// A reading that's off the map gets an arrow at the edge.
fn mark_reading(edit frame: Frame, dot: plot.Dot) {
  column = min(max(dot.column(), 0), frame.columns - 1)
  row = min(max(dot.row(), 0), frame.rows - 1)
  symbol = marker_toward((dot.column() - column).sign(), (dot.row() - row).sign())
  frame.put(column, row, symbol, styles.reading)
}

table marker_toward(right: Int, down: Int) -> Str {
  _  | -1 => "↑"
  _  | 1  => "↓"
  -1 | _  => "←"
  1  | _  => "→"
  _  | _  => "●"
}

// The bar is six cells long, which is twelve dots.
fn draw_scale(edit frame: Frame, scale: Int) {
  meters = F64(12 * scale) / F64(meter)
  label = "├────┤ {meters.to_fixed(if meters < 10.0 { 1 } else { 0 })} m"
  frame.put(frame.columns - label.char_count(), frame.rows - 1, label, styles.quiet)
}
