import ./app { Tab }
import ./fixtures { matched, opened, trail }
import ./generators { Sketch, Stroll }
import ./matching { Matching }
import ./screens { Screen, sample_screen, screen, to_reading }

// The whole park, at the walk's last reading.
fn overview(take matching: Matching, tab: Tab) -> App {
  var state = opened(matching)
  state.tab = tab
  state.go_to(state.last_reading())
  state.zoom_by(-state.zoom)
  state
}

data Ink { column: Int, row: Int, symbol: Char, style: Style }

// Each cell that isn't blank.
fn inked(frame: Frame) -> List<Ink> {
  var cells = List<Ink>()
  for row, runs in frame.runs() {
    var column = 0
    for run in runs {
      for symbol in run.text.chars {
        if symbol != ' ' { cells.push(Ink { column, row, symbol, style: run.style }) }
        column += 1
      }
    }
  }

  cells
}

fn drawn(state: App) -> Frame {
  var frame = Frame((40, 12))
  draw(edit frame, state)
  frame
}

fn Ink.is_line(self) -> Bool { @symbol is '⠁'..='⣿' }

// Two trails that run north, with 300 m of open ground between them.
fn two_banks() -> Park {
  Park([trail("West", [(0, 0), (0, 80)]), trail("East", [(300, 0), (300, 80)])])
}

test "a gap is dashed, and is marked where the route stops" {
  // The second walk has a reading that's off the trails, half way across.
  crossing = each([(0, 40), (300, 40)][..], [(0, 40), (150, 40), (300, 40)][..])
  readings = [(0, 0), (0, 20)] + crossing + [(300, 60), (300, 80)]
  frame = drawn(overview(matched(two_banks(), readings), each(Tab.all)))
  cells = inked(frame)
  expect frame.text().count("╳ gap") == 1
  expect cells.has(Ink { column: 1, row: 6, symbol: '╳', style: styles.gap })

  // Between the label and the east trail, each cell has one dot where a solid line has two.
  across = cells.filter(ink => ink.is_line() and 6 <= ink.column < 38)
  expect across.map(ink => ink.column).sorted() == List.filled_by(32, index => 6 + index)
  expect across.all(ink => ink.symbol is '⠁' | '⠂' | '⠄' | '⡀' and ink.style == styles.gap)

  // The route is drawn on both sides.
  route = cells.filter(ink => ink.is_line() and ink.style == styles.route)
  expect Set.of(route.map(ink => ink.column)) == Set.of([1, 38])
}

test "a walk that isn't split has no gap on the map" {
  state = overview(matched(two_banks(), [(0, 0), (0, 20), (0, 40)]), each(Tab.all))
  expect not inked(drawn(state)).any(ink => ink.style == styles.gap)
}

// A blank plot with the map's center and scale.
fn overlay(state: App) -> Plot {
  (center, scale) = viewpoint(state, 40, 12)
  Plot(40, 12, center, scale)
}

fn Plot.has_dots_at(self, ink: Ink) -> Bool { not @is_blank(ink.column, ink.row, 1) }

// The symbol that's drawn at a trail point.
fn symbol_at(state: App, point: PointId?) -> Char? {
  dot = overlay(state).dot(state.area().position(try point))
  inked(drawn(state)).first_where(ink => (ink.column, ink.row) == (dot.column(), dot.row()))?.symbol
}

test "an overturned guess is crossed out, and the live guess and the final route are marked" {
  var state = opened(fixtures.misleading_walk())
  steps = state.matching().steps
  state.go_to(4)
  expect symbol_at(state, steps[0].live_guess()) != 'x'
  state.go_to(5)
  expect [0, 1, 2].all(reading => symbol_at(state, steps[reading].live_guess()) == 'x')

  state.tab = :routes
  state.zoom_by(1)
  state.go_to(1)
  expect symbol_at(state, steps[0].live_guess()) == 'x'
  expect symbol_at(state, steps[1].live_guess()) == 'L'
  expect symbol_at(state, state.final_route()[1].last()) == 'F'
}

// The styles of the lines that are drawn at a route's points. A marker may hide some of them.
fn styles_along(state: App, route: Route) -> List<Style> {
  (lines, blank) = (inked(drawn(state)).filter(ink => ink.is_line()), overlay(state))
  var found = List<Style>()
  for point in route.join([]) {
    dot = blank.dot(state.area().position(point))
    for ink in lines {
      if (ink.column, ink.row) == (dot.column(), dot.row()) { found.push_unique(ink.style) }
    }
  }

  found
}

test "the whole final route is drawn, whichever reading is shown" {
  walk = matched(fixtures.ridge_and_creek(), List.filled_by(12, index => (20 * index, -15)))
  var state = overview(walk, each(Tab.routes, Tab.waits))
  state.go_to(each(0, 5, 11))
  expect styles_along(state, state.final_route()) == [styles.route]
}

test "a rival's route is drawn beside the best one" {
  walk = matched(fixtures.ridge_and_creek(), List.filled_by(6, index => (80 + 20 * index, 9)))
  var state = overview(walk, :rivals)
  state.zoom_by(2)
  rank = state.rivals()[1].rank else panic("the ridge is in reach")
  expect styles_along(state, walk.route(0, 5)) == [styles.route]
  expect styles_along(state, walk.route(0, 5, rank)) == [styles.rival(1, rank)]
}

test "routes and rivals keep to the trails, and the route to its own legs" (
  sketch: Sketch,
  stroll: Stroll,
  tab: Tab,
  row: u8,
) {
  var state = overview(generators.strolled(sketch, [(0, 7, 7)] + stroll), tab)
  state.select(Int(row) % max(state.rivals().size, 1))
  area = state.area()
  var links = overlay(state), legs = overlay(state)
  for point in area.points {
    links.line(point.position, point.position, Style {})
    for neighbor in point.neighbors {
      links.line(point.position, area.position(neighbor), Style {})
    }
  }

  for leg in state.matching().final_route() {
    for index, point in leg {
      legs.line(area.position(point), area.position(leg.get(index + 1) else point), Style {})
    }
  }

  for ink in inked(drawn(state)) {
    if not ink.is_line() or ink.style == styles.quiet or ink.style == styles.gap { continue }
    expect links.has_dots_at(ink)
    if ink.style == styles.route { expect legs.has_dots_at(ink) }
  }
}

test "the map opens close up and follows the reading, and zooms out to the whole park" {
  expect not sample_screen("").contains("Lookout") and sample_screen("-").contains("Lookout")
  expect sample_screen(to_reading(53)).contains("Lookout")
  expect sample_screen(to_reading(53) + "++").contains("Lookout")
  expect sample_screen("+---").text() == sample_screen("-").text()
}

test "the map shows a gap once the walk has reached it" {
  (number, gaps) = each((57, 0), (58, 1), (77, 1), (78, 2))
  expect sample_screen("-" + to_reading(number)).boxes().count("╳") == gaps
}

test "a reading that's off the map is pointed to" {
  expect screen(fixtures.matched(fixtures.switchback(), [(100, -9000)]), "-").contains(" ↓ ")
}

test "the arrow to a reading that's off the map points its way, or up if it's off a top corner" {
  (number, arrow) = each((1, "↑"), (2, "→"), (3, "←"), (4, "↑"))
  state = fixtures.walks_in(fixtures.creek, ["0 200,9000; 10 9000,0; 20 -9000,0; 30 9000,9000"])
  map_text = Screen(state, "-".repeat(20) + to_reading(number)).boxes()
  expect ["↑", "↓", "←", "→", "●"].filter(symbol => map_text.contains(symbol)) == [arrow]
}

test "the scale halves with + or =, and zooming in has a limit" {
  closest = "+".repeat(20)
  (keys, scale) =
    each(("", "31"), ("+", "16"), ("=", "16"), (closest, "0.1"), (closest + "-".repeat(11), "31"))
  expect sample_screen(keys).contains("├────┤ {scale} m│")
}
