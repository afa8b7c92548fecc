// Small parks and walks for the tests, made by hand. All of their numbers are in meters.
import ./app { App }
import ./formats
import ./geometry { Position, meter }
import ./matching { Matching, Reading, Settings }
import ./park { Park, PointId, Trail }
import ./walks { Walk }

pub fn at(x: Int, y: Int) -> Position { Position { x: x * meter, y: y * meter } }

pub fn trail(name: Str, corners: [(Int, Int)]) -> Trail {
  Trail { name, corners: corners.map(((x, y)) => at(x, y)) }
}

pub fn point_at(area: Park, x: Int, y: Int) -> PointId {
  area.points_near(at(x, y), 0).first() else panic("there's no trail point at {x},{y}")
}

// Each place has a name, an x and a y.
pub fn with_places(take area: Park, places: [(Str, Int, Int)]) -> Park {
  for (name, x, y) in places {
    if not area.add_place(name, at(x, y), "{x},{y}", none) { panic("{name} isn't on a trail") }
  }

  area
}

// Two legs that are side by side, and meet only at their east ends.
pub fn switchback(apart: Int = 12) -> Park {
  Park([trail("Zigzag", [(0, 0), (200, 0), (200, apart), (0, apart)])])
}

// Readings that are 10 s apart. With the default settings, the visitor can walk 29 m in that time.
pub fn walk(positions: [(Int, Int)]) -> List<Reading> {
  List.filled_by(positions.size, index => {
    (x, y) = positions[index]
    Reading { seconds: u32(10 * index), position: at(x, y) }
  })
}

// The text of a park or walk file, given with semicolons between its lines.
pub fn file_text(lines: Str) -> Text { lines.replace(";", "\n") }

// A walk with a reading at each of these positions, 10 s apart.
pub fn matched(area: Park, positions: [(Int, Int)], settings: Settings = Settings {}) -> Matching {
  recorded(area, walk(positions), settings)
}

// A walk from the text of its file, with semicolons between its lines.
pub fn walked(
  lines: Str,
  area: Park = side_by_side(),
  settings: Settings = Settings {},
) -> Matching {
  recorded(area, formats.parse_walk(file_text(lines)), settings)
}

// A walk with just these readings.
pub fn recorded(
  take area: Park,
  readings: [Reading],
  settings: Settings = Settings {},
) -> Matching {
  Matching(Frozen.of(area), settings, readings)
}

// Other readings, matched in the same park and with the same settings.
pub fn rematched(original: Matching, readings: [Reading]) -> Matching {
  Matching(original.area, original.settings, readings)
}

pub fn opened(take matching: Matching) -> App { App([Walk("only.walk", matching)]) }

// The ridge runs 20 m above the creek, and turns north after passing over the waterfall.
pub fn ridge_and_creek() -> Park {
  area = Park([
    trail("Creek", [(0, 0), (400, 0)]),
    trail("Ridge", [(0, 0), (0, 20), (200, 20), (200, 200)]),
  ])
  with_places(area, [("Waterfall", 180, 0)])
}

// A walk along the ridge, whose readings are nearer to the creek until the ridge turns north.
pub fn misleading_walk() -> Matching {
  readings = [(140, 9), (154, 9), (168, 9), (182, 9), (196, 9), (200, 28), (200, 42), (200, 56)]
  matched(ridge_and_creek(), readings)
}

// Two trails that are 20 m apart and never meet, with a waterfall halfway along the first.
pub fn side_by_side(creek_name: Str = "Creek", ridge_name: Str = "Ridge") -> Park {
  area = Park([trail(creek_name, [(0, 0), (200, 0)]), trail(ridge_name, [(0, 20), (200, 20)])])
  with_places(area, [("Waterfall", 100, 0)])
}

// The visitor stands at that waterfall, while the live guess flips to the ridge and back twice.
pub const wavering = "0 100,8; 10 100,14; 20 100,6; 30 100,14; 40 100,6; 50 100,0"

// The same with a reading each second, and a guess that flips to the ridge and back after 12 of
// them.
pub fn slow_flip() -> Text {
  heights = List.filled(12, 9) + List.filled(3, 20) + List.filled(85, 0)
  List.filled_by(100, second => "{second} 100,{heights[second]}").join(";")
}

// A park file with that waterfall on its third line, which ends in `ending`.
pub fn three_places(ending: Str = "") -> Text {
  """
    trail Creek: 0,0 400,0
    trail Ridge: 0,20 200,20
    place Waterfall: 100,0 {ending}
    place Bridge: 300.0,1
    place Bench: 20,20
    """
}

// The visitor walks over that park's bridge.
pub const crossing = "0 260,0; 20 292,0; 40 324,0; 60 356,0"

// A park file's first line, for a straight creek.
pub const creek = "trail Creek: 0,0 400,0"

// A park with a waterfall halfway along its creek, and these lines between the two.
pub fn creek_with(lines: Str) -> Park {
  formats.parse_park("{creek}\n{lines}\nplace Waterfall: 200,0")
}

// 29 positions that are exactly on that creek.
pub fn creek_stroll() -> List<(Int, Int)> { List.filled_by(29, index => (14 * index, 0)) }

// A walk along the creek of `ridge_and_creek`, with a reading at each of these distances.
pub fn along_the_creek(distances: [Int]) -> Matching {
  matched(ridge_and_creek(), distances.map(x => (x, -8)))
}

// A walk with a reading exactly at each of these distances from a place, in centimeters.
pub fn exactly_at(distances: [Int]) -> Matching {
  corners = ([0] + distances).sorted().map(x => Position { x, y: 0 })
  area = with_places(Park([Trail { name: "Creek", corners }]), [("Waterfall", 0, 0)])

  // With little noise and much time, the route goes to the point that's at each reading.
  readings = List.filled_by(distances.size, index => {
    Reading { seconds: u32(1000 * index), position: Position { x: distances[index], y: 0 } }
  })

  recorded(area, readings, Settings { noise: 1 })
}

// The far side of the pond is 60 m from the jetty, and no reading is more than 36 m from it.
pub fn round_the_pond() -> Matching {
  pond = Park([trail("Pond", [(0, 0), (48, 0), (48, 12), (0, 12), (0, 0)])])
  area = with_places(pond, [("Jetty", 24, 0)])
  walked("0 24,0; 1000 48,12; 2000 0,12; 3000 24,0", area, Settings { noise: 1 })
}

// The visitor leaves the waterfall of `side_by_side`, and comes back to it.
pub const there_and_back = "0 100,0; 30 148,0; 60 160,0; 90 160,0; 120 100,0; 150 100,0"

// Opens a park file with these walk files, which are named a.walk, b.walk and so on.
pub fn walks_in(park_file: Str, walk_files: [Text]) -> App {
  area = formats.parse_park(file_text(park_file)) catch _ { panic("the park is valid") }
  letters = "abcdefghijklmnopqrstuvwxyz".char_list()
  App(List.filled_by(walk_files.size, index => {
    Walk("{letters[index]}.walk", walked(walk_files[index], area))
  }))
}

pub fn two_walks(park_file: Str = three_places()) -> App {
  walks_in(park_file, [wavering, crossing])
}
