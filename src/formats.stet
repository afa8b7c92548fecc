// Reads park files and walk files, and writes a place's line. README.md describes both.
import ./geometry { Coordinate, Position, max_coordinate, meter }
import ./matching { Reading }
import ./overlaps
import ./park { Amount, Park, Place, Trail, Wait, length_through }

// The most trail that a park can have in all. Each 1,000 km takes about 60 MB once it's laid out.
const max_length = 2_000_000 * meter

pub type Problem =
  | unknown_line
  | no_name
  | runs_on
  | bad_position
  | short_trail
  | too_much_trail
  | laid_twice(later: Text, earlier: Text)  // These are the trails' names.
  | not_one_position
  | bad_wait
  | place_off_trail
  | no_trails
  | bad_reading
  | out_of_order
  | no_readings

pub fn Problem.message(self) -> LogLine {
  match self {
    :unknown_line => "expected `trail NAME: X,Y X,Y ...` or `place NAME: X,Y`"
    :no_name => "the name is missing"
    :runs_on => "each trail, place and comment needs its own line"
    :bad_position => "expected a position such as 12.5,-40, in meters and within 10,000 km of 0,0"
    :short_trail => "a trail needs at least two different positions"
    :too_much_trail =>
      "a park can have at most 2,000 km of trail, and this trail takes it past that"
    :laid_twice(later, earlier) => "a stretch of {later} lies along one of {earlier}, and they have to list the same corners there"
    :not_one_position => "a place has exactly one position"
    :bad_wait => "a place's position can only be followed by `wait N` (readings) or `wait Ns` (seconds), with a whole number from 0"
    :place_off_trail => "a place has to be within 4 m of a trail point"
    :no_trails => "there are no trails"
    :bad_reading => "expected `SECONDS X,Y`, where SECONDS is a whole number from 0 to 4294967295"
    :out_of_order => "this reading is earlier than the one before it"
    :no_readings => "there are no readings"
  }
}

// `line` counts from 1. It's none if the problem is with the whole file.
pub data Mistake { line: Int?, problem: Problem }

// Each step can refuse the park. Their order is a rule, which decides the fault that's reported.
pub fn parse_park(text: Str) -> Park {
  // Laying out trails is what takes memory, and no more than 2,000 km of them are ever laid out.
  claim before Park.new(laid) {
    laid.sum(trail => length_through(trail.corners)) <= 200_000_000
  }

  Entries { trails, places } = read_entries(text)
  if trails.items.is_empty() { fail Mistake { line: none, problem: :no_trails } }
  var area = Park(take trails.items)
  put_places(edit area, places)
  refuse_overlaps(area.trails, trails.lines)
  area
}

// Some of a file's entries, with the line of each. The lines are kept apart, so that a large park's
// trails can be handed to it without a copy.
type Numbered<T> { items: List<T> = [], lines: List<Int> = [] }

fn Numbered.push(edit self, line: Int, take item: T) {
  @items.push(item)
  @lines.push(line)
}

type Entries { trails: Numbered<Trail>, places: Numbered<ListedPlace> }

// Stops at the first line that can't be read, or that makes the park too large.
fn read_entries(text: Str) -> Entries {
  claim if succeeds {
    result.trails.items.sum(trail => length_through(trail.corners)) <= max_length
  }

  var trails = Numbered<Trail> {}, places = Numbered<ListedPlace> {}, length = 0
  for (line, content) in content_lines(text) {
    invariant length == trails.items.sum(trail => length_through(trail.corners))
    invariant length <= max_length

    match parse_entry(content) catch problem { fail Mistake { line, problem } } {
      :trail(trail) => {
        length += trail.length()
        if length > max_length { fail Mistake { line, problem: :too_much_trail } }
        trails.push(line, trail)
      }
      :place(place) => places.push(line, place)
    }
  }

  Entries { trails, places }
}

fn put_places(edit area: Park, places: Numbered<ListedPlace>) {
  for index, place in places.items {
    if not area.add_place(place.name, place.position, place.written, place.wait) {
      fail Mistake { line: places.lines[index], problem: :place_off_trail }
    }
  }
}

fn refuse_overlaps(trails: [Trail], lines: [Int]) {
  overlap = overlaps.first(trails) else return
  (later, earlier) = (trails[overlap.later], trails[overlap.earlier])
  fail Mistake { line: lines[overlap.later], problem: :laid_twice(later.name, earlier.name) }
}

pub fn parse_walk(text: Str) -> List<Reading> {
  claim if succeeds { result.size > 0 }

  var readings = List<Reading>()
  for (line, content) in content_lines(text) {
    reading = parse_reading(content) catch problem { fail Mistake { line, problem } }
    if readings.last() is some(previous) and reading.seconds < previous.seconds {
      fail Mistake { line, problem: :out_of_order }
    }

    readings.push(reading)
  }

  if readings.is_empty() { fail Mistake { line: none, problem: :no_readings } }
  readings
}

// A place's line in a park file, with this wait. It's for printing on a terminal, so the name loses
// any control characters but tabs.
pub fn place_line(place: Place, wait: Wait?) -> Text {
  var line = "place "
  for letter in place.name.chars {
    is_control = letter != '\t' and letter is '\u{0}'..='\u{1f}' | '\u{7f}'..='\u{9f}'
    line.push_char(if is_control { '?' } else { letter })
  }

  line.add(": {place.written}")
  if wait is some(own) { line.add(" wait {own}") }
  line
}

// The lines that aren't blank or comments, with their numbers.
fn content_lines(text: Str) -> List<(Int, Str)> {
  var lines = List<(Int, Str)>()
  for index, line in text.lines() {
    content = line.trim()
    if not content.is_empty() and not content.starts_with("#") { lines.push((index + 1, content)) }
  }

  lines
}

data ListedPlace { name: Text, position: Position, written: Text, wait: Wait? }
type Entry = trail(Trail) | place(ListedPlace)

fn parse_entry(line: Str) -> Entry {
  (heading, some(rest)) = line.cut_last(':') else fail Problem.unknown_line
  keyword = heading.words().first() else fail Problem.unknown_line
  if keyword is not "trail" | "place" { fail Problem.unknown_line }
  name = heading.trim_prefix(keyword).trim()
  if name.is_empty() { fail Problem.no_name }
  if hides_an_entry(name) { fail Problem.runs_on }

  words = rest.words().list()
  if keyword == "place" { return :place(parse_place(name, words)) }

  positions = words.map(word => parse_position(word))
  if positions.all(position => position == positions[0]) { fail Problem.short_trail }
  :trail(Trail { name, corners: positions })
}

const spaces_and_tabs = ascii_set(" \t")

// A name goes up to its line's last colon, so it takes in a whole entry if the line runs on.
fn hides_an_entry(name: Str) -> Bool {
  name.split(':').list()[1..].any(rest => begins_with_position(rest.trim_chars(spaces_and_tabs)))
}

fn begins_with_position(text: Str) -> Bool {
  (x, some(rest)) = text.cut(',') else return false

  // Anything may follow, so it's enough to read Y as far as its first digit, as in `5`, `-5` or
  // `-.5`.
  parse_coordinate(x) is not none
    and [1, 2, 3].any(size => parse_coordinate(rest.first_bytes(size)) is not none)
}

fn parse_place(name: Str, words: [Str]) -> ListedPlace {
  written = words.first() else fail Problem.not_one_position
  position = parse_position(written)
  wait: Wait? = match words[1..] {
    [] => none
    ["wait", word] => parse_wait(word)
    [other, ..] if other.has(',') => fail Problem.not_one_position
    else => fail Problem.bad_wait
  }

  ListedPlace { name, position, written, wait }
}

fn parse_wait(word: Str) -> Wait {
  number = word.trim_suffix("s").to_u64() else fail Problem.bad_wait
  amount = Amount.of(number) else fail Problem.bad_wait
  if word.ends_with("s") { :seconds(amount) } else { :readings(amount) }
}

fn parse_reading(line: Str) -> Reading {
  [time, position] = line.words().list() else fail Problem.bad_reading
  number = time.to_u64() else fail Problem.bad_reading
  seconds = u32.of(number) else fail Problem.bad_reading
  Reading { seconds, position: parse_position(position) }
}

fn parse_position(word: Str) -> Position {
  (x, some(y)) = word.cut(',') else fail Problem.bad_position
  Position {
    x: parse_coordinate(x) else fail Problem.bad_position,
    y: parse_coordinate(y) else fail Problem.bad_position,
  }
}

fn parse_coordinate(text: Str) -> Coordinate? {
  meters = try text.to_float()
  (meters * F64(meter)).round().to_int(-max_coordinate, max_coordinate)
}
