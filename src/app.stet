// The state of the interface, and what the user can do to it. It knows nothing about the screen.
import ./counts { Counts }
import ./geometry { meter }
import ./guide { Ranges, Replay, Trial }
import ./hindsight { Review }
import ./matching { Matching, Step }
import ./park { Park }
import ./rivals { Rival }

// Each level doubles the map's scale. At 0 it shows the whole park.
const max_zoom = 12

// At first the map spans no more than this, so that neighboring trails can be told apart.
const opening_span = 250 * meter

// The list of waits goes this far at first, and grows to `waits_ahead` beyond the chosen one.
const last_opening_wait = 60
const waits_ahead = 8

pub type Zoom = Int where 0 <= it <= max_zoom

pub table Tab   | title: Str {
  explanations  | "Explanations"
  comparison    | "Live and final"
  announcements | "Announcements"
}

pub type App {
  // The state is copied at every key, so what's large is shared.
  pub readonly matching: Frozen<Matching>,
  pub readonly review: Frozen<Review>,
  replay: Frozen<Replay>,
  // The outcome of each wait that has been tried, from 0 up.
  pub readonly trials: Frozen<List<Trial>> = Frozen.of([]),
  // How many readings an announcement waits for.
  pub readonly wait: Size = 0,
  pub tab: Tab = :explanations,
  // The index of the reading that's shown.
  pub readonly reading: Size = 0,
  // A row of `rivals()`.
  pub readonly selected: Size = 0,
  pub readonly lists_all_points: Bool = false,
  pub readonly zoom: Zoom,
  pub readonly is_playing: Bool = false,
  pub shows_help: Bool = false,
}

pub fn App.new(take matching: Matching) -> App {
  require matching.steps.size > 0

  review = Review(matching)
  zoom = opening_zoom(matching.area)
  walk = Frozen.of(matching)
  replay = Frozen.of(Replay(walk, Frozen.of(Ranges(walk.area))))
  var state = App { matching: walk, review: Frozen.of(review), replay, zoom }
  state.set_wait(0)
  state
}

fn opening_zoom(area: Park) -> Zoom {
  (south_west, north_east) = area.bounds()
  span = max(north_east.x - south_west.x, north_east.y - south_west.y)
  var zoom: Zoom = 0
  while zoom < max_zoom and (span >> zoom) > opening_span { zoom += 1 }
  zoom
}

pub fn App.step(self) -> read Step { @matching.steps[@reading] }

pub fn App.last_reading(self) -> Size { @matching.steps.size - 1 }

pub fn App.elapsed(self, reading: Size) -> Int {
  @matching.steps[reading].reading.seconds - @matching.steps[0].reading.seconds
}

// How long a wait lasts at the walk's average rate of readings.
pub fn App.typical_seconds(self, wait: Size) -> Int {
  if wait == 0 { 0 } else { @elapsed(@last_reading()) * wait / @last_reading() }
}

pub fn App.trial(self) -> read Trial { @trials.value[@wait] }

// The counts of each listed wait.
pub fn App.totals(self) -> List<Counts> {
  @trials.value.map(trial => counts.total(counts.by_place([trial], @matching.area.places.size)))
}

// A wait can be at most as long as the walk.
pub fn App.set_wait(edit self, wait: Int) {
  @wait = wait.clamp(0, @last_reading())
  for untried in @trials.value.size..=min(
    max(@wait + waits_ahead, last_opening_wait),
    @last_reading(),
  ) {
    trial = @replay.try_wait(untried)
    @trials.edit_value(trials => trials.push(trial))
  }
}

// The first tab shows only what was known at the current reading.
pub fn App.is_live(self) -> Bool { @tab is :explanations }

pub fn App.next_tab(edit self) { @tab = Tab.all[(Int(@tab) + 1) % Tab.all.size] }

// Stops at either end of the walk.
pub fn App.go_to(edit self, reading: Int) {
  @reading = reading.clamp(0, @last_reading())
  @selected = 0
  @is_playing = false
}

// A missed visit is hindsight, so the live tab doesn't stop at one.
fn App.has_event(self, reading: Size) -> Bool {
  @matching.steps[reading].is_split()
    or not @review.overturned[reading].is_empty()
    or not @trial().heard_at(reading).is_empty()
    or (not @is_live() and not @trial().missed_at(reading).is_empty())
}

pub fn App.go_to_next_event(edit self) {
  for reading in @reading + 1..@matching.steps.size {
    if @has_event(reading) { return @go_to(reading) }
  }
}

pub fn App.go_to_previous_event(edit self) {
  for reading in reverse 0..@reading {
    if @has_event(reading) { return @go_to(reading) }
  }
}

// At the end of the walk, this plays it again from the start.
pub fn App.toggle_playing(edit self) {
  if @reading == @last_reading() { @go_to(0) }
  @is_playing = not @is_playing
}

pub fn App.play_next(edit self) {
  @go_to(@reading + 1)
  @is_playing = @reading < @last_reading()
}

pub fn App.zoom_by(edit self, levels: Int) { @zoom = (@zoom + levels).clamp(0, max_zoom) }

pub fn App.rivals(self) -> List<Rival> {
  if @lists_all_points {
    rivals.all_points(@step())
  } else {
    rivals.distinct(@matching.area, @step())
  }
}

pub fn App.select(edit self, row: Size) { @selected = row }

pub fn App.toggle_all_points(edit self) {
  @lists_all_points = not @lists_all_points
  @selected = 0
}
