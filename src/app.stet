// The state of the interface, and what the user can do to it. It knows nothing about the screen.
import ./formats
import ./geometry { meter }
import ./guide { Trial }
import ./hindsight { Review }
import ./matching { Matching, Route, Step, duration }
import ./park { Park }
import ./rivals { Rival }
import ./tuning { Tuning }
import ./visits { Visit }
import ./walks { Walk }

// Each level doubles the map's scale. At 0 it shows the whole park.
const max_zoom = 12

// At first the map spans no more than this, so that neighboring trails can be told apart.
const opening_span = 250 * meter

pub type Zoom = Int where 0 <= it <= max_zoom

// `label` is short enough for the header.
pub table Tab | label: Str | title: Str {
  rivals      | "Rivals"   | "Explanations"
  routes      | "Routes"   | "Live and final"
  waits       | "Waits"    | "Announcements"
  places      | "Places"   | "Places"
}

pub type App {
  // The state is copied at every key, so what's large is shared.
  pub readonly walks: Frozen<List<Walk>>,
  pub readonly tuning: Tuning,
  // The index of the walk that's shown.
  pub readonly walk_index: Size = 0,
  // What the guide does on that walk, with the present waits.
  pub readonly trial: Frozen<Trial>,
  pub tab: Tab = :rivals,
  // The index of the reading that's shown.
  pub readonly reading: Size = 0,
  // A row of `rivals()`.
  pub readonly selected: Size = 0,
  // The index of the place that's selected on the fourth tab, if the park has any.
  pub readonly place: Size = 0,
  pub readonly lists_all_points: Bool = false,
  pub readonly zoom: Zoom,
  pub readonly is_playing: Bool = false,
  pub shows_help: Bool = false,
}

// The walks all have to be in the same park.
pub fn App.new(take walks: List<Walk>) -> App {
  require walks.size > 0, walks.all(walk => walk.matching.steps.size > 0)

  area = walks[0].matching.area
  tuning = Tuning(area, walks)
  trial = Frozen.of(tuning.trial(0))
  zoom = opening_zoom(area)
  App { walks: Frozen.of(walks), tuning, trial, zoom }
}

fn opening_zoom(area: Park) -> Zoom {
  (south_west, north_east) = area.bounds()
  span = max(north_east.x - south_west.x, north_east.y - south_west.y)
  var zoom: Zoom = 0
  while zoom < max_zoom and (span >> zoom) > opening_span { zoom += 1 }
  zoom
}

// These are all about the walk that's shown.
pub fn App.walk(self) -> read Walk { @walks.value[@walk_index] }
pub fn App.matching(self) -> read Matching { @walk().matching.value }
pub fn App.final_route(self) -> read Route { @walk().final_route.value }
pub fn App.review(self) -> read Review { @walk().review.value }

pub fn App.area(self) -> read Park { @matching().area.value }

pub fn App.step(self) -> read Step { @matching().steps[@reading] }

pub fn App.last_reading(self) -> Size { @matching().steps.size - 1 }

pub fn App.elapsed(self, reading: Size) -> Int { duration(@matching().steps[..reading + 1]) }

// How long a wait lasts at the average rate of readings, over all the walks.
pub fn App.typical_seconds(self, wait: Size) -> Int {
  seconds = @walks.value.sum(walk => duration(walk.matching.steps))
  intervals = @walks.value.sum(walk => walk.matching.steps.size - 1)
  if wait == 0 { 0 } else { seconds * wait / intervals }
}

pub fn App.set_common_wait(edit self, wait: Int) {
  @tuning.set_common(wait)
  @update_trial()
}

pub type Adjustment = shorter | longer | common | best_for_all

// Changes the selected place's own wait, or every place's.
pub fn App.adjust(edit self, adjustment: Adjustment) {
  if @area().places.is_empty() { return }
  match adjustment {
    :shorter => @tuning.shorten(@place)
    :longer => @tuning.lengthen(@place)
    :common => @tuning.set_own(@place, none)
    :best_for_all => @tuning.take_best()
  }

  @update_trial()
}

fn App.update_trial(edit self) { @trial = Frozen.of(@tuning.trial(@walk_index)) }

// Does nothing if there's no such walk.
pub fn App.show_walk(edit self, index: Int) {
  if not (0 <= index < @walks.value.size) { return }
  @walk_index = index
  @update_trial()
  @go_to(0)
}

// The first tab shows only what was known at the current reading.
pub fn App.is_live(self) -> Bool { @tab is :rivals }

// The missed visits to show at a reading. They're hindsight, so the first tab has none.
pub fn App.missed_at(self, reading: Size) -> List<Visit> {
  if @is_live() { [] } else { @trial.missed_at(reading) }
}

pub fn App.next_tab(edit self) { @tab = Tab.all[(Int(@tab) + 1) % Tab.all.size] }

// Stops at either end of the walk.
pub fn App.go_to(edit self, reading: Int) {
  @reading = reading.clamp(0, @last_reading())
  @selected = 0
  @is_playing = false
}

fn App.has_event(self, reading: Size) -> Bool {
  @matching().steps[reading].is_split()
    or not @review().overturned[reading].is_empty()
    or not @trial.heard_at(reading).is_empty()
    or not @missed_at(reading).is_empty()
}

pub fn App.go_to_next_event(edit self) {
  for reading in @reading + 1..@matching().steps.size {
    if @has_event(reading) { return @go_to(reading) }
  }
}

pub fn App.go_to_previous_event(edit self) {
  for reading in reverse 0..@reading {
    if @has_event(reading) { return @go_to(reading) }
  }
}

pub fn App.go_to_next_fault(edit self) {
  if @area().places.is_empty() { return }
  (walk, reading) = @tuning.next_fault(@place, @walk_index, @reading) else return
  @show_walk(walk)
  @go_to(reading)
}

// At the end of the walk, this plays it again from the start.
pub fn App.toggle_playing(edit self) {
  if @reading == @last_reading() { @go_to(0) }
  @is_playing = not @is_playing
}

pub fn App.play_next(edit self) {
  @go_to(@reading + 1)
  @is_playing = @reading < @last_reading()
}

pub fn App.zoom_by(edit self, levels: Int) { @zoom = (@zoom + levels).clamp(0, max_zoom) }

pub fn App.rivals(self) -> List<Rival> {
  if @lists_all_points { rivals.all_points(@step()) } else { rivals.distinct(@area(), @step()) }
}

pub fn App.select(edit self, row: Size) { @selected = row }

pub fn App.select_place(edit self, place: Size) { @place = place }

pub fn App.toggle_all_points(edit self) {
  @lists_all_points = not @lists_all_points
  @selected = 0
}

// A park file's line for each place whose own wait, or lack of one, isn't what the file says.
pub fn App.changed_lines(self) -> List<Text> {
  var lines = List<Text>()
  for index, place in @area().places {
    own = @tuning.own[index]
    if own != place.wait { lines.push(formats.place_line(place, own)) }
  }

  lines
}
