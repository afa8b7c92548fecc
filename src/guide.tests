import ./fixtures {
  at, matched, misleading_walk, ridge_and_creek, recorded, rematched, walked, wavering, with_places,
}
import ./formats
import ./generators
import ./geometry { Position, distance }
import ./matching { Reading, Settings, Step }
import ./models
import ./park { Park, PointId, Trail }
import ./trials { starred, try_wait }
import ./verdicts { Verdict }
import ./visits { Ranges, Visit }

fn verdicts_of(matching: Matching, wait: Size) -> List<Verdict> {
  try_wait(matching, :readings(wait)).announcements.map(announcement => announcement.verdict)
}

// A walk along the creek, with a reading at each of these distances. The waterfall is at 180.
fn along_the_creek(distances: [Int]) -> Matching {
  matched(ridge_and_creek(), distances.map(x => (x, -8)))
}

test "without a wait, the waterfall is announced to a visitor on the ridge" {
  expect try_wait(misleading_walk(), :readings(0)).announcements
    == [Announcement { place: 0, about: 2, along: 2, heard: 2, verdict: :wrong }]
}

test "a wait that lasts until the ridge turns keeps the guide quiet" {
  expect verdicts_of(misleading_walk(), 1) == [:wrong]
  expect try_wait(misleading_walk(), :readings(3)) == Trial { announcements: [], missed: [] }
}

test "a visitor who's matched to the ridge never hears about the waterfall below" {
  matching = matched(ridge_and_creek(), [(152, 20), (166, 20), (180, 20), (194, 20)])
  expect verdicts_of(matching, each(0..5)).is_empty()
}

test "a waterfall under a bridge is announced on the creek, and not on the bridge" {
  trails = Park([
    fixtures.trail("Creek", [(0, 0), (200, 0)]),
    fixtures.trail("Ridge", [(103, -100), (103, 100)]),
  ])
  area = with_places(trails, [("Waterfall", 102, 0)])
  over = matched(area, List.filled_by(17, index => (103, 12 * index - 96)))
  under = matched(area, List.filled_by(17, index => (12 * index, 0)))
  expect verdicts_of(over, 0) == [] and verdicts_of(under, 0) == [:right]
}

test "a waterfall is announced if another trail shares its line, or only crosses it" {
  trails = each(
    "trail Creek: 0,0 150,0 400,0\ntrail Loop: 0,0 150,0 400,0 400,200",
    "trail Creek: 0,0 400,0\ntrail Loop: 400,200 400,0 0,0",
    "trail Creek: 0,0 400,0\ntrail Bridge: 100,-50 100,0 100,50",
  )
  area = formats.parse_park(trails + "\nplace Waterfall: 200,0")
  trial = try_wait(matched(area, fixtures.creek_stroll()), :readings(0))
  expect trial.announcements.map(said => said.verdict) == [:right] and trial.missed.is_empty()
}

test "a longer wait makes a real visit late, and then misses it" {
  matching = along_the_creek([140, 154, 168, 182, 196, 210, 224, 238, 252])
  expect verdicts_of(matching, 0) == [:right] and verdicts_of(matching, 3) == [:right]
  expect verdicts_of(matching, 5) == [:late] and try_wait(matching, :readings(5)).missed.is_empty()
  expect verdicts_of(matching, 7).is_empty()
  expect try_wait(matching, :readings(7)).missed
    == [Visit { place: 0, first: 0, arrival: 2, along: 1, last: 7 }]
}

test "a place that's passed between two readings is announced, but late" {
  expect verdicts_of(exactly_at([9000, -9000]), 0) == [:late]
}

test "a place is announced once for each visit" {
  lingering = along_the_creek([170, 180, 204, 214, 204, 180])
  returning = along_the_creek([180, 200, 220, 240, 260, 260, 240, 220, 200, 180])
  expect verdicts_of(lingering, 0) == [:right] and verdicts_of(returning, 0) == [:right, :right]
}

// A walk with a reading exactly at each of these distances from a place, in centimeters.
fn exactly_at(distances: [Int]) -> Matching {
  corners = ([0] + distances).sorted().map(x => Position { x, y: 0 })
  area = with_places(Park([Trail { name: "Creek", corners }]), [("Waterfall", 0, 0)])

  // With little noise and much time, the route goes to the point that's at each reading.
  readings = List.filled_by(distances.size, index => {
    Reading { seconds: u32(1000 * index), position: Position { x: distances[index], y: 0 } }
  })

  recorded(area, readings, Settings { noise: 1 })
}

test "the visitor arrives within 20 m, and leaves beyond 45 m" {
  expect verdicts_of(exactly_at([9000, 2000]), 0) == [:right]
  expect verdicts_of(exactly_at([9000, 2001]), 0).is_empty()
  expect verdicts_of(exactly_at([0, 4500, 0]), 0) == [:right]
  expect verdicts_of(exactly_at([0, 4501, 0]), 0) == [:right, :right]
  expect verdicts_of(exactly_at([0, 4500]), 1) == [:right]
  expect verdicts_of(exactly_at([0, 4501]), 1) == [:late]
}

test "one reading that's far from a place is enough to end a visit" {
  matching = walked("0 180,-8; 300 380,-8; 600 180,-8", ridge_and_creek())
  expect verdicts_of(matching, 0) == [:right, :right]
}

test "an announcement that plays after a visit has ended doesn't make up for missing it" {
  // The first visit is announced at the last reading, 90 m after the visitor has passed by again.
  trial = try_wait(exactly_at([0, 9000, -9000]), :readings(2))
  expect trial.announcements
    == [Announcement { place: 0, about: 0, along: 0, heard: 2, verdict: :late }]
  expect trial.missed.map(visit => visit.arrival) == [2]
}

test "a stray reading doesn't repeat an announcement" {
  expect verdicts_of(matched(ridge_and_creek(), [(180, -8), (180, -90), (180, -8)]), 0) == [:right]
}

test "an announcement at a stray reading is right if the visitor never moved" {
  matching = walked("0 100,0; 10 100,500; 60 100,0")
  expect matching.steps[1].is_split()
  expect played(matching, 1) == [(2, :right)] and try_wait(matching, :readings(1)).missed.is_empty()
}

test "an announcement at a stray reading is late unless the visitor is seen there within 60 s" {
  matching = walked("0 100,0; 10 100,500" + each("; 61 100,0", "; 60 160,0", ""))
  expect played(matching, 1) == [(2, :late)] and try_wait(matching, :readings(1)).missed.is_empty()
}

test "an announcement at a stray reading is late if the visitor had already left" {
  matching = walked("0 100,0; 100 160,0; 110 100,500; 120 130,0")
  expect played(matching, 2) == [(3, :late)]
}

test "an announcement at a stray reading makes a later one a repeat" {
  matching = walked("0 100,0; 10 100,500; 20 100,8; 30 100,14; 40 100,0")
  expect played(matching, 0) == [(1, :right), (5, :again)]
  expect played(matching, 1) == [(2, :right), (5, :again)]
  expect verdicts_of(matching, 2) == [:right] and try_wait(matching, :readings(2)).missed.is_empty()
  expect starred(matching) == 2
}

// For each minute, the seconds into it at which a reading strays off the trails.
type Second = Int where 0 <= it <= 60
type Strays = List<Second> where it.size <= 4

test "stray readings never cost a visitor who's seen at the place each minute" (
  minutes: [Strays; 3],
) {
  var readings = "0 100,0"
  for minute, strays in minutes {
    for second in strays.sorted() { readings.add("; {60 * minute + second} 100,500") }
    readings.add("; {60 * minute + 60} 100,0")
  }

  matching = walked(readings)
  for wait in 0..matching.steps.size { expect verdicts_of(matching, wait) == [:right] }
}

test "announcing one place doesn't make up for missing another" {
  area = with_places(ridge_and_creek(), [("Lookout", 160, 20)])
  trial = try_wait(matched(area, [(140, 9), (154, 9), (168, 9), (182, 9), (200, 45)]), :readings(0))
  expect trial.announcements.first()
    == Announcement { place: 0, about: 2, along: 2, heard: 2, verdict: :wrong }
  expect trial.missed.map(visit => visit.place) == [1]
}

test "the best wait is the shortest with the fewest faults" {
  expect starred(misleading_walk()) == 3
}

// Each verdict with the reading that it plays at, counting from 1 as the screen does.
fn played(matching: Matching, wait: Size) -> List<(Int, Verdict)> {
  try_wait(matching, :readings(wait)).announcements
    .map(announcement => (announcement.heard + 1, announcement.verdict))
}

fn missed_readings(matching: Matching, wait: Size) -> List<Int> {
  try_wait(matching, :readings(wait)).missed.map(visit => visit.arrival + 1)
}

test "a guide that repeats itself is right only once, and isn't starred" {
  matching = walked(wavering)
  expect played(matching, 0) == [(1, :right), (3, :again), (5, :again)]
  expect verdicts_of(matching, 1) == [:right, :again]
    and verdicts_of(matching, 2) == [:right, :again]
  for wait in 3..=5 { expect verdicts_of(matching, wait) == [:right] }
  for wait in 0..=5 { expect try_wait(matching, :readings(wait)).missed.is_empty() }
  expect starred(matching) == 3
}

const there_and_back = "0 100,0; 30 148,0; 60 160,0; 90 160,0; 120 100,0; 150 100,0"

test "an announcement is right once more when the visitor has left and come back" {
  matching = walked(there_and_back)
  expect verdicts_of(matching, 0) == [:right, :right]
    and try_wait(matching, :readings(0)).missed.is_empty()
  expect starred(matching) == 0
}

test "an announcement that plays during a visit saves only that visit" {
  matching = walked(there_and_back)
  expect verdicts_of(matching, 1) == [:late, :right] and missed_readings(matching, 1).is_empty()
  for wait in 2..=3 {
    expect verdicts_of(matching, wait) == [:late] and missed_readings(matching, wait) == [5]
  }

  for wait in 4..=5 {
    expect verdicts_of(matching, wait) == [:right] and missed_readings(matching, wait) == [1]
  }
}

// The far side of the pond is 60 m from the jetty, and no reading is more than 36 m from it.
fn round_the_pond() -> Matching {
  pond = Park([fixtures.trail("Pond", [(0, 0), (48, 0), (48, 12), (0, 12), (0, 0)])])
  area = with_places(pond, [("Jetty", 24, 0)])
  walked("0 24,0; 1000 48,12; 2000 0,12; 3000 24,0", area, Settings { noise: 1 })
}

test "going beyond 45 m between two readings is leaving" {
  expect verdicts_of(round_the_pond(), 0) == [:right, :right]
}

test "if one leg ends a visit and begins another, an announcement there saves just the second" {
  trial = try_wait(round_the_pond(), :readings(2))
  expect trial.announcements
    == [Announcement { place: 0, about: 0, along: 0, heard: 2, verdict: :right }]
  expect trial.missed == [Visit { place: 0, first: 0, arrival: 0, along: 0, last: 2 }]
}

test "a late announcement that acts on a leg with two visits saves just the second" {
  area = formats.parse_park("""
    trail Loop: 0,0 44,8 48,0 44,-8 0,0
    trail Spur: 0,0 -200,0
    trail Ridge: -20,14 30,14
    place P: 0,0 wait 1
    """)
  readings = "0 3,7; 10 19,12; 20 36,9; 50 18,-8; 110 -63,0; 140 -150,0"
  matching = walked(readings, area, Settings { noise: 3 })
  expect played(matching, 1) == [(5, :late)] and missed_readings(matching, 1) == [1]
}

test "an announcement saves a visit that's still being approached only if it acts on no other" {
  first = Visit { place: 0, first: 0, arrival: 0, along: 0, last: 2 }
  second = Visit { place: 0, first: 2, arrival: 3, along: 0, last: 4 }
  late = Announcement { place: 0, about: 2, along: 0, heard: 5, verdict: :late }
  expect missed_visits([first, second], [late]) == [second]
  expect missed_visits([second], [late]).is_empty()
}

test "one announcement saves at most one visit, whatever it acts on and whenever it plays" (
  seed: Int,
) {
  matching = each(round_the_pond(), generators.loiter(seed, 12))
  replay = Replay(Frozen.of(matching), Frozen.of(Ranges(matching.area)))
  for heard in 0..matching.steps.size {
    for about in 0..=heard {
      for verdict in Verdict.all {
        trial = replay.trial_of([Announcement { place: 0, about, along: 0, heard, verdict }])
        expect trial.missed.size >= replay.visits.size - 1
      }
    }
  }
}

test "neither kind of gap counts as leaving a place" {
  matching = walked(
    each(
      "0 100,0; 10 100,500; 20 100,8; 30 100,14; 40 100,0",
      "0 80,0; 0 144,0; 20 100,8; 30 100,24; 40 100,0",
    )
  )
  expect matching.steps[1].is_split() and played(matching, 0) == [(1, :right), (5, :again)]
}

test "a wrong announcement doesn't make the next one a repeat" {
  matching = walked("0 100,8; 10 100,20; 20 100,500; 30 100,0")
  expect verdicts_of(matching, 0) == [:wrong, :right]
}

test "a late announcement doesn't make the next one a repeat, though the visitor stays" {
  matching = walked("0 100,0; 10 100,500; 70 100,8; 80 100,20; 90 100,14; 100 100,-20; 110 100,0")
  expect verdicts_of(matching, 1) == [:late, :right]
}

// The verdict is left out, since that's hindsight.
fn said(matching: Matching, wait: Wait) -> List<(Size, Size)> {
  try_wait(matching, wait).announcements
    .map(announcement => (announcement.place, announcement.heard))
}

type Stride = Int where -20 <= it <= 30
type Height = Int where -35 <= it <= 40
type Strides = List<(Stride, Height)> where it.size <= 12
type ShortWait = Size where it <= 4

test "later readings don't change what has been announced" (strides: Strides, wait: ShortWait) {
  var readings = List<(Int, Int)>(), x = 140
  for (stride, height) in strides {
    x += stride
    readings.push((x, height))
  }

  whole = said(matched(ridge_and_creek(), readings), :readings(wait))
  for count in 0..readings.size {
    expect said(matched(ridge_and_creek(), readings[..count]), :readings(wait))
      == whole.filter(((_, heard)) => heard < count)
  }
}

test "with a wait in seconds, later readings don't change what has been announced" (seed: Int) {
  walk = each(generators.ramble(seed, 12), generators.loiter(seed, 12))
  readings = walk.steps.map(step => step.reading)
  for count in 0..readings.size {
    so_far = rematched(walk, readings[..count])
    for seconds in [0, 1, 25, 30, 61] {
      expect said(so_far, :seconds(seconds))
        == said(walk, :seconds(seconds)).filter(((_, heard)) => heard < count)
    }
  }
}

test "a pause or a burst of readings at the end of a walk doesn't move an earlier announcement" {
  ending = each("", "; 1000 100,0", "; 51 100,0".repeat(20))
  expect said(walked(wavering + ending), :seconds(30)) == [(0, 4)]
}

test "a wait in seconds ends at the first reading that's at least that much later" {
  (seconds, heard) = each((0, 0), (1, 2), (2, 3), (3, 4), (60, 4), (61, 6))
  walk = walked("7 100,0; 7 100,0; 8 100,0; 9 100,0; 67 100,0; 67 100,0; 68 100,0")
  expect said(walk, :seconds(seconds)) == [(0, heard)]
  expect said(walk, :seconds(each(62, Int.max_value()))).is_empty()
}

type Interval = Int where 1 <= it <= 40

test "on an evenly spaced walk, seconds are as many readings as cover them" (
  seed: Int,
  interval: Interval,
  drawn: u8,
) {
  ramble = generators.ramble(seed, 24)
  readings = List.filled_by(24, index => {
    Reading { ..ramble.steps[index].reading, seconds: u32(5 + interval * index) }
  })

  even = rematched(ramble, readings)
  for seconds in [Int(drawn), 0, 1, interval, interval + 1, 23 * interval, 23 * interval + 1] {
    expect try_wait(even, :seconds(seconds))
      == try_wait(even, :readings(seconds.ceil_div(interval)))
  }
}

// The rest is a slow model of the rules in NOTES.md, which takes one place at a time. It shares
// nothing with the guide but the matcher's routes.

// How far it is to walk from a point to each of the others.
fn model_distances(area: Park, start: PointId) -> List<Int> {
  var known = List.filled(area.points.size, 1_000_000), has_changed = true
  known[start] = 0
  while has_changed {
    has_changed = false
    for from, point in area.points {
      for to in point.neighbors {
        walked = known[from] + distance(point.position, area.points[to].position)
        if walked < known[to] { (known[to], has_changed) = (walked, true) }
      }
    }
  }

  known
}

// A visit is an unbroken run of points within 45 m, of which one is within 20 m.
fn model_visits(place: Size, away: [Int], route: Route) -> List<Visit> {
  var track = List<(Size, Size, Int)>(), visits = List<Visit>()
  for reading, leg in route {
    for along, point in leg { track.push((reading, along, away[point])) }
  }

  for run in track.split_where(((_, _, walked)) => walked > 4500) {
    (arrival, along, _) = run.first_where(((_, _, walked)) => walked <= 2000) else continue
    visits.push(Visit { place, first: run[0].0, arrival, along, last: run[run.size - 1].0 })
  }

  visits
}

fn model_has_waited(steps: [Step], about: Size, now: Size, wait: Wait) -> Bool {
  match wait {
    :readings(count) => now - about >= count
    :seconds(seconds) => steps[now].reading.seconds - steps[about].reading.seconds >= seconds
  }
}

fn model_trial(matching: Matching, wait: Wait) -> Trial {
  final_route = matching.final_route()
  var believed = Route(), trial = Trial { announcements: [], missed: [] }
  var believed_at = List<Size>()
  for now in 0..matching.steps.size {
    while believed.size <= now and model_has_waited(matching.steps, believed.size, now, wait) {
      believed.push(matching.route(0, now)[believed.size])
      believed_at.push(now)
    }
  }

  for place, spot in matching.area.places {
    away = model_distances(matching.area, spot.point)
    visits = model_visits(place, away, final_route)
    var saved = List<Visit>()
    for supposed in model_visits(place, away, believed) {
      (about, heard) = (supposed.arrival, believed_at[supposed.arrival])
      whereabouts = models.whereabouts(matching, heard)
      is_there = not whereabouts.is_empty() and whereabouts.all(point => away[point] <= 4500)
      was_there = final_route[about].any(point => away[point] <= 4500)
      is_repeat = trial.announcements.any(earlier => {
        earlier.place == place
          and earlier.verdict is :right
          and not final_route[earlier.heard + 1..heard + 1].any(
            leg => leg.any(point => away[point] > 4500)
          )
      })

      verdict: Verdict = if is_there {
        if is_repeat { :again } else { :right }
      } else {
        if was_there { :late } else { :wrong }
      }

      trial.announcements.push(Announcement { place, about, along: supposed.along, heard, verdict })
      if (is_there or final_route[heard].is_empty())
          and visits.last_where(visit => visit.first <= heard <= visit.last) is some(current) {
        saved.push(current)
      } else {
        var acted_on = visits.filter(visit => visit.first <= about <= visit.last)
        if acted_on.size > 1 { acted_on.retain(visit => visit.arrival <= about) }
        saved.extend(acted_on.last_items(1))
      }
    }

    trial.missed += visits.filter(visit => not saved.has(visit))
  }

  trial
}

fn Trial.by_place(self) -> Trial {
  Trial {
    announcements: @announcements.sorted_by(announcement => announcement.place),
    missed: @missed.sorted_by(visit => visit.place),
  }
}

test "each wait's announcements, verdicts and missed visits agree with the model" (seed: Int) {
  matching = each(generators.ramble(seed, 24), generators.loiter(seed, 24))
  waits = [0, 1, 2, 3, 6, 23, 24].map(count => Wait.readings(count))
    + [0, 1, 30, 31, 75, 300].map(seconds => Wait.seconds(seconds))
  for wait in waits {
    trial = try_wait(matching, wait)
    expect trial.by_place() == model_trial(matching, wait)
    expect trial.announcements.map(announcement => announcement.heard).is_sorted()
  }
}

// Tens of meters along the creek from the waterfall, or none for a reading that's off the trails.
type Tens = Int where -9 <= it <= 9
type Pacing = List<Tens?> where it.size <= 8

test "the guide agrees with the model when a whole visit can fit between two readings" (
  pacing: Pacing,
) {
  readings = List.filled_by(pacing.size, index => {
    position = pacing[index].map(tens => at(180 + 10 * tens, 0)) else at(180, -90)
    Reading { seconds: u32(1000 * index), position }
  })

  matching = recorded(ridge_and_creek(), readings, Settings { noise: 1 })
  for wait in 0..pacing.size {
    expect try_wait(matching, :readings(wait)) == model_trial(matching, :readings(wait))
  }
}

test "while the visitor stays at a place, at most one announcement of it is right" (seed: Int) {
  matching = each(generators.ramble(seed, 24), generators.loiter(seed, 24))
  final_route = matching.final_route()
  for place, spot in matching.area.places {
    away = model_distances(matching.area, spot.point)
    for wait in 0..4 {
      rights = try_wait(matching, :readings(wait)).announcements
        .filter(announcement => announcement.place == place and announcement.verdict is :right)
      for next in 1..rights.size {
        between = final_route[rights[next - 1].heard + 1..rights[next].heard + 1]
        expect between.any(leg => leg.any(point => away[point] > 4500))
      }
    }
  }
}

test "the generated walks have every verdict, and missed visits" {
  trials = List.filled_by(12, seed => try_wait(generators.ramble(seed, 24), :readings(seed % 4)))
    + List.filled_by(12, seed => try_wait(generators.loiter(seed, 24), :readings(seed % 4)))
  heard = trials.flat_map(trial => trial.announcements.map(announcement => announcement.verdict))
  expect Verdict.all.all(verdict => heard.has(verdict))
  expect trials.any(trial => not trial.missed.is_empty())
}
