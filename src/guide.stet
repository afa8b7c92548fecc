// What the guide would announce after a given wait, and how that compares with the final route.
import ./geometry { meter }
import ./hindsight
import ./matching { Matching, Route, Step }
import ./park { Amount, Park, PointId, Wait }
import ./paths { Paths }

// Both are walking distances. The visitor arrives at a place on coming within the first, and is
// still there until they're beyond the second.
const arrival_range = 20 * meter
const stay_range = arrival_range + hindsight.tolerance

// The visitor is taken to have stayed at a place through readings that are off the trails, if
// they're seen there before and after with no more than this many seconds between.
const max_unseen_seconds = 60

pub type Verdict =
  | right  // By the final route, the visitor is at the place as it's announced.
  | again  // They're there, but it has already been announced rightly and they haven't left since.
  | late   // They were there, but have moved on or can't be placed.
  | wrong  // They weren't there.

// The guide decides that the visitor arrived at the reading `about`, `along` points into its leg,
// and says so at `heard`.
pub data Announcement { place: Size, about: Size, along: Size, heard: Size, verdict: Verdict }

// A visit to a place. The legs to the readings from `first` to `last` are at least partly in range,
// and `arrival` is the first that comes close enough to announce it, `along` points into its leg.
pub data Visit { place: Size, first: Size, arrival: Size, along: Size, last: Size }

// `missed` has the final route's visits that were never announced.
pub data Trial { announcements: List<Announcement>, missed: List<Visit> }

pub fn Trial.heard_at(self, reading: Size) -> List<Announcement> {
  @announcements.filter(announcement => announcement.heard == reading)
}

pub fn Trial.missed_at(self, reading: Size) -> List<Visit> {
  @missed.filter(visit => visit.arrival == reading)
}

// The readings at which a place is missed, or has an announcement that isn't right.
pub fn Trial.faults_of(self, place: Size) -> List<Size> {
  faulty = @announcements.filter(said => said.place == place and said.verdict is not :right)
  missed = @missed.filter(visit => visit.place == place)
  faulty.map(said => said.heard) + missed.map(visit => visit.arrival)
}

// A walk, with all that doesn't depend on the wait worked out once.
pub type Replay {
  matching: Frozen<Matching>,
  ranges: Frozen<Ranges>,
  final_route: Route,
  visits: List<Visit>,
}

pub fn Replay.new(matching: Frozen<Matching>, ranges: Frozen<Ranges>) -> Replay {
  final_route = matching.final_route()
  visits = ranges.visits(final_route)
  Replay { matching, ranges, final_route, visits }
}

// Replays the walk with a guide that waits this long before it trusts a position.
pub fn Replay.try_wait(self, wait: Wait) -> Trial {
  supposed = @ranges.visits(trusted_legs(@matching.steps, wait))
  @trial_of(announce(supposed, wait, @ranges, @matching.steps, @final_route))
}

// The trial in which just these announcements play. Those that play together go in order of
// arrival.
pub fn Replay.trial_of(self, announcements: [Announcement]) -> Trial {
  claim every said: Announcement { result.announcements.has(said) == announcements.has(said) }

  Trial {
    announcements: announcements.sorted_by(
      said => (said.heard, said.about, said.along, said.place)
    ),
    missed: missed_visits(@visits, announcements),
  }
}

// The reading at which the guide acts on the reading `about`, or none if the walk ends first.
// Seconds go by the readings' own times, since the walk's average rate depends on its future.
fn wait_end(steps: [Step], about: Size, wait: Wait) -> Size? {
  require about < steps.size

  // The guide never acts too soon, and never waits past a reading at which it could have acted.
  claim if result is some(end) { about <= end and has_waited(steps, about, end, wait) }
  claim if is_in_order(steps) {
    every now in about..(result else steps.size) { not has_waited(steps, about, now, wait) }
  }

  start = Int(steps[about].reading.seconds)
  ahead = match wait {
    :readings(count) => count
    :seconds(seconds) =>
      steps[about..].partition_point(step => step.reading.seconds - start < seconds)
  }

  if ahead < steps.size - about { about + ahead } else { none }
}

spec fn has_waited(steps: [Step], about: Int, now: Int, wait: Wait) -> Bool {
  (some(first), some(last)) = (steps.get(about), steps.get(now)) else return false
  match wait {
    :readings(count) => now - about >= count
    :seconds(seconds) => Int(last.reading.seconds) - Int(first.reading.seconds) >= seconds
  }
}

spec fn is_in_order(steps: [Step]) -> Bool {
  every later in 0..steps.size {
    every earlier in 0..later {
      steps[earlier].reading.seconds <= steps[later].reading.seconds
    }
  }
}

// If a wait ends at `now`, it does so on any walk that's the same until then.
pub proof fn waits_ignore_the_future(
  steps: [Step],
  other: [Step],
  about: Size,
  now: Size,
  wait: Wait,
) {
  require is_in_order(steps), is_in_order(other), about <= now < min(steps.size, other.size)
  require every index in 0..=now { steps[index].reading == other[index].reading }
  claim (wait_end(steps, about, wait) == now) == (wait_end(other, about, wait) == now)
}

// On an evenly spaced walk, a wait in seconds is as many readings as cover it, rounded up.
pub proof fn seconds_round_up(steps: [Step], about: Size, seconds: Amount, interval: Int) {
  require about < steps.size, interval > 0
  require every index, step in steps {
    step.reading.seconds == steps[0].reading.seconds + index * interval
  }

  claim wait_end(steps, about, :seconds(seconds))
    == wait_end(steps, about, :readings(seconds.ceil_div(interval)))
}

// The leg to each reading, as it looked when its wait ended. The guide can't know that the walk is
// about to end, so it never gets to trust those that it's still waiting on.
fn trusted_legs(steps: [Step], wait: Wait) -> Route {
  // From `about` to `now`, these are the ranks in the best explanation so far.
  var ranks = List<Size?>.filled(steps.size, none), legs = Route()
  for about in 0..steps.size {
    now = wait_end(steps, about, wait) else break

    // Once it meets the previous best explanation, the two are the same all the way back.
    var rank: Size = 0
    for reading in reverse about..now + 1 {
      if ranks[reading] == rank { break }
      ranks[reading] = rank
      rank = steps[reading].rank_before(rank)
    }

    trusted = ranks[about] else panic("the explanation was traced this far back")
    candidates = steps[about].candidates
    legs.push(if candidates.is_empty() { [] } else { candidates[trusted].leg })
  }

  legs
}

// Announces each visit that the guide believes in, and judges that by the final route.
fn announce(
  supposed: [Visit],
  wait: Wait,
  ranges: Ranges,
  steps: [Step],
  route: Route,
) -> List<Announcement> {
  // While the visitor stays at a place, at most one announcement of it is right.
  claim every index, said in result {
    if said.verdict is :right { not said.repeats(result[..index], ranges, route) }
  }

  // Nothing else is called a repeat.
  claim every index, said in result {
    if said.verdict is :again { said.repeats(result[..index], ranges, route) }
  }

  var announcements = List<Announcement>()

  // For each place, the last reading at which the visitor was there to hear it.
  var last_heard = Map<Size, Size>()
  for visit in supposed {
    invariant every index, said in announcements {
      if said.verdict is :right | :again {
        (said.verdict is :again) == said.repeats(announcements[..index], ranges, route)
          and last_heard.get(said.place) is some(latest)
          and said.heard <= latest
      }
    }

    invariant every place, latest in last_heard {
      any said in announcements {
        said.place == place
          and said.verdict is :right
          and ranges.stays(place, route, said.heard, latest)
      }
    }

    (place, about) = (visit.place, visit.arrival)
    heard = wait_end(steps, about, wait) else panic("a leg is only trusted once its wait has ended")
    verdict: Verdict = if not ranges.is_at(place, steps, route, heard) {
      if ranges.touches(place, route[about]) { :late } else { :wrong }
    } else if last_heard.get(place) is some(earlier)
        and ranges.encloses(place, route[earlier + 1..heard + 1]) {
      :again
    } else {
      :right
    }

    if verdict is :right | :again { last_heard[place] = heard }
    announcements.push(Announcement { place, about, along: visit.along, heard, verdict })
  }

  announcements
}

// Whether an earlier announcement of this place was right, and the visitor hasn't left since.
spec fn Announcement.repeats(self, earlier: [Announcement], ranges: Ranges, route: Route) -> Bool {
  any said in earlier {
    said.place == @place
      and said.verdict is :right
      and ranges.stays(@place, route, said.heard, @heard)
  }
}

// Whether a route keeps in range of a place, all the way from one reading to another.
spec fn Ranges.stays(self, place: Size, route: Route, from: Size, to: Size) -> Bool {
  every reading, leg in route {
    if from < reading <= to {
      every point in leg { @has(place, point) }
    }
  }
}

fn missed_visits(visits: [Visit], announcements: [Announcement]) -> List<Visit> {
  var by_place = Map<Size, List<Visit>>(), saved = Set<Visit>()
  for visit in visits { by_place.get_or_insert(visit.place, []).push(visit) }
  for said in announcements {
    if said.saves(by_place.get(said.place) else continue) is some(visit) { saved.add(visit) }
  }

  visits.filter(visit => not saved.has(visit))
}

// Of the visits to its place, an announcement saves the one that it plays during. If there's none,
// it saves the one that it acts on, or of several, the last that the visitor had arrived at by
// then.
fn Announcement.saves(self, visits: [Visit]) -> Visit? {
  // The visitor may have left on the way to the visit's last reading.
  if including(visits, @heard).last() is some(latest)
      and (@heard < latest.last or @verdict is :right | :again) {
    return latest
  }

  acted_on = including(visits, @about)
  acted_on.last_where(visit => visit.arrival <= @about) else acted_on.first()
}

// Those of one place's visits that include a reading. One leg can end a visit and begin the next.
fn including(visits: [Visit], reading: Size) -> [Visit] {
  begun = visits[..visits.partition_point(visit => visit.first <= reading)]
  begun[begun.partition_point(visit => visit.last < reading)..]
}

data InRange { place: Size, walked: Int }

// The places that are within `stay_range` of each trail point.
pub type Ranges { by_point: Map<PointId, List<InRange>> }

pub fn Ranges.new(area: Park) -> Ranges {
  var by_point = Map<PointId, List<InRange>>()
  for place, spot in area.places {
    search = Paths(area, spot.point, stay_range)
    for point in search.reached() {
      walked = search.distance_to(point) else panic("the search reached this point")
      by_point.get_or_insert(point, []).push(InRange { place, walked })
    }
  }

  Ranges { by_point }
}

fn Ranges.at(self, point: PointId) -> [InRange] { @by_point.get(point) else return [] }

fn Ranges.has(self, place: Size, point: PointId) -> Bool {
  @at(point).any(near => near.place == place)
}

// Whether a place is in range of some part of a leg.
fn Ranges.touches(self, place: Size, leg: [PointId]) -> Bool {
  leg.any(point => @has(place, point))
}

// Whether a route has the visitor at a place at this reading. One that's off the trails goes by the
// nearest readings on either side that aren't.
fn Ranges.is_at(self, place: Size, steps: [Step], route: Route, reading: Size) -> Bool {
  before = route[..reading + 1].find_last_where(leg => not leg.is_empty()) else return false
  after = reading + (route[reading..].find_where(leg => not leg.is_empty()) else return false)
  steps[after].reading.seconds - steps[before].reading.seconds <= max_unseen_seconds
    and [before, after].all(seen => @touches(place, route[seen].last_items(1)))
}

// Whether a place is in range all along these legs. A gap has no points, so it isn't leaving.
fn Ranges.encloses(self, place: Size, legs: [List<PointId>]) -> Bool {
  legs.all(leg => leg.all(point => @has(place, point)))
}

// The reading at which a place came into range, and its index in the visits once it's arrived at.
data Approach { first: Size, visit: Size? = none }

// A route's visits, in order of arrival. An arrival depends only on the legs up to it.
fn Ranges.visits(self, route: Route) -> List<Visit> {
  var visits = List<Visit>(), approaches = Map<Size, Approach>()
  for reading, leg in route {
    // A stray reading has no points, so it doesn't end a visit and have the place announced again.
    for along, point in leg {
      nearby = @at(point)
      approaches.retain((place, _) => nearby.any(near => near.place == place))
      for near in nearby {
        edit approach = approaches.get_or_insert(near.place, Approach { first: reading })
        if approach.visit is some(index) {
          visits[index].last = reading
        } else if near.walked <= arrival_range {
          approach.visit = visits.size
          visits.push(Visit {
            place: near.place,
            first: approach.first,
            arrival: reading,
            along,
            last: reading,
          })
        }
      }
    }
  }

  visits
}
