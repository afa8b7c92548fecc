// Announces the visits that the guide believes in, and judges each by the final route.
import ./matching { Route, Step }
import ./park { Wait }
import ./visits { Ranges, Visit }
import ./waiting { wait_end }

// The visitor is taken to have stayed at a place through readings that are off the trails, if
// they're seen there before and after with no more than this many seconds between.
const max_unseen_seconds = 60

pub type Verdict =
  | right  // By the final route, the visitor is at the place as it's announced.
  | again  // They're there, but it has already been announced rightly and they haven't left since.
  | late   // They were there, but have moved on or can't be placed.
  | wrong  // They weren't there.

// Whether the final route has the visitor at the place as the announcement plays.
pub fn Verdict.is_visitor_there(self) -> Bool { self is :right | :again }

// The guide decides that the visitor arrived at the reading `about`, `along` points into its leg,
// and says so at `heard`.
pub data Announcement { place: Size, about: Size, along: Size, heard: Size, verdict: Verdict }

// Announces each visit that the guide believes in, and judges that by the final route.
pub fn announce(
  supposed: [Visit],
  wait: Wait,
  ranges: Ranges,
  steps: [Step],
  route: Route,
) -> List<Announcement> {
  // While the visitor stays at a place, at most one announcement of it is right.
  claim every index, said in result {
    if said.verdict is :right { not said.repeats(result[..index], ranges, route) }
  }

  // Nothing else is called a repeat.
  claim every index, said in result {
    if said.verdict is :again { said.repeats(result[..index], ranges, route) }
  }

  var announcements = List<Announcement>()

  // For each place, the last reading at which the visitor was there to hear it.
  var last_heard = Map<Size, Size>()
  for visit in supposed {
    invariant every index, said in announcements {
      if said.verdict is :right | :again {
        (said.verdict is :again) == said.repeats(announcements[..index], ranges, route)
          and last_heard.get(said.place) is some(latest)
          and said.heard <= latest
      }
    }

    invariant every place, latest in last_heard {
      any said in announcements {
        said.place == place
          and said.verdict is :right
          and ranges.stays(place, route, said.heard, latest)
      }
    }

    (place, about) = (visit.place, visit.arrival)
    heard = wait_end(steps, about, wait) else panic("a leg is only trusted once its wait has ended")
    verdict: Verdict = if not is_at(ranges, place, steps, route, heard) {
      if ranges.touches(place, route[about]) { :late } else { :wrong }
    } else if last_heard.get(place) is some(earlier)
        and ranges.encloses(place, route[earlier + 1..heard + 1]) {
      :again
    } else {
      :right
    }

    if verdict.is_visitor_there() { last_heard[place] = heard }
    announcements.push(Announcement { place, about, along: visit.along, heard, verdict })
  }

  announcements
}

// Whether an earlier announcement of this place was right, and the visitor hasn't left since.
spec fn Announcement.repeats(self, earlier: [Announcement], ranges: Ranges, route: Route) -> Bool {
  any said in earlier {
    said.place == @place
      and said.verdict is :right
      and ranges.stays(@place, route, said.heard, @heard)
  }
}

// Whether a route has the visitor at a place at this reading, which is at the end of its leg.
fn is_at(ranges: Ranges, place: Size, steps: [Step], route: Route, reading: Size) -> Bool {
  if not route[reading].is_empty() { return ranges.has_end_of(place, route[reading]) }

  // The reading is off the trails, so this goes by the nearest ones on either side that aren't.
  before = route[..reading].find_last_where(leg => not leg.is_empty()) else return false
  after = reading + (route[reading..].find_where(leg => not leg.is_empty()) else return false)
  steps[after].reading.seconds - steps[before].reading.seconds <= max_unseen_seconds
    and ranges.has_end_of(place, route[before])
    and ranges.has_end_of(place, route[after])
}
