// What it is to be in range of a place, and the visits that a route makes.
import ./geometry { meter }
import ./hindsight
import ./matching { Route }
import ./park { Park, PointId }
import ./paths { Paths }

// Both are walking distances. The visitor arrives at a place on coming within the first, and is
// still there until they're beyond the second.
const arrival_range = 20 * meter
const stay_range = arrival_range + hindsight.tolerance

// A visit to a place. The legs to the readings from `first` to `last` are at least partly in range,
// and `arrival` is the first that comes close enough to announce it, `along` points into its leg.
pub data Visit { place: Size, first: Size, arrival: Size, along: Size, last: Size }

data InRange { place: Size, walked: Int }

// The places that are within `stay_range` of each trail point.
pub type Ranges { by_point: Map<PointId, List<InRange>> }

pub fn Ranges.new(area: Park) -> Ranges {
  var by_point = Map<PointId, List<InRange>>()
  for place, spot in area.places {
    search = Paths(area, spot.point, stay_range)
    for point in search.reached() {
      walked = search.distance_to(point) else panic("the search reached this point")
      by_point.get_or_insert(point, []).push(InRange { place, walked })
    }
  }

  Ranges { by_point }
}

fn Ranges.at(self, point: PointId) -> [InRange] { @by_point.get(point) else return [] }

fn Ranges.has(self, place: Size, point: PointId) -> Bool {
  @at(point).any(near => near.place == place)
}

// Whether a place is in range of some part of a leg.
pub fn Ranges.touches(self, place: Size, leg: [PointId]) -> Bool {
  leg.any(point => @has(place, point))
}

// Whether a place is in range of the point where a leg ends.
pub fn Ranges.has_end_of(self, place: Size, leg: [PointId]) -> Bool {
  leg.last() is some(end) and @has(place, end)
}

// Whether a place is in range all along these legs. A gap has no points, so it isn't leaving.
pub fn Ranges.encloses(self, place: Size, legs: [List<PointId>]) -> Bool {
  legs.all(leg => leg.all(point => @has(place, point)))
}

// Whether a route keeps in range of a place, all the way from one reading to another.
pub spec fn Ranges.stays(self, place: Size, route: Route, from: Size, to: Size) -> Bool {
  every reading, leg in route {
    if from < reading <= to {
      every point in leg { @has(place, point) }
    }
  }
}

// The reading at which a place came into range, and its index in the visits once it's arrived at.
data Approach { first: Size, visit: Size? = none }

// A route's visits, in order of arrival. An arrival depends only on the legs up to it.
pub fn Ranges.visits(self, route: Route) -> List<Visit> {
  var visits = List<Visit>(), approaches = Map<Size, Approach>()
  for reading, leg in route {
    // A stray reading has no points, so it doesn't end a visit and have the place announced again.
    for along, point in leg {
      nearby = @at(point)
      approaches.retain((place, _) => nearby.any(near => near.place == place))
      for near in nearby {
        edit approach = approaches.get_or_insert(near.place, Approach { first: reading })
        if approach.visit is some(index) {
          visits[index].last = reading
        } else if near.walked <= arrival_range {
          approach.visit = visits.size
          visits.push(Visit {
            place: near.place,
            first: approach.first,
            arrival: reading,
            along,
            last: reading,
          })
        }
      }
    }
  }

  visits
}
