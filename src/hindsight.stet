// Finds the live guesses that later readings overturn.
import ./geometry { meter }
import ./matching { Matching, Route, Step }
import ./park { Park, PointId }
import ./paths { Paths }

// Nearly every reading nudges the ones before it along their trail. A guess stands unless it moves
// further than this on foot.
pub const tolerance = 25 * meter

fn agrees(area: Park, guess: PointId, revised: PointId) -> Bool {
  guess == revised or Paths(area, guess, tolerance).distance_to(revised) is not none
}

// For each of a step's candidates, whether it agrees with the live guess.
fn agreement(area: Park, step: Step) -> List<Bool> {
  search = Paths(area, step.live_guess() else return [], tolerance)
  step.candidates.map(candidate => search.distance_to(candidate.point) is not none)
}

// The earlier readings whose live guess stood until reading `latest` and then didn't, in order.
fn overturned_by(steps: [Step], agreements: [List<Bool>], latest: Size) -> List<Size> {
  var overturned = List<Size>()

  // These are the ranks in the best explanations before and after the latest reading. Once the two
  // meet, they're the same all the way back.
  var before: Size = 0, after = steps[latest].rank_before(0)
  for index in reverse 0..latest {
    if before == after { break }
    if agreements[index][before] and not agreements[index][after] { overturned.push(index) }
    (before, after) = (steps[index].rank_before(before), steps[index].rank_before(after))
  }

  overturned.reversed()
}

// Whether a reading's live guess differs from the end of `leg`, its part of some later route.
pub fn is_mistaken(matching: Matching, reading: Size, leg: [PointId]) -> Bool {
  matching.steps[reading].live_guess() is some(guess)
    and leg.last() is some(revised)
    and not agrees(matching.area, guess, revised)
}

// What's known once the walk is over.
pub data Review {
  // For each reading, the earlier ones whose live guess it overturns.
  overturned: List<List<Size>>,
  // The readings whose live guess differs from the final route, each with the last reading that
  // overturned it.
  mistaken: Map<Size, Size>,
}

pub fn Review.new(matching: Matching, final_route: Route) -> Review {
  agreements = matching.steps.map(step => agreement(matching.area, step))
  overturned = List.filled_by(matching.steps.size, latest => {
    overturned_by(matching.steps, agreements, latest)
  })

  // A guess may be overturned and later restored, and then it isn't mistaken.
  var mistaken = Map<Size, Size>()
  for latest, readings in overturned {
    for reading in readings { mistaken[reading] = latest }
  }

  mistaken.retain((reading, _) => is_mistaken(matching, reading, final_route[reading]))
  Review { overturned, mistaken }
}

pub fn Review.is_mistaken(self, reading: Size) -> Bool { @mistaken.has(reading) }
