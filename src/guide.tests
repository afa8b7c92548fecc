import ./fixtures { along_the_creek, at, misleading_walk, recorded, ridge_and_creek }
import ./generators
import ./geometry { distance }
import ./matching { Matching, Reading, Route, Settings, Step }
import ./models
import ./park { Park, PointId }
import ./trials { starred, try_wait, verdicts_of }
import ./verdicts { Verdict }

test "without a wait, the waterfall is announced to a visitor on the ridge" {
  expect try_wait(misleading_walk(), :readings(0)).announcements
    == [Announcement { place: 0, about: 2, along: 2, heard: 2, verdict: :wrong }]
}

test "a wait that lasts until the ridge turns keeps the guide quiet" {
  expect verdicts_of(misleading_walk(), 1) == [:wrong]
  expect try_wait(misleading_walk(), :readings(3)) == Trial { announcements: [], missed: [] }
}

test "a longer wait makes a real visit late, and then misses it" {
  matching = along_the_creek([140, 154, 168, 182, 196, 210, 224, 238, 252])
  expect verdicts_of(matching, 0) == [:right] and verdicts_of(matching, 3) == [:right]
  expect verdicts_of(matching, 5) == [:late] and try_wait(matching, :readings(5)).missed.is_empty()
  expect verdicts_of(matching, 7).is_empty()
  expect try_wait(matching, :readings(7)).missed
    == [Visit { place: 0, first: 0, arrival: 2, along: 1, last: 7 }]
}

test "the best wait is the shortest with the fewest faults" {
  expect starred(misleading_walk()) == 3
}

// The rest is a slow model of the rules in README.md and NOTES.md, which takes one place at a time.
// It shares nothing with the guide but the matcher's routes.

// How far it is to walk from a point to each of the others.
fn model_distances(area: Park, start: PointId) -> List<Int> {
  var known = List.filled(area.points.size, 1_000_000), has_changed = true
  known[start] = 0
  while has_changed {
    has_changed = false
    for from, point in area.points {
      for to in point.neighbors {
        walked = known[from] + distance(point.position, area.points[to].position)
        if walked < known[to] { (known[to], has_changed) = (walked, true) }
      }
    }
  }

  known
}

// A visit is an unbroken run of points within 45 m, of which one is within 20 m.
fn model_visits(place: Size, away: [Int], route: Route) -> List<Visit> {
  var track = List<(Size, Size, Int)>(), visits = List<Visit>()
  for reading, leg in route {
    for along, point in leg { track.push((reading, along, away[point])) }
  }

  for run in track.split_where(((_, _, walked)) => walked > 4500) {
    (arrival, along, _) = run.first_where(((_, _, walked)) => walked <= 2000) else continue
    visits.push(Visit { place, first: run[0].0, arrival, along, last: run[run.size - 1].0 })
  }

  visits
}

fn model_has_waited(steps: [Step], about: Size, now: Size, wait: Wait) -> Bool {
  match wait {
    :readings(count) => now - about >= count
    :seconds(seconds) => steps[now].reading.seconds - steps[about].reading.seconds >= seconds
  }
}

fn model_trial(matching: Matching, wait: Wait) -> Trial {
  final_route = matching.final_route()
  var believed = Route(), trial = Trial { announcements: [], missed: [] }
  var believed_at = List<Size>()
  for now in 0..matching.steps.size {
    while believed.size <= now and model_has_waited(matching.steps, believed.size, now, wait) {
      believed.push(matching.route(0, now)[believed.size])
      believed_at.push(now)
    }
  }

  for place, spot in matching.area.places {
    away = model_distances(matching.area, spot.point)
    visits = model_visits(place, away, final_route)
    var saved = List<Visit>()
    for supposed in model_visits(place, away, believed) {
      (about, heard) = (supposed.arrival, believed_at[supposed.arrival])
      whereabouts = models.whereabouts(matching, heard)
      is_there = not whereabouts.is_empty() and whereabouts.all(point => away[point] <= 4500)
      was_there = final_route[about].any(point => away[point] <= 4500)
      is_repeat = trial.announcements.any(earlier => {
        earlier.place == place
          and earlier.verdict is :right
          and not final_route[earlier.heard + 1..heard + 1].any(
            leg => leg.any(point => away[point] > 4500)
          )
      })

      verdict: Verdict = if is_there {
        if is_repeat { :again } else { :right }
      } else {
        if was_there { :late } else { :wrong }
      }

      trial.announcements.push(Announcement { place, about, along: supposed.along, heard, verdict })
      if (is_there or final_route[heard].is_empty())
          and visits.last_where(visit => visit.first <= heard <= visit.last) is some(current) {
        saved.push(current)
      } else {
        var acted_on = visits.filter(visit => visit.first <= about <= visit.last)
        if acted_on.size > 1 { acted_on.retain(visit => visit.arrival <= about) }
        saved.extend(acted_on.last_items(1))
      }
    }

    trial.missed += visits.filter(visit => not saved.has(visit))
  }

  trial
}

fn Trial.by_place(self) -> Trial {
  Trial {
    announcements: @announcements.sorted_by(announcement => announcement.place),
    missed: @missed.sorted_by(visit => visit.place),
  }
}

test "each wait's announcements, verdicts and missed visits agree with the model" (seed: Int) {
  matching = each(generators.ramble(seed, 24), generators.loiter(seed, 24))
  waits = [0, 1, 2, 3, 6, 23, 24].map(count => Wait.readings(count))
    + [0, 1, 30, 31, 75, 300].map(seconds => Wait.seconds(seconds))
  for wait in waits {
    trial = try_wait(matching, wait)
    expect trial.by_place() == model_trial(matching, wait)
    expect trial.announcements.map(announcement => announcement.heard).is_sorted()
  }
}

// Tens of meters along the creek from the waterfall, or none for a reading that's off the trails.
type Tens = Int where -9 <= it <= 9
type Pacing = List<Tens?> where it.size <= 8

test "the guide agrees with the model when a whole visit can fit between two readings" (
  pacing: Pacing,
) {
  readings = List.filled_by(pacing.size, index => {
    position = pacing[index].map(tens => at(180 + 10 * tens, 0)) else at(180, -90)
    Reading { seconds: u32(1000 * index), position }
  })

  matching = recorded(ridge_and_creek(), readings, Settings { noise: 1 })
  for wait in 0..pacing.size {
    expect try_wait(matching, :readings(wait)) == model_trial(matching, :readings(wait))
  }
}

test "while the visitor stays at a place, at most one announcement of it is right" (seed: Int) {
  matching = each(generators.ramble(seed, 24), generators.loiter(seed, 24))
  final_route = matching.final_route()
  for place, spot in matching.area.places {
    away = model_distances(matching.area, spot.point)
    for wait in 0..4 {
      rights = try_wait(matching, :readings(wait)).announcements
        .filter(announcement => announcement.place == place and announcement.verdict is :right)
      for next in 1..rights.size {
        between = final_route[rights[next - 1].heard + 1..rights[next].heard + 1]
        expect between.any(leg => leg.any(point => away[point] > 4500))
      }
    }
  }
}

test "the generated walks have every verdict, and missed visits" {
  trials = List.filled_by(12, seed => try_wait(generators.ramble(seed, 24), :readings(seed % 4)))
    + List.filled_by(12, seed => try_wait(generators.loiter(seed, 24), :readings(seed % 4)))
  heard = trials.flat_map(trial => trial.announcements.map(announcement => announcement.verdict))
  expect Verdict.all.all(verdict => heard.has(verdict))
  expect trials.any(trial => not trial.missed.is_empty())
}
