import ./fixtures {
  exactly_at, matched, ridge_and_creek, round_the_pond, there_and_back, walked, with_places,
}
import ./formats
import ./generators
import ./matching { Settings }
import ./trials { missed_readings, played, try_wait, verdicts_of }
import ./verdicts { Verdict }

test "an announcement that plays after a visit has ended doesn't make up for missing it" {
  // The first visit is announced at the last reading, 90 m after the visitor has passed by again.
  trial = try_wait(exactly_at([0, 9000, -9000]), :readings(2))
  expect trial.announcements
    == [Announcement { place: 0, about: 0, along: 0, heard: 2, verdict: :late }]
  expect trial.missed.map(visit => visit.arrival) == [2]
}

test "announcing one place doesn't make up for missing another" {
  area = with_places(ridge_and_creek(), [("Lookout", 160, 20)])
  trial = try_wait(matched(area, [(140, 9), (154, 9), (168, 9), (182, 9), (200, 45)]), :readings(0))
  expect trial.announcements.first()
    == Announcement { place: 0, about: 2, along: 2, heard: 2, verdict: :wrong }
  expect trial.missed.map(visit => visit.place) == [1]
}

test "an announcement that plays during a visit saves only that visit" {
  matching = walked(there_and_back)
  expect verdicts_of(matching, 1) == [:late, :right] and missed_readings(matching, 1).is_empty()
  for wait in 2..=3 {
    expect verdicts_of(matching, wait) == [:late] and missed_readings(matching, wait) == [5]
  }

  for wait in 4..=5 {
    expect verdicts_of(matching, wait) == [:right] and missed_readings(matching, wait) == [1]
  }
}

test "if one leg ends a visit and begins another, an announcement there saves just the second" {
  trial = try_wait(round_the_pond(), :readings(2))
  expect trial.announcements
    == [Announcement { place: 0, about: 0, along: 0, heard: 2, verdict: :right }]
  expect trial.missed == [Visit { place: 0, first: 0, arrival: 0, along: 0, last: 2 }]
}

test "a late announcement that acts on a leg with two visits saves just the second" {
  area = formats.parse_park("""
    trail Loop: 0,0 44,8 48,0 44,-8 0,0
    trail Spur: 0,0 -200,0
    trail Ridge: -20,14 30,14
    place P: 0,0 wait 1
    """)
  readings = "0 3,7; 10 19,12; 20 36,9; 50 18,-8; 110 -63,0; 140 -150,0"
  matching = walked(readings, area, Settings { noise: 3 })
  expect played(matching, 1) == [(5, :late)] and missed_readings(matching, 1) == [1]
}

test "an announcement saves a visit that's still being approached only if it acts on no other" {
  first = Visit { place: 0, first: 0, arrival: 0, along: 0, last: 2 }
  second = Visit { place: 0, first: 2, arrival: 3, along: 0, last: 4 }
  late = Announcement { place: 0, about: 2, along: 0, heard: 5, verdict: :late }
  expect missed_visits([first, second], [late]) == [second]
  expect missed_visits([second], [late]).is_empty()
}

test "one announcement saves at most one visit, whatever it acts on and whenever it plays" (
  seed: Int,
) {
  matching = each(round_the_pond(), generators.loiter(seed, 12))
  replay = trials.replay_of(matching)
  for heard in 0..matching.steps.size {
    for about in 0..=heard {
      for verdict in Verdict.all {
        trial = replay.trial_of([Announcement { place: 0, about, along: 0, heard, verdict }])
        expect trial.missed.size >= replay.visits.size - 1
      }
    }
  }
}
