// A trial with these verdicts and missed visits, each with its place.
fn made_up_trial(heard: [(Size, Verdict)], missed: [Size]) -> Trial {
  Trial {
    announcements: heard.map(((place, verdict)) => Announcement {
      place,
      about: 0,
      along: 0,
      heard: 0,
      verdict,
    }),
    missed: missed.map(place => Visit { place, first: 0, arrival: 0, along: 0, last: 0 }),
  }
}

test "each verdict and missed visit is counted for its own place" {
  trials = [
    made_up_trial([(0, :right), (2, :wrong), (0, :again), (0, :again)], [2]),
    made_up_trial([(2, :late), (0, :right), (0, :right)], [0, 2]),
  ]
  totals = by_place(trials, 3)
  expect totals == [
    Counts { right: 3, again: 2, missed: 1 },
    Counts {},
    Counts { wrong: 1, late: 1, missed: 2 },
  ]
  expect total(totals) == Counts { right: 3, wrong: 1, late: 1, again: 2, missed: 3 }
}

test "each kind of fault counts against a wait, and a tie goes to the fewest wrong" {
  (wrong, late, missed) = (Counts { wrong: 1 }, Counts { late: 1 }, Counts { missed: 1 })
  again = Counts { right: 1, again: 1 }
  expect best_wait([each(wrong, late, again, missed), Counts { right: 2 }]) == 1
  expect best_wait([wrong, late]) == 1
  expect best_wait([wrong, Counts { late: 1, missed: 1 }]) == 0
  expect best_wait([wrong, missed, late]) == 1
  expect best_wait([wrong, again]) == 1
  expect best_wait([]) is none
}
