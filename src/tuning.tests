import ./fixtures { tally, try_wait }

fn tuned(walks: [Matching]) -> Tuning { Tuning(walks[0].area, walks.map(walk => Frozen.of(walk))) }

// Three walks in one park, of which the second is the longest.
fn rambles(seeds: [Int; 3]) -> List<Matching> {
  lengths = [9, 20, 1]
  List.filled_by(3, index => fixtures.ramble(seeds[index], lengths[index]))
}

test "each total is the sum of the walks' own counts, in any order" (seeds: [Int; 3]) {
  walks = rambles(seeds)
  expected = List.filled_by(20, wait => {
    trials = walks.map(walk => try_wait(walk, wait))
    tally(Trial {
      announcements: trials.flat_map(trial => trial.announcements),
      missed: trials.flat_map(trial => trial.missed),
    })
  })

  for order in [[0, 1, 2], [0, 2, 1], [1, 0, 2], [1, 2, 0], [2, 0, 1], [2, 1, 0]] {
    expect tuned(order.map(index => walks[index])).totals() == expected
  }
}
