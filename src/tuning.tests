import ./fixtures
import ./formats
import ./generators
import ./matching { Matching }
import ./models { tally }
import ./trials { try_wait }

fn tuned(walks: [Matching]) -> Tuning {
  Tuning(walks[0].area, walks.map(walk => Walk("my.walk", walk)))
}

// Three walks in one park, of which the second is the longest.
fn rambles(seeds: [Int; 3]) -> List<Matching> {
  lengths = [9, 20, 1]
  List.filled_by(3, index => generators.ramble(seeds[index], lengths[index]))
}

test "each total is the sum of the walks' own counts, in any order" (seeds: [Int; 3]) {
  walks = rambles(seeds)
  expected = List.filled_by(20, wait => {
    trials = walks.map(walk => try_wait(walk, :readings(wait)))
    tally(Trial {
      announcements: trials.flat_map(trial => trial.announcements),
      missed: trials.flat_map(trial => trial.missed),
    })
  })

  for order in [[0, 1, 2], [0, 2, 1], [1, 0, 2], [1, 2, 0], [2, 0, 1], [2, 1, 0]] {
    expect tuned(order.map(index => walks[index])).totals() == expected
  }
}

fn Trial.only(self, place: Size) -> Trial {
  Trial {
    announcements: @announcements.filter(said => said.place == place),
    missed: @missed.filter(visit => visit.place == place),
  }
}

type PlaceIndex = Size where it < 4
type ShortWait = Size where it <= 21
type ShortTime = Size where it <= 300
type Change = common(ShortWait) | own(PlaceIndex, ShortWait?) | own_seconds(PlaceIndex, ShortTime)
type Changes = List<Change> where it.size <= 8

fn Tuning.apply(edit self, change: Change) {
  match change {
    :common(wait) => @set_common(wait)
    :own(place, wait) => @set_own(place, wait.map(count => Wait.readings(count)))
    :own_seconds(place, seconds) => @set_own(place, :seconds(seconds))
  }
}

test "a place does just as it would if all had its wait, whatever the others' are" (
  seeds: [Int; 3],
  changes: Changes,
) {
  walks = rambles(seeds)
  var tuning = tuned(walks)
  for change in changes {
    tuning.apply(change)
    for index, walk in walks {
      for place in 0..4 {
        expect tuning.trial(index).only(place) == try_wait(walk, tuning.wait_of(place)).only(place)
      }

      expect tuning.trial(index).announcements.map(said => (said.heard, said.about)).is_sorted()
    }

    expect tuning.totals()[tuning.common]
      == counts.total(List.filled_by(3, index => tally(tuning.trial(index))))
  }
}

test "announcements that play together come in order of arrival" {
  area = formats.parse_park("""
    trail Creek: 0,0 400,0
    place Third: 180,0
    place Second: 160,0 wait 0
    place First: 100,0 wait 1
    """)
  trial = tuned([fixtures.walked("0 100,0; 60 180,0", area)]).trial(0)
  expect trial.heard_at(1).map(said => area.places[said.place].name) == ["First", "Second", "Third"]
}

test "announcements that act on one leg come in order of arrival, and then in the file's order" {
  area = formats.parse_park("""
    trail Creek: 0,0 400,0
    place Fourth: 180,0 wait 1
    place Second: 160,0 wait 60s
    place Third: 160,0 wait 1
    place First: 140,0 wait 5s
    """)
  trial = tuned([fixtures.walked("0 100,0; 60 180,0; 120 180,0", area)]).trial(0)
  expect trial.heard_at(2).map(said => area.places[said.place].name)
    == ["First", "Second", "Third", "Fourth"]
}

test "the list of waits starts with 0 to 60, and grows to 8 beyond the chosen one" {
  var tuning = tuned([fixtures.walked(fixtures.slow_flip())])
  for (chosen, last_listed) in [(0, 60), (52, 60), (53, 61), (0, 61), (95, 99)] {
    tuning.set_common(chosen)
    expect tuning.totals().size == last_listed + 1
  }
}

test "an own wait never lengthens the list" {
  var tuning = tuned([generators.ramble(1, 100)])
  amount = each(60, 70, 900, Int.max_value())
  tuning.set_own(0, each(Wait.readings(amount), Wait.seconds(amount)))
  expect tuning.totals().size == 61
}

test "once each place has its best wait, no listed wait for all would have fewer faults" (
  seeds: [Int; 3],
  changes: Changes,
) {
  walks = rambles(seeds)
  var tuning = tuned(walks)
  for change in changes { tuning.apply(change) }
  tuning.take_best()
  faults = [0, 1, 2].sum(walk => tally(tuning.trial(walk)).faults())
  for wait in 0..tuning.listed {
    expect faults <= walks.sum(walk => tally(try_wait(walk, :readings(wait))).faults())
  }
}

test "a place with no best wait keeps its own, unless that has a fault" {
  // The visitor starts above the waterfall, and lingers between the trails far from it. Much later,
  // the best explanation flips to the creek for one reading.
  heights = List.filled(68, 10) + [5, 20, 20]
  readings = [(100, 12), (120, 10), (140, 10)][..] + heights.map(y => (160, y))
  var tuning = tuned([fixtures.matched(fixtures.side_by_side(), readings)])
  (count, wrong, is_kept) = each((69, 0, true), (71, 1, false))
  own = each(Wait.readings(count), Wait.seconds(10 * count))
  kept: Wait? = if is_kept { own } else { none }
  tuning.set_own(0, own)
  expect tuning.best(0) is none and tuning.counts_at(0, own).wrong == wrong
  tuning.take_best()
  expect tuning.own[0] == kept and tally(tuning.trial(0)) == Counts {}
}

test "the next fault is the first that's met by going round, one reading at a time" (
  seeds: [Int; 3],
  changes: Changes,
) {
  walks = rambles(seeds)
  var tuning = tuned(walks)
  for change in changes { tuning.apply(change) }
  for place in 0..4 {
    var round = List<(Size, Size)>(), faulty = Set<(Size, Size)>()
    for index, walk in walks {
      trial = tuning.trial(index).only(place)
      for reading in 0..walk.steps.size {
        round.push((index, reading))
        here = Trial { announcements: trial.heard_at(reading), missed: trial.missed_at(reading) }
        if tally(here).faults() > 0 { faulty.add((index, reading)) }
      }
    }

    for at, (walk, reading) in round {
      onward = round[at + 1..] + round[..at + 1]
      expect tuning.next_fault(place, walk, reading) == onward.first_where(stop => faulty.has(stop))
    }
  }
}
