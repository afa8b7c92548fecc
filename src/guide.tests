import ./fixtures { at, matched, misleading_walk, ridge_and_creek }
import ./matching { Reading, Settings }

fn verdicts(matching: Matching, wait: Size) -> List<Verdict> {
  try_wait(matching, wait).announcements.map(announcement => announcement.verdict)
}

// A walk along the creek, with a reading at each of these distances. The waterfall is at 180.
fn along_the_creek(distances: [Int]) -> Matching {
  matched(ridge_and_creek(), distances.map(x => (x, -8)))
}

test "without a wait, the waterfall is announced to a visitor on the ridge" {
  expect try_wait(misleading_walk(), 0).announcements
    == [Announcement { place: 0, about: 2, heard: 2, verdict: :wrong }]
}

test "a wait that lasts until the ridge turns keeps the guide quiet" {
  expect verdicts(misleading_walk(), 1) == [:wrong]
  expect try_wait(misleading_walk(), 3) == Trial { wait: 3, announcements: [], missed: [] }
}

test "a visitor who's matched to the ridge never hears about the waterfall below" {
  matching = matched(ridge_and_creek(), [(152, 20), (166, 20), (180, 20), (194, 20)])
  expect verdicts(matching, each(0..5)).is_empty()
}

test "a longer wait makes a real visit late, and then misses it" {
  matching = along_the_creek([140, 154, 168, 182, 196, 210, 224, 238, 252])
  expect verdicts(matching, 0) == [:right] and verdicts(matching, 3) == [:right]
  expect verdicts(matching, 5) == [:late] and try_wait(matching, 5).missed.is_empty()
  expect verdicts(matching, 7).is_empty()
  expect try_wait(matching, 7).missed == [Visit { place: 0, first: 0, arrival: 2, last: 7 }]
}

test "a place is announced once for each visit" {
  lingering = along_the_creek([170, 180, 204, 214, 204, 180])
  returning = along_the_creek([180, 200, 220, 240, 260, 260, 240, 220, 200, 180])
  expect verdicts(lingering, 0) == [:right] and verdicts(returning, 0) == [:right, :right]
}

test "one reading that's far from a place is enough to end a visit" {
  readings = [
    Reading { seconds: 0, position: at(180, -8) },
    Reading { seconds: 300, position: at(380, -8) },
    Reading { seconds: 600, position: at(180, -8) },
  ]
  expect verdicts(Matching(ridge_and_creek(), Settings {}, readings), 0) == [:right, :right]
}

test "a stray reading doesn't repeat an announcement" {
  expect verdicts(matched(ridge_and_creek(), [(180, -8), (180, -90), (180, -8)]), 0) == [:right]
}

test "the best wait is the shortest with the fewest faults" {
  expect best_wait([0, 1, 3, 4].map(wait => try_wait(misleading_walk(), wait))) == 3
}

// The verdict is left out, since that's hindsight.
fn said(matching: Matching, wait: Size) -> List<(Size, Size)> {
  try_wait(matching, wait).announcements
    .map(announcement => (announcement.place, announcement.heard))
}

type Stride = Int where -20 <= it <= 30
type Height = Int where -35 <= it <= 40
type Strides = List<(Stride, Height)> where it.size <= 12
type ShortWait = Size where it <= 4

test "later readings don't change what has been announced" (strides: Strides, wait: ShortWait) {
  var readings = List<(Int, Int)>(), x = 140
  for (stride, height) in strides {
    x += stride
    readings.push((x, height))
  }

  whole = said(matched(ridge_and_creek(), readings), wait)
  for count in 0..readings.size {
    expect said(matched(ridge_and_creek(), readings[..count]), wait)
      == whole.filter(((_, heard)) => heard < count)
  }
}
