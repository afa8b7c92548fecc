import ./fixtures { matched, rematched, ridge_and_creek, walked, wavering }
import ./generators
import ./matching { Matching, Reading }
import ./trials { try_wait }

// The verdict is left out, since that's hindsight.
fn said(matching: Matching, wait: Wait) -> List<(Size, Size)> {
  try_wait(matching, wait).announcements
    .map(announcement => (announcement.place, announcement.heard))
}

test "a wait in seconds ends at the first reading that's at least that much later" {
  (seconds, heard) = each((0, 0), (1, 2), (2, 3), (3, 4), (60, 4), (61, 6))
  walk = walked("7 100,0; 7 100,0; 8 100,0; 9 100,0; 67 100,0; 67 100,0; 68 100,0")
  expect said(walk, :seconds(seconds)) == [(0, heard)]
  expect said(walk, :seconds(each(62, Int.max_value()))).is_empty()
}

type Interval = Int where 1 <= it <= 40

test "on an evenly spaced walk, seconds are as many readings as cover them" (
  seed: Int,
  interval: Interval,
  drawn: u8,
) {
  ramble = generators.ramble(seed, 24)
  readings = List.filled_by(24, index => {
    Reading { ..ramble.steps[index].reading, seconds: u32(5 + interval * index) }
  })

  even = rematched(ramble, readings)
  for seconds in [Int(drawn), 0, 1, interval, interval + 1, 23 * interval, 23 * interval + 1] {
    expect try_wait(even, :seconds(seconds))
      == try_wait(even, :readings(seconds.ceil_div(interval)))
  }
}

type Stride = Int where -20 <= it <= 30
type Height = Int where -35 <= it <= 40
type Strides = List<(Stride, Height)> where it.size <= 12
type ShortWait = Size where it <= 4

test "later readings don't change what has been announced" (strides: Strides, wait: ShortWait) {
  var readings = List<(Int, Int)>(), x = 140
  for (stride, height) in strides {
    x += stride
    readings.push((x, height))
  }

  whole = said(matched(ridge_and_creek(), readings), :readings(wait))
  for count in 0..readings.size {
    expect said(matched(ridge_and_creek(), readings[..count]), :readings(wait))
      == whole.filter(((_, heard)) => heard < count)
  }
}

test "with a wait in seconds, later readings don't change what has been announced" (seed: Int) {
  walk = each(generators.ramble(seed, 12), generators.loiter(seed, 12))
  readings = walk.steps.map(step => step.reading)
  for count in 0..readings.size {
    so_far = rematched(walk, readings[..count])
    for seconds in [0, 1, 25, 30, 61] {
      expect said(so_far, :seconds(seconds))
        == said(walk, :seconds(seconds)).filter(((_, heard)) => heard < count)
    }
  }
}

test "a pause or a burst of readings at the end of a walk doesn't move an earlier announcement" {
  ending = each("", "; 1000 100,0", "; 51 100,0".repeat(20))
  expect said(walked(wavering + ending), :seconds(30)) == [(0, 4)]
}
