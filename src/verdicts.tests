import ./fixtures { exactly_at, there_and_back, walked, wavering }
import ./trials { played, starred, try_wait, verdicts_of }

test "a place that's passed between two readings is announced, but late" {
  expect verdicts_of(exactly_at([9000, -9000]), 0) == [:late]
}

test "an announcement at a stray reading is right if the visitor never moved" {
  matching = walked("0 100,0; 10 100,500; 60 100,0")
  expect matching.steps[1].is_split()
  expect played(matching, 1) == [(2, :right)] and try_wait(matching, :readings(1)).missed.is_empty()
}

test "an announcement at a stray reading is late unless the visitor is seen there within 60 s" {
  matching = walked("0 100,0; 10 100,500" + each("; 61 100,0", "; 60 160,0", ""))
  expect played(matching, 1) == [(2, :late)] and try_wait(matching, :readings(1)).missed.is_empty()
}

test "an announcement at a stray reading is late if the visitor had already left" {
  matching = walked("0 100,0; 100 160,0; 110 100,500; 120 130,0")
  expect played(matching, 2) == [(3, :late)]
}

test "an announcement at a stray reading makes a later one a repeat" {
  matching = walked("0 100,0; 10 100,500; 20 100,8; 30 100,14; 40 100,0")
  expect played(matching, 0) == [(1, :right), (5, :again)]
  expect played(matching, 1) == [(2, :right), (5, :again)]
  expect verdicts_of(matching, 2) == [:right] and try_wait(matching, :readings(2)).missed.is_empty()
  expect starred(matching) == 2
}

// For each minute, the seconds into it at which a reading strays off the trails.
type Second = Int where 0 <= it <= 60
type Strays = List<Second> where it.size <= 4

test "stray readings never cost a visitor who's seen at the place each minute" (
  minutes: [Strays; 3],
) {
  var readings = "0 100,0"
  for minute, strays in minutes {
    for second in strays.sorted() { readings.add("; {60 * minute + second} 100,500") }
    readings.add("; {60 * minute + 60} 100,0")
  }

  matching = walked(readings)
  for wait in 0..matching.steps.size { expect verdicts_of(matching, wait) == [:right] }
}

test "a guide that repeats itself is right only once, and isn't starred" {
  matching = walked(wavering)
  expect played(matching, 0) == [(1, :right), (3, :again), (5, :again)]
  expect verdicts_of(matching, 1) == [:right, :again]
    and verdicts_of(matching, 2) == [:right, :again]
  for wait in 3..=5 { expect verdicts_of(matching, wait) == [:right] }
  for wait in 0..=5 { expect try_wait(matching, :readings(wait)).missed.is_empty() }
  expect starred(matching) == 3
}

test "an announcement is right once more when the visitor has left and come back" {
  matching = walked(there_and_back)
  expect verdicts_of(matching, 0) == [:right, :right]
    and try_wait(matching, :readings(0)).missed.is_empty()
  expect starred(matching) == 0
}

test "neither kind of gap counts as leaving a place" {
  matching = walked(
    each(
      "0 100,0; 10 100,500; 20 100,8; 30 100,14; 40 100,0",
      "0 80,0; 0 144,0; 20 100,8; 30 100,24; 40 100,0",
    )
  )
  expect matching.steps[1].is_split() and played(matching, 0) == [(1, :right), (5, :again)]
}

test "a wrong announcement doesn't make the next one a repeat" {
  matching = walked("0 100,8; 10 100,20; 20 100,500; 30 100,0")
  expect verdicts_of(matching, 0) == [:wrong, :right]
}

test "a late announcement doesn't make the next one a repeat, though the visitor stays" {
  matching = walked("0 100,0; 10 100,500; 70 100,8; 80 100,20; 90 100,14; 100 100,-20; 110 100,0")
  expect verdicts_of(matching, 1) == [:late, :right]
}
