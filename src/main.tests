// These tests run the real main on a fake terminal. Time is simulated, so waiting takes no time.
import sockets { FakeSignals }
import system { FakeDisk, FakeEnv, FakeLog, FakeStdin, FakeStdout }
import unix { FakeTerminal }
import extra/tui
import ./fixtures { file_text }

with Env = FakeEnv.new(),
  Fs, Disk = FakeDisk.new(),
  Log = FakeLog.new(),
  Signals = FakeSignals.new(),
  Stdin = FakeStdin { input: [], stays_open: true },
  Stdout, Console = FakeStdout.new(),
  Terminal = FakeTerminal.new()

test "q quits, and the terminal is put back" {
  // If the q were lost, the program would rightly keep running.
  run_as_written()
  Stdin.after(1s, "\x1b[C")
  Stdin.after(2s, "q")
  expect main() == 0 and Terminal.mode is :normal
  expect last_screen().contains("Reading 2 of 100")
}

test "Ctrl-C isn't a success, with or without the help" {
  run_as_written()
  Stdin.after(1s, each("\x03", "?\x03"))
  expect main() == 130
}

test "Ctrl-L redraws and Ctrl-Z suspends while the help is open, and it stays open" {
  run_as_written()
  (key, times_left_screen) = each(("\x0c", 1), ("\x1a", 2))
  Stdin.after(1s, "?")
  Stdin.after(2s, key)
  Stdin.after(3s, "\x03")
  expect main() == 130
  output = Stdout.out.utf8_lossy()
  expect output.count("Any key closes this") == 2
    and output.count("\x1b[?1049l") == times_left_screen
}

test "the terminal is put back after SIGTERM" {
  run_as_written()  // If the signal were lost, the program would rightly keep running.
  Signals.after(1s, :term)
  _ = main()
  expect Terminal.mode is :normal and Signals.exit_signal == :term
}

test "a missing terminal is reported" {
  Terminal.attached = false
  expect main() == 1 and Log.lines.any(line => line.contains("can't use the terminal"))
}

fn prepare(park: Str, walk: Str, arguments: Str) {
  run_as_written()
  io.save("my.park", park)
  io.save("my.walk", walk)
  Env.arguments = arguments.words().map(word => Text(word))
}

// Plays the output on a terminal emulator, up to where the program leaves the full screen.
fn last_screen() -> Text {
  var pane = tui.Pane.new(80, 24, 0)
  _ = pane.push(Stdout.out.cut_bytes("\x1b[?1049l").0)
  pane.frame(0).text()
}

test "the files that are named are shown" {
  prepare("trail Loop: 0,0 90,0\nplace Pond: 40,0", "0 5,5\n10 15,5", "my.park my.walk")
  Stdin.after(1s, "q")
  expect main() == 0
  expect last_screen().contains("Pond") and last_screen().contains("Reading 1 of 2")
}

// The second reading is too far to walk to, and the third is off the trails. Their gaps are told
// with the reach, which comes from the top speed, and the radius, which comes from the noise.
test "--noise and --top-speed reach the matcher" {
  (options, radius, reach) = each(
    ("", 30, 29),
    ("--noise 7", 21, 29),
    ("--top-speed 18", 30, 54),
    ("--noise 7 --top-speed 18", 21, 54),
  )
  (keys, told) = each(
    ("n", "Gap: no nearby point is within a {reach} m walk"),
    ("nn", "Gap: no trail is within {radius} m,"),
  )
  prepare("trail Long: 0,0 900,0", "0 0,0\n10 500,0\n20 500,99", "my.park my.walk {options}")
  Stdin.after(1s, keys)
  Stdin.after(2s, "q")
  expect main() == 0 and last_screen().contains(told)
}

test "--noise and --top-speed apply to the sample" {
  prepare("", "", "--noise 7 --top-speed 18")
  options = cli.read<Options>("which-trail")
  expect match_walks(options)[0].matching.settings == Settings { noise: 7, top_speed: 18 }
}

test "a bad file is reported before the screen opens" {
  (arguments, message) = each(
    (
      "my.park my.walk",
      "which-trail: my.walk, line 2: this reading is earlier than the one before it",
    ),
    ("my.park none.walk", "no such file"),
    ("my.walk my.park", "my.walk, line 1: expected `trail"),
  )
  prepare("trail Loop: 0,0 90,0", "10 5,5\n0 15,5", arguments)
  expect main() == 1 and Stdout.out.is_empty()
  expect Log.lines.any(line => line.contains(message))
}

test "several walks may follow the park, and are named without their folders" {
  prepare("trail Loop: 0,0 90,0", "0 5,5\n10 15,5", "my.park my.walk may/3/b.walk my.walk")
  io.make_folders("may/3")
  io.save("may/3/b.walk", "0 5,5")
  (keys, title, readings) = each(("q", "Walk 1 of 3: my.walk", 2), (".q", "Walk 2 of 3: b.walk", 1))
  type_slowly(keys)
  expect main() == 0
  expect last_screen().contains(title) and last_screen().contains("Reading 1 of {readings}")
}

fn type_slowly(keys: Str) {
  for index, key in keys.char_list() { Stdin.after(1s * (index + 1), "{key}") }
}

test "of several bad walks, only the first is reported" {
  prepare("trail Loop: 0,0 90,0", "0 5,5", "my.park my.walk bad.walk none.walk")
  io.save("bad.walk", "0 5,5\noops")
  expect main() == 1 and Stdout.out.is_empty()
  expect Log.lines.size == 1 and Log.lines[0].starts_with("which-trail: bad.walk, line 2: expected")
}

test "a park with 2,000 km of trail opens" {
  prepare("trail A: 0,0 2000000,0", "0 0,0", "my.park my.walk")
  Stdin.after(1s, "q")
  expect main() == 0 and last_screen().contains("The live guess is A.")
}

test "a park with more than 2,000 km of trail is a bad file" {
  (park, line) = each(
    ("trail Creek: 500000,4200000 500100,420000 500200,4200000", 1),
    ("trail A: 0,0 2000000,0\ntrail B: 0,0 0,1", 2),
  )
  prepare(park, "0 0,0", "my.park my.walk")
  Stdin.after(1s, "q")
  expect main() == 1 and Stdout.out.is_empty()
  expect Log.lines == [
    "which-trail: my.park, line {line}: a park can have at most 2,000 km of trail, and this trail takes it past that",
  ]
}

test "a park that lays a stretch twice is a bad file, and both trails are named" {
  (name, shown) = each(("Loop", "Loop"), ("滝 Loop", `"滝 Loop"`), ("\x1b[2J", `"\x1b[2J"`))
  park = "trail Creek: 0,0 400,0\ntrail {name}: 0,0 150,0 400,0 400,200\nplace Waterfall: 200,0"
  prepare(park, "0 0,0", "my.park my.walk")
  Stdin.after(1s, "q")
  expect main() == 1 and Stdout.out.is_empty()
  expect Log.lines == [
    "which-trail: my.park, line 2: a stretch of {shown} lies along one of Creek, and they have to list the same corners there",
  ]
}

test "a park with a comment that would move a place is a bad file" {
  prepare("trail Creek: 0,0 400,0\nplace Waterfall: 100,0 # was: 200,0", "0 0,0", "my.park my.walk")
  Stdin.after(1s, "q")
  expect main() == 1 and Stdout.out.is_empty()
  expect Log.lines
    == ["which-trail: my.park, line 2: each trail, place and comment needs its own line"]
}

test "a bad command line is refused" {
  prepare("", "", each("my.park", "--noise 0", "--top-speed fast"))
  expect main() == 2
}

test "--noise 65536 is told the true range" {
  prepare("", "", "--noise 65536")
  expect main() == 2 and Log.lines == ["which-trail: --noise must be 1 to 65535 (see --help)"]
}

test "a number for --noise or --top-speed is accepted, or else told the true range" (drawn: Int) {
  option = each("--noise", "--top-speed")
  number = each(drawn, -1, 0, 1, 65535, 65536)
  prepare("trail Creek: 0,0 8,0", "0 0,0", "my.park my.walk {option} {number}")
  Stdin.after(1s, "q")
  if 1 <= number <= 65535 {
    expect main() == 0
  } else {
    expect main() == 2
    expect Log.lines == ["which-trail: {option} must be 1 to 65535 (see --help)"]
  }
}

fn prepare_two_walks(waterfall_ending: Str = "", second_walk: Str = fixtures.crossing) {
  park = fixtures.three_places(waterfall_ending)
  prepare(park, file_text(fixtures.wavering), "my.park my.walk b.walk")
  io.save("b.walk", file_text(second_walk))
}

// What the program prints once it has left the full screen.
fn printed() -> Text {
  rest = Stdout.out.cut_bytes("\x1b[?1049l").1 else panic("it leaves the full screen")
  rest.utf8_lossy()
}

test "q prints a line for each place whose own wait isn't the file's" {
  (ending, keys, lines) = each(
    ("", "3].q", ""),
    ("", "4]cq", ""),
    ("", "4bq", "place Waterfall: 100,0 wait 3\nplace Bridge: 300.0,1 wait 0\n"),
    ("wait 3", "4bq", "place Bridge: 300.0,1 wait 0\n"),
    ("wait 500", "4]q", ""),
    ("wait 500", "4[q", "place Waterfall: 100,0 wait 499\n"),
    ("wait 500", "4cq", "place Waterfall: 100,0\n"),
  )
  prepare_two_walks(ending)
  files = copy Fs.files
  Stdin.after(1s, keys)
  expect main() == 0 and printed() == lines and Fs.files == files
}

test "q prints a wait in seconds with its s" {
  (wait, keys, lines) = each(
    ("21s", "4[q", "place Waterfall: 100,0 wait 20s\n"),
    ("21s", "4[]q", ""),
    ("21s", "4cq", "place Waterfall: 100,0\n"),
    ("30s", "4bq", ""),
    ("12s", "4bq", "place Waterfall: 100,0 wait 3\n"),
    ("100s", "4]q", ""),
    ("100s", "4[q", "place Waterfall: 100,0 wait 99s\n"),
  )
  prepare_two_walks("wait {wait}", fixtures.slow_flip())
  Stdin.after(1s, keys)
  expect main() == 0 and printed() == lines
}

test "0s isn't the same own wait as 0" {
  park = fixtures.three_places()
    .replace("300.0,1", "300.0,1 wait 0s")
    .replace("Bench: 20,20", "Bench: 20,20 wait 5s")
  prepare(park, file_text(fixtures.crossing), "my.park my.walk")
  (keys, lines) = each(("4bq", ""), ("4\x1b[Bc][q", "place Bridge: 300.0,1 wait 0\n"))
  Stdin.after(1s, keys)
  expect main() == 0 and printed() == lines
}

test "q prints a line for each listing of a place that's listed twice" {
  park = "{fixtures.creek}; place Waterfall: 100,0; place Waterfall: 100,0 wait 1"
  prepare(file_text(park), "0 100,0\n10 100,0", "my.park my.walk")
  Stdin.after(1s, "4bq")
  expect main() == 0 and printed() == "place Waterfall: 100,0 wait 0\n".repeat(2)
}

test "q prints the sample's changed lines" {
  run_as_written()
  Stdin.after(1s, "4bq")
  expect main() == 0
  expect printed().lines() == [
    "place Waterfall: 188,8 wait 3",
    "place Lookout: 190,170 wait 0",
    "place Old Quarry: 304,90 wait 0",
  ]
}

test "Ctrl-C and a signal print no lines" {
  prepare_two_walks()
  Stdin.after(1s, "4b")
  if each(true, false) { Stdin.after(2s, "\x03") } else { Signals.after(2s, :term) }
  expect main() == 130 and printed() == ""
}

test "a park with a bad wait is a bad file" {
  wait = each("", "-1", "1.5", "3 4", "s", "30 s", "30S", "1.5s", "-1s", "2m")
  prepare_two_walks("wait {wait}")
  expect main() == 1 and Stdout.out.is_empty()
  expect Log.lines == [
    "which-trail: my.park, line 3: a place's position can only be followed by `wait N` (readings) or `wait Ns` (seconds), with a whole number from 0",
  ]
}
