// which-trail [PARK WALK...]
//
// Steps through a walk's noisy readings on a park's trail map.
import cli
import io
import screen_io { ScreenIo }
import terminal
import extra/term_ui as ui
import ./app { App }
import ./formats
import ./matching { Matching, SettingValue, Settings }
import ./sample
import ./view
import ./walks { Walk }

// Steps a walk's noisy readings onto a park's trails. With no files, it shows a sample.
data Options {
  park: cli.File?,                                  // the trails and places
  walks: List<cli.File>,                            // the readings, with a file for each walk
  noise: SettingValue = Settings {}.noise,          // how far a reading typically strays
  top_speed: SettingValue = Settings {}.top_speed,  // the fastest that the visitor can go
} where (park is none) == walks.is_empty(), "name both a park and a walk, or neither"

Options is cli.Cli {
  park as "PARK"
  walks as "WALK"
  noise as "--noise METERS"
  top_speed as "--top-speed KMH"
}

type BadFile { message: LogLine }

fn load<T: Owned>(file: cli.File, parse: fn(Str) -> T fails formats.Mistake) -> T {
  text = io.read_text(file.path()) catch e { fail BadFile { message: "{e}" } }
  parse(text) catch mistake {
    reason = mistake.problem.message()
    line = mistake.line else fail BadFile { message: "{file}: {reason}" }
    fail BadFile { message: "{file}, line {line}: {reason}" }
  }
}

fn match_walks(options: Options) -> List<Walk> {
  settings = Settings { noise: options.noise, top_speed: options.top_speed }
  park = options.park else return [Walk("sample", sample.matched(settings))]
  area = Frozen.of(load(park, formats.parse_park))

  // Matching takes much longer than reading, so a bad file is found before any of it.
  loaded = options.walks.map(file => (name_of(file), load(file, formats.parse_walk)))
  loaded.map(((name, readings)) => Walk(name, Matching(area, settings, readings)))
}

fn name_of(file: cli.File) -> Text { file.text().cut_last('/').1 else file.text() }

// How long the program has to finish after a signal such as SIGTERM.
const time_to_stop = 5s

// Takes over the terminal, runs the view until it ends, and then puts the terminal back.
fn run_on_screen(edit app: App) -> ui.Ending {
  (ending, received) = terminal.full_screen(time_to_stop, screen => with ScreenIo = screen.io() {
    ui.run(
      edit app,
      ui.Options { uses_mouse: false },
      (edit draft, edit provider) => with ui.View = edit provider { view.show(edit draft) },
    )
  })

  // If a signal stopped the program, it exits by that signal once main has returned.
  signal = received else return ending
  Signals.exit_with_signal(signal)
  :interrupted
}

fn main() -> u8 {
  options = cli.read<Options>("which-trail") catch e { return cli.report(e) }
  walks = match_walks(options) catch e { return io.report(1, "which-trail: {e.message}") }
  var app = App(walks)
  ending = run_on_screen(edit app) catch e {
    return io.report(1, "which-trail: can't use the terminal: {e}")
  }

  match ending {
    :quit => {
      for line in app.changed_lines() { Console.print(line) }
      0
    }
    :interrupted => 130  // as a shell reports Ctrl-C
  }
}
