// The park and the walk that are shown when no files are named.
import ./formats
import ./matching { Matching, Settings }

const park_file: [u8] = embed "../samples/alder-falls.park"
const walk_file: [u8] = embed "../samples/ridge.walk"

pub fn matched(settings: Settings) -> Matching {
  Matching(
    Frozen.of(formats.parse_park(park_file.utf8_lossy())),
    settings,
    formats.parse_walk(walk_file.utf8_lossy()),
  ) catch _ {
    panic("the sample files are valid")
  }
}
