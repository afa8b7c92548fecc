// The chosen wait, and how each wait does over all the walks.
import ./counts { Counts }
import ./guide { Ranges, Replay, Trial }
import ./matching { Matching }
import ./park { Park }

// The list of waits goes this far at first, and grows to `waits_ahead` beyond the chosen one.
const last_opening_wait = 60
const waits_ahead = 8

// What happens if every place has the same wait: each walk's trial, and each place's totals.
type Outcome { trials: List<Trial>, by_place: List<Counts> }

pub type Tuning {
  // This is copied at every key, so what's large is shared.
  replays: Frozen<List<Replay>>,
  tried: Map<Size, Frozen<Outcome>> = Map(),
  place_count: Size,
  // With any longer wait, no walk announces anything.
  pub readonly longest: Size,
  // How many waits are listed, from 0 up.
  pub readonly listed: Size = 0,
  // How many readings an announcement waits for.
  pub readonly common: Size = 0,
}

pub fn Tuning.new(area: Park, walks: [Frozen<Matching>]) -> Tuning {
  ranges = Frozen.of(Ranges(area))
  var tuning = Tuning {
    replays: Frozen.of(walks.map(walk => Replay(walk, ranges))),
    place_count: area.places.size,
    longest: walks.map(walk => walk.steps.size - 1).max() else panic("there's a walk"),
  }

  tuning.set_common(0)
  tuning
}

// Stops at 0 and at the longest wait.
pub fn Tuning.set_common(edit self, wait: Int) {
  common = wait.clamp(0, @longest)
  last = min(max(common + waits_ahead, last_opening_wait), @longest)
  for unlisted in @listed..last + 1 { @try_wait(unlisted) }
  (@common, @listed) = (common, max(@listed, last + 1))
}

fn Tuning.try_wait(edit self, wait: Size) {
  trials = @replays.value.map(replay => replay.try_wait(wait))
  by_place = counts.by_place(trials, @place_count)
  @tried[wait] = Frozen.of(Outcome { trials, by_place })
}

fn Tuning.outcome(self, wait: Size) -> read Frozen<Outcome> {
  @tried.get(wait) else panic("a wait is tried before it's listed or chosen")
}

// What the guide announces and misses on one walk.
pub fn Tuning.trial(self, walk: Size) -> Trial { @outcome(@common).trials[walk] }

// The counts of each listed wait.
pub fn Tuning.totals(self) -> List<Counts> {
  List.filled_by(@listed, wait => counts.total(@outcome(wait).by_place))
}
