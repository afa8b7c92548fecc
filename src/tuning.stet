// The waits that are chosen, and how each wait does over all the walks.
import ./counts { Counts }
import ./guide { Replay, Trial }
import ./matching { duration }
import ./park { Park, Wait }
import ./verdicts { Announcement }
import ./visits { Ranges }
import ./walks { Walk }

// The list of waits goes this far at first, and grows to `waits_ahead` beyond the chosen one.
const last_opening_wait = 60
const waits_ahead = 8

// What happens if every place has the same wait: each walk's trial, and each place's totals.
type Outcome { trials: List<Trial>, by_place: List<Counts> }
  claim every place, total in @by_place { total.adds_up(@trials, place) }

pub type Tuning {
  // This is copied at every key, so what's large is shared.
  replays: Frozen<List<Replay>>,
  tried: Map<Wait, Frozen<Outcome>> = Map(),
  // With any longer wait, in readings or in seconds, no walk announces anything.
  pub readonly longest_readings: Size,
  longest_seconds: Int,
  // How many waits are listed, from 0 up.
  pub readonly listed: Size = 1,
  pub readonly common: Size = 0,
  // Each place's own wait, or none if it follows the common one.
  pub readonly own: List<Wait?>,
}
  claim @common < @listed

pub fn Tuning.new(area: Park, walks: [Walk]) -> Tuning {
  ranges = Frozen.of(Ranges(area))
  var tuning = Tuning {
    replays: Frozen.of(walks.map(walk => Replay(walk, ranges))),
    own: area.places.map(place => place.wait),
    longest_readings: walks.map(walk => walk.matching.steps.size - 1).max()
      else panic("there's a walk"),
    longest_seconds: walks.map(walk => duration(walk.matching.steps)).max()
      else panic("there's a walk"),
  }

  tuning.set_common(0)
  for place in area.places { tuning.try_wait(place.wait else continue) }
  tuning
}

// Stops at 0 and at the longest wait.
pub fn Tuning.set_common(edit self, wait: Int) {
  common = wait.clamp(0, @longest_readings)
  last = min(max(common + waits_ahead, last_opening_wait), @longest_readings)
  for listed in 0..=last { @try_wait(:readings(listed)) }
  (@common, @listed) = (common, max(@listed, last + 1))
}

pub fn Tuning.set_own(edit self, place: Size, own: Wait?) {
  // Every other place keeps its wait, and all that happens at that wait.
  claim @common == old @common and @own.size == (old @own).size
  claim every other, wait in @own {
    wait == if other == place { own } else { (old @own)[other] }
  }

  claim every wait, outcome in old @tried { identical(@tried.get(wait), some(outcome)) }

  if own is some(wait) { @try_wait(wait) }
  @own[place] = own
}

pub fn Tuning.shorten(edit self, place: Size) {
  match @wait_of(place) {
    :readings(count) => if count > 0 { @set_own(place, :readings(count - 1)) }
    :seconds(seconds) => if seconds > 0 { @set_own(place, :seconds(seconds - 1)) }
  }
}

pub fn Tuning.lengthen(edit self, place: Size) {
  match @wait_of(place) {
    :readings(count) => if count < @longest_readings { @set_own(place, :readings(count + 1)) }
    :seconds(seconds) => if seconds < @longest_seconds { @set_own(place, :seconds(seconds + 1)) }
  }
}

// Gives each place its best wait as its own, unless it has one in seconds that does as well.
pub fn Tuning.take_best(edit self) {
  // No listed wait, given to every place, would have fewer faults.
  claim every wait in 0..@listed {
    range_list(0, @own.size).sum(place => @present_faults(place))
      <= range_list(0, @own.size).sum(place => listed_faults(@tried, place, wait))
  }

  for place in 0..@own.size {
    invariant every done in 0..place {
      every wait in 0..@listed { @present_faults(done) <= listed_faults(@tried, done, wait) }
    }

    @own[place] = @best_own(place)
  }
}

fn Tuning.best_own(self, place: Size) -> Wait? {
  claim every wait in 0..@listed {
    faults_at(@tried, place, result else :readings(@common)) <= listed_faults(@tried, place, wait)
  }

  // A wait in seconds is given up only if some listed wait has fewer faults.
  claim if @own[place] is some(own) and own is :seconds(_) and result != own {
    any wait in 0..@listed {
      listed_faults(@tried, place, wait) < faults_at(@tried, place, own)
    }
  }

  present = @wait_of(place)
  faults = @counts_at(place, present).faults()
  best = @best(place) else {
    // No listed wait has a fault, and the common wait is one of them.
    prove listed_faults(@tried, place, @common) == 0
    return if faults == 0 { @own[place] } else { none }
  }

  is_kept = present is :seconds(_) and faults <= @counts_at(place, :readings(best)).faults()
  if is_kept { present } else { :readings(best) }
}

spec fn faults_at(tried: Map<Wait, Frozen<Outcome>>, place: Int, wait: Wait) -> Int {
  outcome = tried.get(wait) else return 0
  total = outcome.by_place.get(place) else return 0
  total.wrong + total.late + total.again + total.missed
}

spec fn listed_faults(tried: Map<Wait, Frozen<Outcome>>, place: Int, readings: Size) -> Int {
  faults_at(tried, place, :readings(readings))
}

spec fn Tuning.present_faults(self, place: Int) -> Int {
  own = @own.get(place) else return 0
  faults_at(@tried, place, own else :readings(@common))
}

pub fn Tuning.wait_of(self, place: Size) -> Wait { @wait_under(place, @common) }

// A place's own wait, or else this common one. The claims spell that out for themselves.
fn Tuning.wait_under(self, place: Size, common: Size) -> Wait { @own[place] else :readings(common) }

fn Tuning.try_wait(edit self, wait: Wait) {
  if @tried.has(wait) { return }
  trials = @replays.value.map(replay => replay.try_wait(wait))
  by_place = counts.by_place(trials, @own.size)
  @tried[wait] = Frozen.of(Outcome { trials, by_place })
}

fn Tuning.outcome(self, wait: Wait) -> read Frozen<Outcome> {
  @tried.get(wait) else panic("a wait is tried before it's listed or chosen")
}

// What the guide announces and misses on one walk, with each place at its wait.
pub fn Tuning.trial(self, walk: Size) -> Trial {
  // Whether a place is announced, and its verdict, go by its wait and no other's.
  claim every said: Announcement {
    if said.place < @own.size {
      result.announcements.has(said)
        == @is_heard(said, walk, @own[said.place] else :readings(@common))
    }
  }

  waits = List.filled_by(@own.size, place => @wait_of(place))
  var announcements = List<Announcement>()
  distinct = Set.of(waits).keys()
  for done, wait in distinct {
    invariant every said: Announcement {
      announcements.has(said)
        == (waits.get(said.place) is some(its)
          and distinct[..done].has(its)
          and @is_heard(said, walk, its))
    }

    announcements += @outcome(wait).trials[walk].announcements
      .filter(said => waits[said.place] == wait)
  }

  @replays.value[walk].trial_of(announcements)
}

// Whether an announcement plays on a walk, if every place has this wait.
spec fn Tuning.is_heard(self, said: Announcement, walk: Size, wait: Wait) -> Bool {
  @tried.get(wait) is some(outcome)
    and outcome.trials.get(walk) is some(trial)
    and trial.announcements.has(said)
}

// The walk and the reading of a place's next fault after these. The search goes through the later
// walks and round from the first, as far as the reading where it began.
pub fn Tuning.next_fault(self, place: Size, walk: Size, reading: Size) -> (Size, Size)? {
  trials = @outcome(@wait_of(place)).trials
  for ahead in 0..=trials.size {
    index = (walk + ahead) % trials.size
    faults = trials[index].faults_of(place).filter(fault => ahead > 0 or fault > reading)
    if faults.min() is some(first) { return (index, first) }
  }

  none
}

// A place's counts over all the walks. The wait has to be its present one, or a listed one.
pub fn Tuning.counts_at(self, place: Size, wait: Wait) -> Counts { @outcome(wait).by_place[place] }

// The counts with each listed wait as the common one.
pub fn Tuning.totals(self) -> List<Counts> {
  List.filled_by(@listed, common => {
    counts.total(List.filled_by(@own.size, place => @counts_at(place, @wait_under(place, common))))
  })
}

// The listed wait that's best for a place alone, or none if none of them has anything to count.
pub fn Tuning.best(self, place: Size) -> Size? {
  claim if result is some(best) {
    best < @listed and every wait in 0..@listed {
      listed_faults(@tried, place, best) <= listed_faults(@tried, place, wait)
    }
  }

  claim if result is none {
    every wait in 0..@listed { listed_faults(@tried, place, wait) == 0 }
  }

  by_wait = List.filled_by(@listed, wait => @counts_at(place, :readings(wait)))
  if by_wait.all(total => total == Counts {}) { none } else { counts.best_wait(by_wait) }
}
