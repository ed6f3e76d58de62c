// Turns the readings from a cord on a barbell into repetitions and sets.

// A panic would abort the trainer's program.
must not panic

import ./src/attempt { Verdict, lowered_mm }
import ./src/cord { Cord, Distance, Mount, Reading, max_length_mm }
import ./src/day_range { DayRange }
import ./src/judge { Exercise, Judge }
import ./src/motion { Motion, Phase }
import ./src/refusal { Refusal }
import ./src/report { Repetition, Summary }

pub data Setup {
  exercise: Exercise,
  mount: Mount = :below,

  // The loss of speed that counts as fatigue, from 1 to 100. Most trainers use 20.
  loss_limit_percent: Int = 20,

  // The client's usual range of movement, if it's known. It counts as one full repetition toward
  // the day's range, so that a short first attempt is recognized.
  usual_range_mm: Int? = none,
}

// Follows one client through the day's sets of one exercise.
pub type Tracker {
  setup: Setup,
  range: DayRange,
  set: OpenSet? = none,
  reported: List<Repetition> = [],  // Since the latest set began.
}

type OpenSet { cord: Cord, motion: Motion, judge: Judge }

export fn Tracker.new(setup: Setup) -> Tracker fails Refusal {
  if not 1 <= setup.loss_limit_percent <= 100 { fail :bad_loss_limit }

  var range = DayRange.new()
  if setup.usual_range_mm is some(usual) {
    if not lowered_mm <= usual <= max_length_mm { fail :bad_range }
    range.learn(usual)
  }

  Tracker { setup, range }
}

// Begins a set. The reading has to be of the bar at rest, in the rack or on the floor.
export fn Tracker.begin_set(edit self, at_rest: Reading) fails Refusal {
  claim if fails { identical(self, old self) } else { @reported.is_empty() }

  if @set is not none { fail :set_under_way }
  zeroed = Cord.new(@setup.mount, at_rest)
  @set = OpenSet {
    cord: zeroed,
    motion: Motion.new(zeroed.latest),
    judge: Judge.new(@setup.exercise),
  }

  @reported.clear()
}

// Takes the next reading, and returns the repetition that has just ended, if any. Push at least 25
// readings a second, even while the bar is still.
export fn Tracker.push(edit self, reading: Reading) -> Repetition? fails Refusal {
  claim if fails { identical(self, old self) } else { @reported == with_new(old @reported, result) }

  edit set = @set else fail :no_set
  verdict = try set.follow(reading, @range.distance())
  @record(verdict)
}

// Ends the set, and returns its last repetition if that was still open. Call it once the bar is put
// down, and before the cord is unclipped.
export fn Tracker.end_set(edit self) -> Repetition? fails Refusal {
  claim fails == (old @set is none)
  claim if fails { identical(self, old self) } else { @reported == with_new(old @reported, result) }

  var set = @set.take() else fail :no_set
  @record(try set.last_verdict(@range.distance()))
}

// Sums up what `push` and `end_set` have returned since the latest set began.
export fn Tracker.summary(self) -> Summary {
  claim result.full == @reported.count(rep => rep.outcome is :full)
  claim result.partial == @reported.count(rep => rep.outcome is :partial)
  claim result.failed == @reported.count(rep => rep.outcome is :failed)
  claim result.full + result.partial + result.failed == @reported.size

  // The best speed is that of a full repetition with no gap, and no other one of those is faster.
  claim (result.slowdown is none) == @reported.all(rep => rep.outcome is not :full or rep.has_gap)
  claim if result.slowdown is some(found) {
    any rep in @reported {
      rep.outcome is :full
        and not rep.has_gap
        and rep.number == found.best_number
        and rep.mean_speed_mm_s == found.best_speed_mm_s
    }
  }

  claim if result.slowdown is some(found) {
    every rep in @reported {
      if rep.outcome is :full and not rep.has_gap { rep.mean_speed_mm_s <= found.best_speed_mm_s }
    }
  }

  Summary.new(@reported, @setup.loss_limit_percent)
}

// Returns what the bar is doing now.
export fn Tracker.phase(self) -> Phase { @set?.motion.phase else :paused }

// Returns the day's range of movement, once a full repetition has shown it.
export fn Tracker.range_mm(self) -> Distance? { @range.distance() }

fn Tracker.record(edit self, verdict: Verdict) -> Repetition {
  repetition = Repetition.new(verdict, @reported, @setup.loss_limit_percent)
  if repetition.outcome is :full { @range.learn(repetition.range_mm) }
  @reported.push(repetition)
  repetition
}

fn OpenSet.follow(edit self, reading: Reading, range: Distance?) -> Verdict? {
  point = @cord.locate(reading)
  if @motion.follow(point) is some(stroke) { return @judge.judge(stroke, range) }
  if @motion.is_parked() { @judge.abandon(point, range) } else { none }
}

fn OpenSet.last_verdict(edit self, range: Distance?) -> Verdict? {
  if @motion.stroke_so_far() is some(stroke) and @judge.judge(stroke, range) is some(verdict) {
    return verdict
  }

  @judge.abandon(@cord.latest, range)
}

spec fn with_new(reported: [Repetition], returned: Repetition?) -> [Repetition] {
  if returned is some(rep) { reported + [rep] } else { reported }
}
