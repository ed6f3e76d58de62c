// Turns the readings from a cord on a barbell into repetitions and sets.

// A panic would abort the trainer's program.
must not panic

part src/specs/tracker

import ./src/attempt { Lift, Outcome, Verdict, lowered_mm }
import ./src/cord { Cord, Distance, Mount, Reading, max_length_mm }
import ./src/day {
  DaySummary, Load, SetLog, SetReport, agrees_with_lifts, are_rightly_carried, carry, total_of,
}
import ./src/day_range { DayRange, is_range_of }
import ./src/judge { Exercise, Judge, fits_range, is_within_reach }
import ./src/motion { Motion, Phase }
import ./src/refusal { Refusal }
import ./src/report { Repetition, Summary, are_rightly_compared, describes_later }

pub data Setup {
  exercise: Exercise,
  mount: Mount = :below,

  // The loss of speed that counts as fatigue, from 1 to 100. Most trainers use 20.
  loss_limit_percent: Int = 20,

  // The client's usual range of movement, if it's known. It counts as one full repetition toward
  // the day's range, so that a short first attempt is recognized.
  usual_range_mm: Int? = none,

  // A set that's given no load has that of the set before it.
  carries_loads: Bool = false,
}

// Follows one client through the day's sets of one exercise.
pub type Tracker {
  setup: Setup,
  range: DayRange,
  set: OpenSet? = none,
  day: List<SetLog> = [],  // Each set that has begun, including one that's under way.
}
  claim @set is none or not @day.is_empty()
  claim if @set is some(set) {
    (set.judge is :from_top(_)) == (@setup.exercise is :squat | :bench_press)
  }

  // Each report has its own number, and its loss is from the fastest full repetition before it.
  claim every log in @day {
    are_rightly_compared(log.reported, @setup.loss_limit_percent)
  }
  claim are_rightly_carried(@day, @setup.carries_loads)
  claim every method { @setup == old @setup }

type OpenSet { cord: Cord, motion: Motion, judge: Judge }

export fn Tracker.new(setup: Setup) -> Tracker fails Refusal {
  claim succeeds
    == (1 <= setup.loss_limit_percent <= 100 and 100 <= (setup.usual_range_mm else 100) <= 10_000)
  claim if succeeds { result.setup == setup and result.day.is_empty() }
  claim if succeeds {
    result.range.full_lifts == if setup.usual_range_mm is some(usual) { [usual] } else { [] }
  }

  claim if succeeds { result.longest_range() == (setup.usual_range_mm else 0) }

  if not 1 <= setup.loss_limit_percent <= 100 { fail :bad_loss_limit }

  var range = DayRange.new()
  if setup.usual_range_mm is some(usual) {
    if not lowered_mm <= usual <= max_length_mm { fail :bad_range }
    range.learn(usual)
  }

  Tracker { setup, range }
}

// Begins a set, which gets the next number, from 1. The reading has to be of the bar at rest, in
// the rack or on the floor.
export fn Tracker.begin_set(edit self, at_rest: Reading) fails Refusal {
  claim succeeds == (old @set is none and at_rest.is_in_range())
  claim if fails { identical(self, old self) } else { @has_added_set(old self) }
  claim if succeeds { @last_reading() == at_rest }
  claim identical(@range, old @range)
  claim if succeeds and @setup.exercise is not :deadlift { @is_at_rack(old @setup, at_rest) }

  if @set is not none { fail :set_under_way }
  zeroed = Cord.new(@setup.mount, at_rest)
  @set = OpenSet {
    cord: zeroed,
    motion: Motion.new(zeroed.latest),
    judge: Judge.new(@setup.exercise),
  }

  @day.push(SetLog { load_g: if @setup.carries_loads { @day.last()?.load_g } else { none } })
}

// Takes the next reading, and returns the repetition that has just ended, if any. Push at least 25
// readings a second, even while the bar is still.
export fn Tracker.push(edit self, reading: Reading) -> Repetition? fails Refusal {
  claim if fails { identical(self, old self) } else { @has_logged(old self, result) }
  claim if succeeds { @has_ranged(old self, result) }

  // An impossible reading is refused, and a sound one is taken.
  claim match (old self).last_reading() {
    some(last) => if succeeds {
      reading.could_follow(last)
    } else {
      not reading.is_sound_after(last)
    }
    none => fails
  }

  claim if succeeds { @last_reading() == reading }

  // A time that's too far ahead has its own refusal, unless the reading is out of range.
  claim if (old self).last_reading() is some(last) {
    (fails :too_late) == (reading.is_in_range() and reading.time_us - last.time_us > 60_000_000)
  }

  // Nothing is reported for as long as the bar stays near the rack.
  claim every setup: Setup {
    every at_rest: Reading {
      if (old self).is_at_rack(setup, at_rest) and is_near_rack(setup, at_rest, reading) {
        @is_at_rack(setup, at_rest) and (fails or result is none)
      }
    }
  }

  // A press's first rise from the hooks is never reported, and doesn't begin an attempt.
  claim if succeeds and (old self).has_nothing_open() {
    if (old self).phase() is not :lifting or (old self).is_on_hooks() {
      result is none and @has_nothing_open()
    }
  }

  // Even later in the set, no rise from the hooks is a squat or a bench press.
  claim if succeeds and result is some(rep) and @setup.exercise is :squat | :bench_press {
    rep.bottom_mm < -30
  }

  // After a lift is reported, the bar has to be lowered before another can be.
  claim if succeeds and (old self).phase() is not :lowering {
    if (old self).awaits_lowering() {
      result is none and @awaits_lowering()
    } else {
      result is none or @awaits_lowering()
    }
  }

  // A lift that's under way is reported once, and a sag neither ends it nor makes it fail.
  claim every lift: Lift {
    if succeeds and (old self).stays_in(lift, reading) { @has_followed(old self, lift, result) }
  }

  edit set = @set else fail :no_set
  verdict = try set.follow(reading, @range.distance())
  @record(verdict)
}

// Ends the set, and returns its last repetition if that was still open. Call it once the bar is put
// down, and before the cord is unclipped.
export fn Tracker.end_set(edit self) -> Repetition? fails Refusal {
  claim fails == (old @set is none)
  claim if fails { identical(self, old self) } else { @has_logged(old self, result) }
  claim if succeeds { @has_ranged(old self, result) }
  claim every setup: Setup {
    every at_rest: Reading {
      if (old self).is_at_rack(setup, at_rest) { succeeds and result is none }
    }
  }

  claim if succeeds and result is some(rep) and @setup.exercise is :squat | :bench_press {
    rep.bottom_mm < -30
  }

  // A press's first rise from the hooks is never reported, even if the set ends during it.
  claim if succeeds and (old self).has_nothing_open() {
    if (old self).phase() is not :lifting or (old self).is_on_hooks() { result is none }
  }

  claim if (old self).awaits_lowering() and (old self).phase() is not :lowering {
    succeeds and result is none
  }

  claim every lift: Lift {
    if (old self).has_counted(lift) { succeeds and result is none }
  }

  claim every lift: Lift {
    if (old self).owes_report_of(lift) { succeeds and result?.bottom_mm == lift.bottom }
  }

  var set = @set.take() else fail :no_set
  @record(try set.last_verdict(@range.distance()))
}

// Sums up what `push` and `end_set` have returned since the latest set began.
export fn Tracker.summary(self) -> Summary {
  claim result.full == @reported().count(rep => rep.outcome is :full)
  claim result.partial == @reported().count(rep => rep.outcome is :partial)
  claim result.failed == @reported().count(rep => rep.outcome is :failed)
  claim result.stalled == @reported().count(rep => rep.stall_us > 0)
  claim result.bounced == @reported().count(rep => rep.is_bounced)
  claim result.full + result.partial + result.failed == @reported().size

  // The best speed is that of a full repetition with no gap, and no other one of those is faster.
  claim (result.slowdown is none) == @reported().all(rep => rep.outcome is not :full or rep.has_gap)
  claim if result.slowdown is some(found) {
    any rep in @reported() {
      rep.outcome is :full
        and not rep.has_gap
        and rep.number == found.best_number
        and rep.mean_speed_mm_s == found.best_speed_mm_s
    }
  }

  claim if result.slowdown is some(found) {
    every rep in @reported() {
      if rep.outcome is :full and not rep.has_gap { rep.mean_speed_mm_s <= found.best_speed_mm_s }
    }
  }

  // The rest of the slowdown is about those that came after the best, and agrees with their
  // reports.
  claim if result.slowdown is some(found) { describes_later(found, @reported()) }

  Summary.new(@reported(), @setup.loss_limit_percent)
}

// Gives or corrects a set's load, in grams, during the set or later. If loads are carried, the
// later sets get it too, up to the next that was given its own.
export fn Tracker.give_load(edit self, number: Int, load_g: Int) fails Refusal {
  claim (fails :bad_set_number) == not 1 <= number <= old @day.size
  claim (fails :bad_load) == (1 <= number <= old @day.size and not 1000 <= load_g <= 1_000_000)
  claim succeeds == (1 <= number <= old @day.size and 1000 <= load_g <= 1_000_000)
  claim if fails { identical(self, old self) } else { @has_loaded(old self, number, load_g) }

  at = @index_of_set(number)
  load = Load.of(load_g) else fail :bad_load
  @day[at].load_g = load
  @day[at].is_load_given = true
  if @setup.carries_loads { carry(load, edit @day[at + 1..]) }
}

// Reads any of the day's sets by its number. The answer is live for the set under way.
export fn Tracker.read_set(self, number: Int) -> SetReport fails Refusal {
  claim if 1 <= number <= @day.size { succeeds } else { fails :bad_set_number }
  claim if succeeds { result.load_g == @day[number - 1].load_g }
  claim if succeeds {
    result.is_load_carried == (result.load_g is not none and @load_given_to(number) is none)
  }

  claim if succeeds {
    result.summary == Summary.new(@day[number - 1].reported, @setup.loss_limit_percent)
  }

  claim if succeeds {
    result.is_rightly_compared(@day[number - 1], @day[..number - 1], @setup.loss_limit_percent)
  }

  at = @index_of_set(number)
  SetReport.new(@day[at], @day[..at], @setup.loss_limit_percent)
}

// Sums up all the day's sets, including the one under way.
export fn Tracker.day_summary(self) -> DaySummary {
  claim result.is_of(@day)
  claim if result.estimate_g is some(grams) { agrees_with_lifts(grams, @day) }

  DaySummary.new(@day, @setup.exercise)
}

// Returns what the bar is doing now.
export fn Tracker.phase(self) -> Phase { @set?.motion.phase else :paused }

// Returns the day's range of movement, or none until the setup's usual range or a full repetition
// has given it. It never falls below 95% of the longest that it has been.
export fn Tracker.range_mm(self) -> Distance? {
  claim is_range_of(result, @range.full_lifts, @range.peak)

  @range.distance()
}

fn Tracker.index_of_set(self, number: Int) -> Size fails Refusal {
  if not 1 <= number <= @day.size { fail :bad_set_number }
  number - 1
}

// Returns what has been reported since the latest set began.
fn Tracker.reported(self) -> [Repetition] {
  latest = @day.last() else return []
  latest.reported
}

fn Tracker.record(edit self, verdict: Verdict) -> Repetition {
  proved require not verdict.is_only_bounce() and not @day.is_empty()

  repetition = Repetition.new(verdict, @reported(), @setup.loss_limit_percent)
  if repetition.outcome is :full { @range.learn(repetition.range_mm) }
  @day[@day.size - 1].reported.push(repetition)
  repetition
}

fn OpenSet.follow(edit self, reading: Reading, range: Distance?) -> Verdict? {
  point = @cord.locate(reading)
  if @motion.follow(point) is some(stroke) { return @judge.judge(stroke, range) }
  if @motion.is_parked() { @judge.abandon(point, range) } else { none }
}

fn OpenSet.last_verdict(edit self, range: Distance?) -> Verdict? {
  if @motion.stroke_so_far() is some(stroke) and @judge.judge(stroke, range) is some(verdict) {
    return verdict
  }

  @judge.abandon(@cord.latest, range)
}
