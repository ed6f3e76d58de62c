// Keeps the day's sets, and says what the trainer is told about them.

import ./attempt { Outcome }
import ./cord { Speed }
import ./estimate { Best, estimate }
import ./fatigue { Percent, loss, percent_slower }
import ./judge { Exercise }
import ./report { Repetition, Summary, best_speed }

// The grams on the bar.
pub type Load = Int where 1000 <= it <= 1_000_000

// All that's kept of a set. The rest is worked out when it's read, so a load can be corrected.
pub data SetLog {
  load_g: Load? = none,
  is_load_given: Bool = false,  // Otherwise any load that it has was carried.
  reported: List<Repetition> = [],
}

fn SetLog.best(self) -> Speed? { best_speed(@reported) }

fn SetLog.count(self, outcome: Outcome) -> Size { @reported.count(rep => rep.outcome == outcome) }

// Carries a load into the sets that follow its own, until it meets one that was given a load.
pub fn carry(load_g: Load, edit later: [SetLog]) {
  for edit set in later {
    if set.is_load_given { return }
    set.load_g = load_g
  }
}

// One of the day's sets.
pub data SetReport {
  load_g: Load?,  // There is none until it's given or carried.
  summary: Summary,

  // How much slower its best was than the fastest best among the earlier sets of exactly its load.
  // There is none without a load, a best and such an earlier best.
  speed_loss_percent: Percent?,
  is_tired: Bool,         // That loss has reached the setup's limit.
  is_load_carried: Bool,  // It has a load, which came from the set before it.
}

// Describes the set that comes after `earlier`.
pub fn SetReport.new(set: SetLog, earlier: [SetLog], loss_limit: Int) -> SetReport {
  claim result.is_rightly_compared(set, earlier, loss_limit)

  lost = set.loss_from(earlier)
  SetReport {
    load_g: set.load_g,
    summary: Summary.new(set.reported, loss_limit),
    speed_loss_percent: lost,
    is_tired: lost is some(percent) and percent >= loss_limit,
    is_load_carried: set.load_g is not none and not set.is_load_given,
  }
}

fn SetLog.loss_from(self, earlier: [SetLog]) -> Percent? {
  fastest = try fastest_at(try @load_g, earlier)
  loss(try @best(), fastest)
}

fn fastest_at(load_g: Load, sets: [SetLog]) -> Speed? {
  claim if result is some(speed) {
    is_fastest_at(load_g, speed, sets)
  } else {
    not has_best_at(load_g, sets)
  }

  sets.filter_map(set => if set.load_g == load_g { set.best() } else { none }).max()
}

// Sums up the attempts that have been reported in all the day's sets.
pub data DaySummary {
  sets: Int,
  full: Int,
  partial: Int,
  failed: Int,

  // Each set's load times its full repetitions. There is none only if that's past 64 bits, which
  // takes over nine million million repetitions.
  volume_g: Int?,
  sets_without_load: Int,  // How many have an attempt but no load, and so aren't in the volume.
  heaviest_g: Load?,       // The heaviest load with a full repetition, if any.

  // Her one-repetition maximum, if there's an estimate. It needs lifts made as fast as she can.
  estimate_g: Int?,
}

pub fn DaySummary.new(sets: [SetLog], exercise: Exercise) -> DaySummary {
  claim result.is_of(sets)
  claim if result.estimate_g is some(grams) { agrees_with_lifts(grams, sets) }

  outcomes = all_outcomes(sets)
  heaviest_g = loads_with(:full, sets).max()
  DaySummary {
    sets: sets.size,
    full: outcomes.count(outcome => outcome is :full),
    partial: outcomes.count(outcome => outcome is :partial),
    failed: outcomes.count(outcome => outcome is :failed),
    volume_g: Int.of(volume(sets)),
    sets_without_load: sets.count(set => set.load_g is none and not set.reported.is_empty()),
    heaviest_g,
    estimate_g: estimate_from(sets, heaviest_g, exercise),
  }
}

fn estimate_from(sets: [SetLog], heaviest_g: Load?, exercise: Exercise) -> Int? {
  estimate(exercise, bests_of(sets), try heaviest_g, loads_with(:failed, sets))
}

fn bests_of(sets: [SetLog]) -> List<Best> {
  sets.filter_map(set => Best { load_g: try set.load_g, speed: try set.best() })
}

fn all_outcomes(sets: [SetLog]) -> List<Outcome> {
  claim every outcome: Outcome {
    result.count(each => each == outcome) == total_of(outcome, sets)
  }

  sets.flat_map(set => set.reported.map(rep => rep.outcome))
}

fn volume(sets: [SetLog]) -> i128 {
  claim result == volume_of(sets)

  var total: i128 = 0
  for set in sets {
    if set.load_g is some(load_g) { total += i128(load_g) * set.count(:full) }
  }

  total
}

fn loads_with(outcome: Outcome, sets: [SetLog]) -> List<Load> {
  claim every load_g in result { sets.any(set => set.load_g == load_g and set.has(outcome)) }
  claim every set in sets {
    if set.has(outcome) and set.load_g is some(load_g) { result.has(load_g) }
  }

  sets.filter_map(set => if set.count(outcome) > 0 { set.load_g } else { none })
}

// Says that a set which wasn't given a load has that of the set just before it if loads are
// carried, and otherwise none.
pub spec fn are_rightly_carried(sets: [SetLog], carries_loads: Bool) -> Bool {
  every at, set in sets {
    if set.is_load_given {
      set.load_g is not none
    } else {
      set.load_g == if carries_loads and at > 0 { sets[at - 1].load_g } else { none }
    }
  }
}

// Says that two days had the same loads given and the same repetitions reported.
pub spec fn have_same_entries(a: [SetLog], b: [SetLog]) -> Bool {
  a.size == b.size and every at, set in a {
    set.reported == b[at].reported
      and set.is_load_given == b[at].is_load_given
      and (not set.is_load_given or set.load_g == b[at].load_g)
  }
}

// What's carried follows from the loads that were given, in whatever order that was.
pub proof fn given_loads_decide(a: [SetLog], b: [SetLog], carries_loads: Bool) {
  require are_rightly_carried(a, carries_loads), are_rightly_carried(b, carries_loads)
  require have_same_entries(a, b)
  claim a == b

  if a.size > 0 {
    given_loads_decide(a[..a.size - 1], b[..b.size - 1], carries_loads)
  }
}

// What the estimate is made from doesn't depend on which loads were given.
pub proof fn estimates_alike(a: [SetLog], b: [SetLog]) {
  require a.size == b.size
  require every at, set in a {
    set.load_g == b[at].load_g and set.reported == b[at].reported
  }

  claim bests_of(a) == bests_of(b)
  claim loads_with(:failed, a) == loads_with(:failed, b)

  if a.size > 0 { estimates_alike(a[..a.size - 1], b[..b.size - 1]) }
}

pub spec fn DaySummary.is_of(self, sets: [SetLog]) -> Bool {
  grams = volume_of(sets)

  @sets == sets.size
    and @full == total_of(:full, sets)
    and @partial == total_of(:partial, sets)
    and @failed == total_of(:failed, sets)
    and (if @volume_g is some(volume_g) { volume_g == grams } else { grams > Int.max_value() })
    and @sets_without_load == sets.count(set => set.load_g is none and set.reported.size > 0)
    and is_heaviest_of(@heaviest_g, sets)
}

spec fn volume_of(sets: [SetLog]) -> Int {
  sets.sum(set => (set.load_g else 0) * set.reported.count(rep => rep.outcome == :full))
}

pub spec fn total_of(outcome: Outcome, sets: [SetLog]) -> Int {
  sets.sum(set => set.reported.count(rep => rep.outcome == outcome))
}

pub spec fn SetLog.has(self, outcome: Outcome) -> Bool {
  @reported.any(rep => rep.outcome == outcome)
}

spec fn is_heaviest_of(heaviest_g: Load?, sets: [SetLog]) -> Bool {
  heaviest = heaviest_g else return sets.all(set => set.load_g is none or not set.has(:full))
  sets.any(set => set.load_g == heaviest and set.has(:full))
    and sets.all(set => (set.load_g else 0) <= heaviest or not set.has(:full))
}

// Says that an estimate is under no load that she lifted in full, and reaches none that's heavier
// than all of those and at which she failed.
pub spec fn agrees_with_lifts(estimate_g: Int, sets: [SetLog]) -> Bool {
  every set in sets {
    if set.load_g is some(load_g) {
      (not set.has(:full) or estimate_g >= load_g)
        and (not set.has(:failed) or estimate_g < load_g or has_lifted(load_g, sets))
    }
  }
}

// Says that she lifted this load in full, or a heavier one.
spec fn has_lifted(load_g: Int, sets: [SetLog]) -> Bool {
  sets.any(set => set.has(:full) and (set.load_g else 0) >= load_g)
}

// Says that a set's loss is its summary's best's, from the fastest at its load in the earlier sets,
// and that it's marked as tired just when that loss reaches the limit.
pub spec fn SetReport.is_rightly_compared(
  self,
  set: SetLog,
  earlier: [SetLog],
  limit: Int,
) -> Bool {
  has_no_loss = @speed_loss_percent is none and not @is_tired
  load_g = set.load_g else return has_no_loss
  best = @summary.slowdown?.best_speed_mm_s else return has_no_loss
  if not has_best_at(load_g, earlier) { return has_no_loss }

  lost = @speed_loss_percent else return false
  @is_tired == (lost >= limit) and any fastest: Speed {
    is_fastest_at(load_g, fastest, earlier) and lost == percent_slower(best, fastest)
  }
}

spec fn has_best_at(load_g: Int, sets: [SetLog]) -> Bool {
  any set in sets {
    set.load_g == load_g and set.reported.any(rep => rep.is_compared())
  }
}

// Says that of all the repetitions at this load that are compared, the fastest had this speed.
spec fn is_fastest_at(load_g: Int, speed: Int, sets: [SetLog]) -> Bool {
  (any set in sets {
    set.load_g == load_g
      and set.reported.any(rep => rep.is_compared() and rep.mean_speed_mm_s == speed)
  })
    and every set in sets {
      set.load_g != load_g
        or set.reported.all(rep => not rep.is_compared() or rep.mean_speed_mm_s <= speed)
    }
}
