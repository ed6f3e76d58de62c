// What the trainer is told about each repetition, and about the set.

part proofs/report

import ./attempt { Outcome, Verdict }
import ./cord { Distance, Height, Micros, Speed }
import ./fatigue { Percent, Slowdown, Timed, loss, percent_slower, slowdown }

// One attempt at a lift. Its times are on the readings' clock.
pub data Repetition {
  number: Int,  // Its place among all the set's attempts, from 1.
  outcome: Outcome,
  start_us: Micros,     // When the lifting began.
  lowering_us: Micros,  // The lowering that came before the lift, or 0 if none did.
  pause_us: Micros,     // The wait between that lowering and the lift.
  lifting_us: Micros,   // From the bottom to the top, including stalls.
  stall_us: Micros,     // The longest stall that the lift continued from, or 0.
  bottom_mm: Height,    // Where the lifting began, above the bar's place at the start of the set.
  range_mm: Distance,   // How far the bar rose from there.
  mean_speed_mm_s: Speed,
  peak_speed_mm_s: Speed,
  is_bounced: Bool,  // The bar was bounced off the chest or the floor.
  has_gap: Bool,     // Readings were missing as it moved, so its measures are guesses.

  // How much slower it was than the set's fastest full repetition so far. Only a full one with no
  // gap has this.
  speed_loss_percent: Percent? = none,
  is_tired: Bool = false,  // That loss has reached the setup's limit.
}

// Describes the attempt that comes after `earlier`.
pub fn Repetition.new(verdict: Verdict, earlier: [Repetition], loss_limit: Int) -> Repetition {
  claim result.is_rightly_compared(earlier, loss_limit)

  attempt = verdict.attempt
  measured = Repetition {
    number: earlier.size + 1,
    outcome: verdict.outcome,
    start_us: attempt.start.time,
    lowering_us: attempt.descent.map(down => down.start.time_to(down.end)) else 0,
    pause_us: attempt.descent.map(down => down.end.time_to(attempt.start)) else 0,
    lifting_us: attempt.start.time_to(attempt.top),
    stall_us: attempt.longest_stall,
    bottom_mm: attempt.start.height,
    range_mm: attempt.range(),
    mean_speed_mm_s: attempt.mean_speed(),
    peak_speed_mm_s: max(attempt.peak_speed, attempt.mean_speed()),
    is_bounced: attempt.follows_hard_landing(),
    has_gap: attempt.has_gap,
  }

  lift = measured.timed() else return measured
  best = best_speed(earlier) else lift.speed
  lost = loss(lift.speed, best)
  Repetition { ..measured, speed_loss_percent: lost, is_tired: lost >= loss_limit }
}

// Returns the speed of the fastest of these that can be compared.
pub fn best_speed(reps: [Repetition]) -> Speed? {
  claim (result is none) == reps.all(rep => not rep.is_compared())
  claim if result is some(speed) {
    reps.any(rep => rep.is_fastest_of(reps) and rep.mean_speed_mm_s == speed)
  }

  reps.filter_map(rep => rep.timed()?.speed).max()
}

// Returns none for a speed that can't be compared, because it's over a shorter range or is a guess.
fn Repetition.timed(self) -> Timed? {
  if @outcome is :full and not @has_gap {
    Timed { number: @number, speed: @mean_speed_mm_s }
  } else {
    none
  }
}

// Sums up the repetitions that have been reported in one set.
pub data Summary {
  full: Int,
  partial: Int,
  failed: Int,
  stalled: Int,         // How many of all those continued from a stall.
  bounced: Int,         // How many were bounced.
  slowdown: Slowdown?,  // There is none without a full repetition that has no gap.
}

pub fn Summary.new(reported: [Repetition], loss_limit: Int) -> Summary {
  claim if are_rightly_compared(reported, loss_limit) and result.slowdown is some(found) {
    describes_later(found, reported)
  } by {
    if result.slowdown is some(found) { slowdown_agrees(reported, loss_limit, found) }
  }

  Summary {
    full: reported.count(rep => rep.outcome is :full),
    partial: reported.count(rep => rep.outcome is :partial),
    failed: reported.count(rep => rep.outcome is :failed),
    stalled: reported.count(rep => rep.stall_us > 0),
    bounced: reported.count(rep => rep.is_bounced),
    slowdown: slowdown(reported.filter_map(rep => rep.timed()), loss_limit),
  }
}

pub spec fn Repetition.is_compared(self) -> Bool { @outcome is :full and not @has_gap }

// Says that a repetition's loss is from the fastest of the earlier ones that are compared, and that
// it's marked as tired just when that loss reaches the limit.
pub spec fn Repetition.is_rightly_compared(self, earlier: [Repetition], loss_limit: Int) -> Bool {
  lost = @speed_loss_percent else return not @is_compared() and not @is_tired
  if not @is_compared() or @is_tired != (lost >= loss_limit) { return false }
  if earlier.all(rep => not rep.is_compared()) { return lost == 0 }
  any best in earlier {
    best.is_fastest_of(earlier) and lost == percent_slower(@mean_speed_mm_s, best.mean_speed_mm_s)
  }
}

pub spec fn Repetition.is_fastest_of(self, reps: [Repetition]) -> Bool {
  @is_compared()
    and reps.all(rep => not rep.is_compared() or rep.mean_speed_mm_s <= @mean_speed_mm_s)
}

pub spec fn are_rightly_compared(reps: [Repetition], loss_limit: Int) -> Bool {
  every at, rep in reps {
    rep.number == at + 1 and rep.is_rightly_compared(reps[..at], loss_limit)
  }
}

pub spec fn describes_later(found: Slowdown, reps: [Repetition]) -> Bool {
  later = reps.filter(rep => rep.is_compared() and rep.number > found.best_number)
  total_loss = later.sum(rep => percent_slower(rep.mean_speed_mm_s, found.best_speed_mm_s))
  last_speed = later.last()?.mean_speed_mm_s else found.best_speed_mm_s

  found.later_count == later.size
    and found.mean_loss_percent == total_loss / max(later.size, 1)
    and found.tired_from == later.first_where(rep => rep.is_tired)?.number
    and found.last_speed_mm_s == last_speed
    and found.last_loss_percent == percent_slower(last_speed, found.best_speed_mm_s)
}
