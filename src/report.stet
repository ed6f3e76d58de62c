// What the trainer is told about each repetition, and about the set.

import ./attempt { Outcome, Verdict }
import ./cord { Distance, Height, Micros, Speed }
import ./fatigue { Percent, Slowdown, Timed, loss, slowdown }

// One attempt at a lift. Its times are on the readings' clock.
pub data Repetition {
  number: Int,  // Its place among all the set's attempts, from 1.
  outcome: Outcome,
  start_us: Micros,     // When the lifting began.
  lowering_us: Micros,  // The lowering that came before the lift, or 0 if none did.
  pause_us: Micros,     // The wait between that lowering and the lift.
  lifting_us: Micros,   // From the bottom to the top, including stalls.
  stall_us: Micros,     // The longest stall that the lift continued from, or 0.
  bottom_mm: Height,    // Where the lifting began, above the bar's place at the start of the set.
  range_mm: Distance,   // How far the bar rose from there.
  mean_speed_mm_s: Speed,
  peak_speed_mm_s: Speed,
  is_bounced: Bool,  // The bar was bounced off the chest or the floor.
  has_gap: Bool,     // Readings were missing as it moved, so its measures are guesses.

  // How much slower it was than the set's fastest full repetition so far. Only a full one with no
  // gap has this.
  speed_loss_percent: Percent? = none,
  is_tired: Bool = false,  // That loss has reached the setup's limit.
}

// Describes the attempt that comes after `earlier`.
pub fn Repetition.new(verdict: Verdict, earlier: [Repetition], loss_limit: Int) -> Repetition {
  attempt = verdict.attempt
  measured = Repetition {
    number: earlier.size + 1,
    outcome: verdict.outcome,
    start_us: attempt.start.time,
    lowering_us: attempt.descent.map(down => down.start.time_to(down.end)) else 0,
    pause_us: attempt.descent.map(down => down.end.time_to(attempt.start)) else 0,
    lifting_us: attempt.start.time_to(attempt.top),
    stall_us: attempt.longest_stall,
    bottom_mm: attempt.start.height,
    range_mm: attempt.range(),
    mean_speed_mm_s: attempt.mean_speed(),
    peak_speed_mm_s: max(attempt.peak_speed, attempt.mean_speed()),
    is_bounced: attempt.is_bounced(),
    has_gap: attempt.has_gap,
  }

  lift = measured.timed() else return measured
  best = earlier.filter_map(rep => rep.timed()?.speed).max() else lift.speed
  lost = loss(lift.speed, best)
  Repetition { ..measured, speed_loss_percent: lost, is_tired: lost >= loss_limit }
}

// Returns none for a speed that can't be compared, because it's over a shorter range or is a guess.
fn Repetition.timed(self) -> Timed? {
  if @outcome is :full and not @has_gap {
    Timed { number: @number, speed: @mean_speed_mm_s }
  } else {
    none
  }
}

// Sums up the repetitions that have been reported in one set.
pub data Summary {
  full: Int,
  partial: Int,
  failed: Int,
  stalled: Int,         // How many of all those continued from a stall.
  bounced: Int,         // How many were bounced.
  slowdown: Slowdown?,  // There is none without a full repetition that has no gap.
}

pub fn Summary.new(reported: [Repetition], loss_limit: Int) -> Summary {
  Summary {
    full: reported.count(rep => rep.outcome is :full),
    partial: reported.count(rep => rep.outcome is :partial),
    failed: reported.count(rep => rep.outcome is :failed),
    stalled: reported.count(rep => rep.stall_us > 0),
    bounced: reported.count(rep => rep.is_bounced),
    slowdown: slowdown(reported.filter_map(rep => rep.timed()), loss_limit),
  }
}
