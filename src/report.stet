// What the trainer is told about each repetition, and about the set.

import ./attempt { Outcome, Verdict }
import ./cord { Distance, Height, Micros }
import ./stroke { Speed }

// One attempt at a lift. Its times are on the readings' clock.
pub data Repetition {
  number: Int,  // Its place among all the set's attempts, from 1.
  outcome: Outcome,
  start_us: Micros,     // When the lifting began.
  lowering_us: Micros,  // The lowering that came before the lift, or 0 if none did.
  pause_us: Micros,     // The wait between that lowering and the lift.
  lifting_us: Micros,   // From the bottom to the top, including stalls.
  stall_us: Micros,     // The longest stall that the lift continued from, or 0.
  bottom_mm: Height,    // Where the lifting began, above the bar's place at the start of the set.
  range_mm: Distance,   // How far the bar rose from there.
  mean_speed_mm_s: Speed,
  peak_speed_mm_s: Speed,
  is_bounced: Bool,  // The bar was bounced off the chest or the floor.
}

// Describes the attempt that comes after `earlier`.
pub fn Repetition.new(verdict: Verdict, earlier: [Repetition]) -> Repetition {
  attempt = verdict.attempt
  Repetition {
    number: earlier.size + 1,
    outcome: verdict.outcome,
    start_us: attempt.start.time,
    lowering_us: attempt.descent.map(down => down.start.time_to(down.end)) else 0,
    pause_us: attempt.descent.map(down => down.end.time_to(attempt.start)) else 0,
    lifting_us: attempt.start.time_to(attempt.top),
    stall_us: attempt.longest_stall,
    bottom_mm: attempt.start.height,
    range_mm: attempt.range(),
    mean_speed_mm_s: attempt.mean_speed(),
    peak_speed_mm_s: max(attempt.peak_speed, attempt.mean_speed()),
    is_bounced: attempt.is_bounced(),
  }
}

// Sums up the repetitions that have been reported in one set.
pub data Summary {
  full: Int,
  partial: Int,
  failed: Int,
  stalled: Int,  // How many of all those continued from a stall.
  bounced: Int,  // How many were bounced.
}

pub fn Summary.new(reported: [Repetition]) -> Summary {
  Summary {
    full: reported.count(rep => rep.outcome is :full),
    partial: reported.count(rep => rep.outcome is :partial),
    failed: reported.count(rep => rep.outcome is :failed),
    stalled: reported.count(rep => rep.stall_us > 0),
    bounced: reported.count(rep => rep.is_bounced),
  }
}
