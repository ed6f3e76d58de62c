// The laws that prove the numbered rules in NOTES.md, as far as they're proved. README.md gives
// each one's conditions. A law is named for what holds, and is a function that's claimed to return
// true.
//
// Some laws make a run of calls, as a C program would. Those marked * give strokes straight to the
// judge, and so say nothing of how readings are cut into strokes.
//
//   Rule  Its laws                                                   In
//   1     unracking_never_counts                                     this file
//         first_rise_never_counts, later_unracking_never_counts*,    proofs/presses.stet
//         racking_never_counts*
//         counts_each_lift*                                          proofs/clean_lifts.stet
//   2     lift_counts_at_most_once, stalled_lift_counts_once         this file
//   3     summary_matches                                            this file
//   4     bounces_never_count*                                       proofs/bounces.stet
//   7     counts_each_lift*                                          proofs/clean_lifts.stet
//         counts_press_from_below*                                   proofs/presses.stet
//   8     rescue_never_counts*                                       proofs/squats.stet
//   9     counts_each_lift*                                          proofs/clean_lifts.stet
//   11    day_matches                                                proofs/days.stet
//   12    load_can_wait, correction_is_whole                         proofs/days.stet
//   13    keeps_given_load                                           proofs/days.stet
//   14    carried_counts_as_given                                    proofs/days.stet
//   15    carries_only_if_asked                                      proofs/days.stet
//   16    reports_miss*                                              proofs/squats.stet
//   17    bounces_never_count*, times_lift_alone*                    proofs/bounces.stet
//   18    range_keeps_its_floor                                      proofs/days.stet
//
// The other rules are about one call, so they're claims in barbell.stet: rule 5 on `Tracker` and
// `summary`, rule 6 on `push` and the line `must not panic`, and rule 10 on `day_summary`. The
// claims on `Judge.judge` and `Judge.abandon` also cover rule 4 for a single bounce in any
// exercise.

part proofs/bounces, proofs/clean_lifts, proofs/days, proofs/presses, proofs/squats

import ./barbell { Setup, Tracker, is_near_rack }
import ./src/ascent { Ascent }
import ./src/attempt { Lift, Outcome, Verdict, is_only_bounce_after, is_settled }
import ./src/cord { Distance, Height, Mount, Point, Reading }
import ./src/day { SetReport, estimates_alike, given_loads_decide }
import ./src/judge { Exercise, Judge, is_within_reach }
import ./src/report { Repetition }
import ./src/stroke { Stroke }

// Rule 1: taking the bar off the rack never counts, whatever the bar does while it's near the rack.
pub fn unracking_never_counts(setup: Setup, at_rest: Reading, readings: [Reading]) -> Bool {
  proved require setup.exercise is not :deadlift
  proved require every reading in readings { is_near_rack(setup, at_rest, reading) }
  claim if succeeds { result }

  var tracker = Tracker.new(setup)
  tracker.begin_set(at_rest)
  for reading in readings {
    invariant tracker.is_at_rack(setup, at_rest)

    pushed = tracker.push(reading) catch _ { continue }
    if pushed is not none { return false }
  }

  tracker.end_set() is none
}

// Rule 2: a lift is reported at most once, however often and however long it stalls.
pub fn lift_counts_at_most_once(edit tracker: Tracker, readings: [Reading]) -> Bool {
  claim result

  var count = 0
  for reading in readings {
    invariant count == 0 or (count == 1 and tracker.awaits_lowering())

    if tracker.phase() is :lowering { return count <= 1 }
    pushed = tracker.push(reading) catch _ { continue }
    if pushed is not none { count += 1 }
  }

  if tracker.phase() is :lowering { return count <= 1 }
  last = tracker.end_set() catch _ { return count <= 1 }
  if last is not none { count += 1 }
  count <= 1
}

// Rule 2: a lift that's under way is reported exactly once, and from its bottom, however it stalls
// and sags.
pub fn stalled_lift_counts_once(
  edit tracker: Tracker,
  mount: Mount,
  at_rest: Reading,
  lift: Lift,
  readings: [Reading],
) -> Bool {
  proved require tracker.is_zeroed_at(mount, at_rest) and tracker.owes_report_of(lift)
  proved require every reading in readings {
    height(mount, at_rest, reading) > lift.sag_limit
      and lift.began_us <= reading.time_us < lift.began_us + 10_000_000
  }

  proved require every at, reading in readings {
    every earlier in readings[..at] {
      height(mount, at_rest, reading) > height(mount, at_rest, earlier) - 100
    }
  }

  claim succeeds and result

  var given = List<Repetition>()
  spec var so_far = lift
  for at, reading in readings {
    invariant tracker.is_zeroed_at(mount, at_rest)
    invariant so_far.bottom == lift.bottom and so_far.began_us == lift.began_us
    invariant every later in readings[at..] { height(mount, at_rest, later) > so_far.sag_limit }
    invariant if given.is_empty() {
      tracker.owes_report_of(so_far)
    } else {
      tracker.has_counted(so_far) and given.size == 1 and given[0].bottom_mm == lift.bottom
    }

    pushed = tracker.push(reading) catch _ { continue }
    spec so_far = so_far.through(height(mount, at_rest, reading))
    if pushed is some(rep) { given.push(rep) }
  }

  if tracker.end_set() is some(rep) { given.push(rep) }
  given.size == 1 and given[0].bottom_mm == lift.bottom
}

// How far a reading puts the bar above its place at the start of the set.
spec fn height(mount: Mount, at_rest: Reading, reading: Reading) -> Int {
  (reading.length_mm - at_rest.length_mm) * if mount is :below { 1 } else { -1 }
}

// Rule 3: a summary's counts are those of the repetitions that the caller was given, whatever came
// before.
pub fn summary_matches(edit tracker: Tracker, at_rest: Reading, readings: [Reading]) -> Bool {
  claim if succeeds { result }

  var given = List<Repetition>()
  tracker.begin_set(at_rest)
  for reading in readings {
    invariant tracker.has_reported(given)

    pushed = tracker.push(reading) catch _ { continue }
    if pushed is some(rep) { given.push(rep) }
  }

  if tracker.end_set() is some(rep) { given.push(rep) }
  summary = tracker.summary()
  summary.full == given.count(rep => rep.outcome is :full)
    and summary.partial == given.count(rep => rep.outcome is :partial)
    and summary.failed == given.count(rep => rep.outcome is :failed)
}
