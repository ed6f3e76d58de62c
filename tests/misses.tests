// Squats and bench presses that stick on the way up, and have to be reported as failed.

import random
import /barbell { Setup, Tracker }
import /src/attempt { Outcome }
import /src/judge { Exercise }
import /src/lifter { Move, any_device, devices, is_near, perform }
import ./gym { Played, play, play_on, play_set, squat_or_bench }
import ./moves { racked, still, unracked }

fn Played.is_one(self, outcome: Outcome, range_mm: Int) -> Bool {
  @outcomes() == [outcome] and is_near(@reps[0].range_mm, range_mm, 10)
}

// She goes down to -290 and makes this effort, and then the bar is brought up and racked.
fn after_effort(effort: List<Move>, lift_ms: Int) -> List<Move> {
  unracked() + [:to(-290, 1200)] + effort + [:to(60, lift_ms), :hold(1000)] + racked
}

const pinned = after_effort([:to(-200, 1000), :hold(2000), :to(-290, 1000), :hold(1000)], 1500)

test "a lift that sticks 90 mm up and sinks back has failed, and its rescue doesn't count" {
  expect play(squat_or_bench(), still + pinned, usual_mm: each(350, none)).is_one(:failed, 90)
}

test "a load that pinned her isn't her heaviest, and leaves her estimate as it was" {
  var tracker = Tracker.new(Setup { exercise: :bench_press, usual_range_mm: 350 })
  for at, lift_ms in [500, 700, 1000] {
    _ = play_set(edit tracker, perform(still + after_effort([], lift_ms), each(devices)))
    tracker.give_load(at + 1, 60_000 + at * 10_000)
  }

  estimate_g = tracker.day_summary().estimate_g else panic("she has lifted three loads")
  _ = play_set(edit tracker, perform(still + pinned, each(devices)))
  tracker.give_load(4, 100_000)
  day = tracker.day_summary()
  expect (day.heaviest_g, day.volume_g, day.estimate_g) == (80_000, 210_000, estimate_g)
}

test "a quick, small rise that sinks back is no attempt, even if it sinks slowly or in steps" {
  sinking: List<Move> =
    each([:to(-290, 300)], [:to(-290, 2000)], [:to(-255, 300), :hold(600), :to(-290, 300)])
  moves = after_effort([Move.to(-220, 300)] + sinking, 1000)
  expect play(:bench_press, still + moves, usual_mm: 350).is_one(:full, 350)
}

// The margins on 50 mm, 85% and 0.75 s are for what a pause and the noise can hide.
test "wherever a lift sticks, it has failed, and only her own lifts count" (
  is_squat: Bool,
  seed: u64,
) {
  var rng = random.new(seed), planned = List<Outcome>()
  exercise: Exercise = if is_squat { :squat } else { :bench_press }
  device = any_device(edit rng)
  (top, range) = (rng.between(40, 150), rng.between(350, 750))
  bottom = top - range
  var moves: List<Move> = [:hold(1000), :to(top, 600), :hold(1000)]
  for _ in 0..rng.between(1, 4) {
    moves += [:to(bottom, 1200), :hold(rng.between(1, 1000))]
    is_missed = rng.chance(0.6)
    if is_missed {
      rise = rng.between(65, if rng.chance(0.5) { 110 } else { range * 80 / 100 })
      rise_ms = rng.between(300, 2000)
      moves += [:to(bottom + rise, rise_ms), :hold(max(1050 - rise_ms, 600) + rng.below(2000))]
      if rng.chance(0.3) {
        moves += [:to(bottom + rise / 2, 500), :hold(rng.between(1, 1000))]
      }

      moves += [:to(bottom, rng.between(300, 1500)), :hold(rng.between(1, 3000))]
    }

    moves += [:to(top, 1200), :hold(1000)]
    planned.push(if is_missed { :failed } else { :full })
  }

  usual_mm: Int? = if rng.chance(0.5) { range } else { none }
  expect play_on(device, exercise, moves + racked, usual_mm).outcomes() == planned
}

// A bench press from low hooks, which gets 63% of the way up and is tipped onto them.
fn tipped_onto_hooks(rise: List<Move>) -> List<Move> {
  [Move.to(150, 600), :hold(1000), :to(-200, 1200)] + rise + [:hold(2000), :to(0, 300), :hold(2000)]
}

test "a lift that stalls, sticks and is racked has failed, and doesn't set the day's range" {
  usual_range_mm: Int? = each(350, none)
  var tracker = Tracker.new(Setup { exercise: :bench_press, usual_range_mm })
  moves = tipped_onto_hooks([:to(-100, 700), :hold(1000), :to(20, 1500)])
  expect play_set(edit tracker, perform(still + moves, each(devices))).is_one(:failed, 220)
  expect tracker.range_mm() == usual_range_mm
}

test "once it has been reported, the lifts after it count" {
  miss = tipped_onto_hooks([:to(-100, 700), :hold(1000), :to(20, 1500)]) + [:hold(10_000)]
  again: List<Move> = [:to(150, 600), :hold(1000), :to(-200, 1200), :to(150, 1000), :hold(1000)]
  played = play(:bench_press, still + miss + again, usual_mm: each(350, none))
  expect played.outcomes() == [:failed, :full]
}

test "a brisk one that's racked there is partial" {
  played = play(:bench_press, still + tipped_onto_hooks([:to(20, 600)]), usual_mm: 350)
  expect played.is_one(:partial, 220)
}
