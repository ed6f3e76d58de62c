// Squats and bench presses that don't get back up, and have to be reported as failed.

import random
import /barbell { Setup, Tracker }
import /src/attempt { Outcome }
import /src/judge { Exercise }
import /src/lifter { Move, any_device, devices, exact, is_near, perform }
import ./gym { Expected, play, play_on, play_set, squat_or_bench }
import ./moves {
  bench_press, racked, squat, squat_down, squat_up, still, unracked, walked_in, walked_out,
}

// ---- Sticking and sinking back ----

test "a squat that sinks back has failed, and its rescue doesn't count" {
  failure = squat_down + [:to(each(-250, -30), 900), :hold(700), :to(-440, 800), :hold(2000)]
  moves = walked_out(80) + failure + squat_up + squat + failure + squat_up + walked_in(80)
  expect play(squat_or_bench(), moves).outcomes() == [:failed, :full, :failed]
}

// She goes down to -290 and makes this effort, and then the bar is brought up and racked.
fn after_effort(effort: List<Move>, lift_ms: Int) -> List<Move> {
  unracked() + [:to(-290, 1200)] + effort + [:to(60, lift_ms), :hold(1000)] + racked
}

const pinned = after_effort([:to(-200, 1000), :hold(2000), :to(-290, 1000), :hold(1000)], 1500)

test "a lift that sticks 90 mm up and sinks back has failed, and its rescue doesn't count" {
  expect play(squat_or_bench(), still + pinned, usual_mm: each(350, none)).is_one(:failed, 90)
}

test "a load that pinned her isn't her heaviest, and leaves her estimate as it was" {
  var tracker = Tracker.new(Setup { exercise: :bench_press, usual_range_mm: 350 })
  for at, lift_ms in [500, 700, 1000] {
    _ = play_set(edit tracker, perform(still + after_effort([], lift_ms), each(devices)))
    tracker.give_load(at + 1, 60_000 + at * 10_000)
  }

  estimate_g = tracker.day_summary().estimate_g else panic("she has lifted three loads")
  _ = play_set(edit tracker, perform(still + pinned, each(devices)))
  tracker.give_load(4, 100_000)
  day = tracker.day_summary()
  expect (day.heaviest_g, day.volume_g, day.estimate_g) == (80_000, 210_000, estimate_g)
}

test "a quick, small rise that sinks back is no attempt, even if it sinks slowly or in steps" {
  sinking: List<Move> =
    each([:to(-290, 300)], [:to(-290, 2000)], [:to(-255, 300), :hold(600), :to(-290, 300)])
  moves = after_effort([Move.to(-220, 300)] + sinking, 1000)
  expect play(:bench_press, still + moves, usual_mm: 350).is_one(:full, 350)
}

test "a squat that sinks back has stuck if it rose 50 mm, and began to sink after 0.75 s" {
  (rise, hold_ms, outcome) = each(
    (50, 1000, Outcome.failed),
    (49, 1000, Outcome.full),
    (70, 400, Outcome.failed),
    (70, 300, Outcome.full),
  )
  effort: List<Move> = [:hold(500), :to(-420 + rise, 400), :hold(hold_ms), :to(-420, 400)]
  moves = unracked(80) + squat_down + effort + [:to(80, 1000)]
  expect play_on(exact, :squat, moves, usual_mm: 500).outcomes() == [outcome]
}

test "a squat has begun to sink once it's over 20 mm down, unless it rises again" {
  (sag, to, outcome) =
    each((20, -350, Outcome.failed), (21, -351, Outcome.full), (40, -330, Outcome.failed))
  effort: List<Move> = [
    :to(-330, 400),
    :to(-330 - sag, 200),
    :to(to, 300),
    :hold(1000),
    :to(-420, 400),
  ]
  moves = unracked(80) + squat_down + effort + [:to(80, 1000)]
  expect play_on(exact, :squat, moves, usual_mm: 500).outcomes() == [outcome]
}

test "a squat that got 85% of the way up hasn't failed, whether it's then lowered or left" {
  (rise, outcome) = each((428, Outcome.partial), (422, Outcome.failed))
  ending: List<Move> = each([], [:hold(11_000)], [:to(-600, 1200)])
  moves: List<Move> = [:to(-100, 600), :hold(500), :to(-600, 1200), :to(-600 + rise, 1000)]
  played = play_on(exact, :squat, moves + [:hold(1000)] + ending, usual_mm: 500)
  expect played.outcomes()[0] == outcome
}

test "a miss near lockout is partial, and its rescue counts" {
  moves = after_effort([:to(15, 1000), :hold(2000), :to(-290, 1000), :hold(1000)], 1500)
  play_on(exact, :bench_press, still + moves, usual_mm: 350).expect_attempts([
    Expected { outcome: :partial, range_mm: 305 },
    Expected { outcome: :full, range_mm: 350 },
  ])
}

// The margins on 50 mm, 85% and 0.75 s are for what a pause and the noise can hide.
test "wherever a lift sticks, it has failed, and only her own lifts count" (
  is_squat: Bool,
  seed: u64,
) {
  var rng = random.new(seed), planned = List<Outcome>()
  exercise: Exercise = if is_squat { :squat } else { :bench_press }
  device = any_device(edit rng)
  (top, range) = (rng.between(40, 150), rng.between(350, 750))
  bottom = top - range
  var moves: List<Move> = [:hold(1000), :to(top, 600), :hold(1000)]
  for _ in 0..rng.between(1, 4) {
    moves += [:to(bottom, 1200), :hold(rng.between(1, 1000))]
    is_missed = rng.chance(0.6)
    if is_missed {
      rise = rng.between(65, if rng.chance(0.5) { 110 } else { range * 80 / 100 })
      rise_ms = rng.between(300, 2000)
      moves += [:to(bottom + rise, rise_ms), :hold(max(1050 - rise_ms, 600) + rng.below(2000))]
      if rng.chance(0.3) {
        moves += [:to(bottom + rise / 2, 500), :hold(rng.between(1, 1000))]
      }

      moves += [:to(bottom, rng.between(300, 1500)), :hold(rng.between(1, 3000))]
    }

    moves += [:to(top, 1200), :hold(1000)]
    planned.push(if is_missed { :failed } else { :full })
  }

  usual_mm: Int? = if rng.chance(0.5) { range } else { none }
  expect play_on(device, exercise, moves + racked, usual_mm).outcomes() == planned
}

// ---- Being left short of the top ----

test "a bar that's still at the bottom when the set ends is a failed attempt" {
  effort: List<Move> = each([], [:to(-370, 500), :to(-420, 500)])
  played = play(squat_or_bench(), walked_out(80) + squat + squat_down + effort + [:hold(2000)])
  expect played.outcomes() == [:full, :failed]
}

test "a bar that's left on the safeties has failed after ten seconds, and only once" {
  moves = walked_out(80) + squat_down + [:hold(30_000)] + squat_up + walked_in(80) + [:hold(30_000)]
  played = play(squat_or_bench(), moves)
  expect played.outcomes() == [:failed] and is_near(played.reported_ms[0], 14_150, 150)
}

test "a bar that's dropped from the top after its last lift is a failed attempt" {
  moves = unracked()
    + bench_press()
    + [:fall(-1200, 507), :fly(-1000, 200), :fall(-1200, 200), :hold(2000)]
  expect play(squat_or_bench(), moves).outcomes() == [:full, :failed]
}

// A bench press from low hooks, which gets 63% of the way up and is tipped onto them.
fn tipped_onto_hooks(rise: List<Move>) -> List<Move> {
  [Move.to(150, 600), :hold(1000), :to(-200, 1200)] + rise + [:hold(2000), :to(0, 300), :hold(2000)]
}

test "a lift that stalls, sticks and is racked has failed, and doesn't set the day's range" {
  usual_range_mm: Int? = each(350, none)
  var tracker = Tracker.new(Setup { exercise: :bench_press, usual_range_mm })
  moves = tipped_onto_hooks([:to(-100, 700), :hold(1000), :to(20, 1500)])
  expect play_set(edit tracker, perform(still + moves, each(devices))).is_one(:failed, 220)
  expect tracker.range_mm() == usual_range_mm
}

test "once a miss that was racked has been reported, the lifts after it count" {
  miss = tipped_onto_hooks([:to(-100, 700), :hold(1000), :to(20, 1500)]) + [:hold(10_000)]
  again: List<Move> = [:to(150, 600), :hold(1000), :to(-200, 1200), :to(150, 1000), :hold(1000)]
  played = play(:bench_press, still + miss + again, usual_mm: each(350, none))
  expect played.outcomes() == [:failed, :full]
}

test "a miss that's racked, and taken out again within 10 s, reads as one lift that stalled" {
  moves = still + tipped_onto_hooks([:to(20, 1500)]) + [:to(150, 600), :hold(1000)]
  played = play_on(exact, :bench_press, moves, usual_mm: 350)
  played.expect_attempts([Expected { outcome: :full, range_mm: 350, has_stall: true }])
}

test "a brisk lift that's racked short of the top is partial" {
  played = play(:bench_press, still + tipped_onto_hooks([:to(20, 600)]), usual_mm: 350)
  expect played.is_one(:partial, 220)
}

test "a brisk squat that's back at the hooks hasn't failed, however high its descent began" {
  (top, outcome) = each((-27, Outcome.partial), (-40, Outcome.failed))
  moves: List<Move> = [:to(200, 700), :to(-300, 1200), :to(top, 1000), :hold(1000)]
  expect play_on(exact, :squat, moves, usual_mm: 500).outcomes() == [outcome]
}

test "a slow or stalled squat that's left at the hooks has failed, unless it covers the range" {
  (rise, outcome) = each(
    ([Move.to(0, 1100)][..], Outcome.partial),
    ([Move.to(0, 1400)][..], Outcome.failed),
    ([Move.to(-150, 200), :hold(500), :to(0, 200)][..], Outcome.failed),
  )

  ending: List<Move> = each([], [:hold(11_000)])
  moves = [Move.to(200, 700), :to(-300, 1200)] + rise + [:hold(1000)] + ending
  expect play_on(exact, :squat, moves, usual_mm: 500).outcomes() == [outcome]

  deep: List<Move> = [:to(200, 700), :to(-480, 1200), :to(0, 2500), :hold(1000)]
  played = play_on(exact, :squat, unracked(80) + squat + deep + ending, usual_mm: 500)
  expect played.outcomes() == [:full, :full]
}
