// Sets in which the device falls silent for a while.

import random
import /barbell { Setup, Tracker }
import /src/judge { Exercise }
import /src/lifter { Device, Move, any_device, is_near, perform }
import /src/report { Repetition }
import ./gym { Expected, play_on, play_set }
import ./moves { deadlift, racked, squat_down, still, unracked }

test "a lift has a gap if readings were missing for 0.3 s, in its descent or after a stall" {
  moves = unracked(80) + squat_down + [:to(-200, 700), :hold(1000), :to(80, 1000)]
  from_ms = each(1900, 4700)
  (silence_ms, has_gap) = each((290, false), (300, true))
  device = Device { silent_ms: (from_ms, from_ms + silence_ms) }
  expect play_on(device, :squat, moves).reps.map(rep => rep.has_gap) == [has_gap]
}

test "a lift with missing readings counts, but can't pass for fatigue" {
  moves = deadlift(500, 800) + deadlift(500, 800)
  played = play_on(Device { silent_ms: (2000, 2700) }, :deadlift, moves)
  expect played.outcomes() == [:full, :full]
  expect played.reps.map(rep => rep.has_gap) == [false, true]
  expect played.reps[1].speed_loss_percent is none and played.summary.slowdown?.later_count == 0
}

test "a lift whose top was hidden has a gap, and can't be the set's best" {
  device = Device { silent_ms: each((3300, 3760), (3300, 3700), (3200, 3850), (2900, 4700)) }
  played = play_on(device, :deadlift, deadlift(500) + deadlift(500), usual_mm: 500)
  expect played.reps.map(rep => rep.has_gap) == [false, true]
  expect played.summary.slowdown?.best_number == 1
}

test "a stalled lift has a gap if it was on its way down when the readings came back" {
  moves: List<Move> = [:to(300, 600), :hold(800), :to(500, 500), :to(0, 1000), :hold(500)]
  played = play_on(Device { silent_ms: (1200, 2500) }, :deadlift, moves, usual_mm: 500)
  expect played.reps.map(rep => rep.has_gap) == [true]
}

test "a squat has a gap if its bottom was hidden, after a small rise" {
  moves: List<Move> = [:to(-400, 1000), :to(-350, 400), :to(-500, 1000), :to(0, 1000), :hold(500)]
  device = Device { silent_ms: each((1900, 2600), (1500, 2300)) }
  expect play_on(device, :squat, moves, usual_mm: 500).reps.map(rep => rep.has_gap) == [true]
}

test "a gap in the lowering doesn't spoil the lift before it" {
  moves: List<Move> = [:to(350, 600), :to(0, 2000), :hold(500)]
  played = play_on(Device { silent_ms: (1600, 2000) }, :deadlift, moves, usual_mm: 500)
  expect played.reps.map(rep => rep.has_gap) == [false]
}

test "a silence over a squat's top fails it, and the next squat is taken for its rescue" {
  rep: List<Move> = [:to(-440, 1200), :to(60, 1000), :hold(300)]
  moves = still + unracked() + rep + rep + rep + rep + racked
  play_on(Device { silent_ms: (6800, 7900) }, :squat, moves, usual_mm: 500).expect_attempts([
    Expected { outcome: :full, range_mm: 500 },
    Expected { outcome: :failed, range_mm: 375, has_gap: true },
    Expected { outcome: :full, range_mm: 500 },
  ])
}

// Three lifts of 500 mm, which may stall. Unracking takes the first 2 s.
fn any_set(exercise: Exercise, edit rng: random.Rng) -> List<Move> {
  held = if exercise is :deadlift { 0 } else { 100 }
  lowers_first = exercise is :squat | :bench_press
  bottom = if lowers_first { held - 500 } else { held }
  var moves: List<Move> = [:to(held, 1000), :hold(1000)]
  for _ in 0..3 {
    lowering: List<Move> = [:to(bottom, rng.between(600, 2000)), :hold(rng.between(1, 800))]
    if lowers_first { moves += lowering }
    if rng.chance(0.3) {
      moves += [:to(bottom + rng.between(220, 350), 600), :hold(700)]
    }

    moves += [:to(bottom + 500, rng.between(500, 1500)), :hold(rng.between(1, 800))]
    if not lowers_first { moves += lowering }
  }

  moves + [:hold(500)]
}

fn is_same_lift(rep: Repetition, other: Repetition) -> Bool {
  rep.outcome == other.outcome
    and is_near(rep.start_us, other.start_us, 100_000)
    and is_near(rep.lifting_us, other.lifting_us, 100_000)
    and is_near(rep.range_mm, other.range_mm, 14)
}

test "a lift with no gap is just as it would have been with every reading" (
  exercise: Exercise,
  seed: u64,
) {
  var rng = random.new(seed)
  device = any_device(edit rng)
  points = perform(any_set(exercise, edit rng), device)
  var tracker = Tracker.new(Setup { exercise, usual_range_mm: 500 })
  whole = play_set(edit tracker, points).reps
  expect whole.size == 3 and whole.all(rep => not rep.has_gap)

  for _ in 0..10 {
    from = rng.between(2000 / device.period_ms, points.size - 1)
    to = min(from + rng.between(340, 1500) / device.period_ms, points.size - 1)
    is_gap = points[from].time_to(points[to]) >= 300_000

    // If the bar was still, and is in the same place afterward, nothing shows that it moved.
    was_moving = points[from].distance_to(points[from - 100 / device.period_ms]) >= 25
    if not is_gap or not (was_moving or points[from].distance_to(points[to]) >= 25) { continue }

    tracker = Tracker.new(Setup { exercise, usual_range_mm: 500 })
    for rep in play_set(edit tracker, points[..from + 1] + points[to..]).reps {
      expect rep.has_gap or whole.any(other => is_same_lift(rep, other))
    }
  }
}
