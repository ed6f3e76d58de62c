// Squats and bench presses that get back up. The other squat_ files have the handling at the rack,
// the misses and the rescues.

import /src/attempt { Outcome }
import /src/judge { Exercise }
import /src/lifter { Move, devices, exact, is_near }
import ./gym { Expected, play, play_on, squat_or_bench }
import ./moves { racked, squat, squat_down, squat_up, still, unracked, walked_in, walked_out }

// ---- Full and partial lifts ----

const paused_and_not = squat_down + [:hold(1000)] + squat_up + squat

test "each squat is measured, with the pause before it" {
  played = play(squat_or_bench(), walked_out(80) + paused_and_not + walked_in(80))
  expect played.outcomes() == [:full, :full]
  expect played.reps.all(lift => is_near(lift.mean_speed_mm_s, 500, 25) and not lift.is_bounced)
  expect is_near(played.reps[0].pause_us, 1_000_000, 70_000) and played.reps[1].pause_us < 70_000
}

// The last device is both slow and noisy, and may take a reading longer to show the pause.
test "each squat is reported within 0.3 s of the top" {
  moves = walked_out(80) + paused_and_not + walked_in(80)
  played = play_on(each(devices[..4]), squat_or_bench(), moves)
  expect is_near(played.reported_ms[0], 6150, 150) and is_near(played.reported_ms[1], 9150, 150)
}

test "squats need no pause between them" {
  nonstop = squat_down + [:to(80, 700)]
  played = play(squat_or_bench(), walked_out(80) + nonstop + nonstop + nonstop)
  expect played.outcomes() == [:full, :full, :full]
}

test "a squat that stalls, or even sags, and then continues counts once" {
  (stall, sag) = each((-375, -375), (-200, -200), (-200, -290), (0, -15))
  moves = walked_out(80) + squat_down + [:to(stall, 500), :to(sag, 1500)] + squat_up + walked_in(80)
  played = play(squat_or_bench(), moves)
  expect played.outcomes() == [:full] and is_near(played.reps[0].range_mm, 500, 5)
  expect is_near(played.reps[0].stall_us, 1_500_000, 150_000)
}

test "a shallow squat is partial, and so is one that isn't locked out" {
  shallow = [Move.to(each(-300, -80), 800)] + squat_up
  unlocked = squat_down + [:to(-20, 700)]
  moves = walked_out(80) + squat + shallow + unlocked + squat + walked_in(80)
  expect play(squat_or_bench(), moves).outcomes() == [:full, :partial, :partial, :full]
}

test "a brisk squat that turns back is partial from three quarters of the way up" {
  (rise, outcome) = each((378, Outcome.partial), (372, Outcome.failed))
  moves = unracked(80) + squat_down + [:to(-420 + rise, 700), :to(-420, 700)]
  expect play_on(exact, :squat, moves, usual_mm: 500).outcomes()[0] == outcome
}

test "a brisk squat that turns back near the top hasn't stuck, even after 0.75 s" {
  moves = unracked(80) + squat_down + [:to(-20, 1000), :to(-420, 1000), :to(80, 1000)]
  expect play_on(exact, :squat, moves, usual_mm: 500).outcomes() == [:partial, :full]
}

test "a bench press that's inched off the chest is measured from its first longer rise" {
  var moves = still + unracked() + [:to(-290, 1200)]
  for step in 1..=4 { moves += [:to(-290 + 15 * step, 300), :hold(400)] }
  moves += [Move.to(60, 1000), :hold(1000)] + racked
  played = play_on(exact, :bench_press, moves, usual_mm: 350)
  played.expect_attempts([Expected { outcome: :partial, range_mm: 290 }])
}

test "a bar that creeps back to the hooks, too slowly to be lifted, wasn't a bench press" {
  var moves: List<Move> = [:to(-100, 800), :hold(500)]
  for height in -88..0 by 12 { moves += [:to(height, 200), :hold(600)] }
  expect play_on(exact, :bench_press, moves + [:to(80, 600)], usual_mm: 500).outcomes().is_empty()
}

// ---- Finding the top ----

// She stops on the way down, and sticks just under that height on the way up.
const stuck: List<Move> = [:to(-25, 500), :hold(600), :to(-420, 800), :to(-50, 1500), :hold(800)]

test "a stop on the way down isn't taken for the top" {
  finished = play(squat_or_bench(), walked_out(80) + squat + stuck + squat_up)
  expect finished.outcomes() == [:full, :full] and is_near(finished.reps[1].range_mm, 500, 5)
  expect is_near(finished.reps[1].stall_us, 800_000, 150_000)
}

test "a failure after a stop on the way down is reported once, and its rescue doesn't count" {
  moves = walked_out(80) + squat + stuck + squat_down + [:hold(2000)] + each([], squat_up)
  expect play(squat_or_bench(), moves).outcomes() == [:full, :failed]
}

test "a descent that stops on the way is one lowering" {
  moves = unracked(80) + squat_down + [:hold(1000), :to(-520, 800), :to(80, 1000)]
  [rep] = play_on(exact, :squat, moves).reps else panic("there's one unracked(80) + squat")
  expect is_near(rep.lowering_us, 3_000_000, 100_000) and is_near(rep.range_mm, 600, 5)
}

test "a lift that covers the day's range is up only if it may be at lockout" {
  (exercise, before, lowest) = each(
    (Exercise.squat, List<Move>(), -200),
    (Exercise.bench_press, List<Move>(), -80),
    (Exercise.squat, unracked(80) + squat, 60),
  )

  (top, outcome) = each((lowest + 3, Outcome.full), (lowest - 3, Outcome.failed))
  moves: List<Move> = [:to(200, 700), :to(top - 500, 1500), :to(top, 1000), :hold(1000)]
  at = if before.is_empty() { 0 } else { 1 }
  played = play_on(exact, exercise, before + moves + [:to(top - 500, 1000)], usual_mm: 500)
  expect played.outcomes()[at] == outcome
}

test "if the day's range is much too short, a first squat that fails near the top is full" {
  moves: List<Move> = [:to(80, 600), :to(-420, 1200), :to(-100, 1500), :hold(700), :to(-420, 1000)]
  expect play_on(exact, :squat, moves, usual_mm: 340).outcomes()[0] == :full
}
