// Squats and bench presses. The hooks are at height 0, and the lifter holds the bar at 80.

import /barbell { Setup, Tracker }
import /src/lifter { Move, devices, is_near, perform }
import ./gym { play, play_on, play_set, squat_or_bench }
import ./moves {
  bench_press, racked, slanting_walk_in, slanting_walkout, squat, squat_down, squat_up, walked_in,
  walked_out,
}

test "unracking never counts, however high or often" {
  high: List<Move> = [:to(each(40, 250, 600), 900), :hold(1000), :to(0, 900)]
  moves = walked_out(80) + walked_in(80) + high + walked_out(80) + walked_in(80) + walked_out(80)
  expect play(squat_or_bench(), moves).reps.is_empty()
}

test "nor does it count between repetitions" {
  moves = walked_out(80) + squat + walked_in(80) + walked_out(80) + squat + walked_in(80)
  expect play(squat_or_bench(), moves).outcomes() == [:full, :full]
}

test "nor does a walkout that shortens a slanting cord" {
  single = slanting_walkout + [:to(-660, 1200), :to(-160, 1000), :hold(800)] + slanting_walk_in
  played = play(:squat, slanting_walkout + slanting_walk_in + single + single)
  expect played.outcomes() == [:full, :full]
  expect played.reps.all(lift => is_near(lift.range_mm, 500, 5))
}

const paused_and_not = squat_down + [:hold(1000)] + squat_up + squat

test "each repetition is measured" {
  played = play(squat_or_bench(), walked_out(80) + paused_and_not + walked_in(80))
  expect played.outcomes() == [:full, :full]
  expect played.reps.all(lift => is_near(lift.mean_speed_mm_s, 500, 25) and not lift.is_bounced)
  expect is_near(played.reps[0].pause_us, 1_000_000, 70_000) and played.reps[1].pause_us < 70_000
}

// The last device is both slow and noisy, and may take a reading longer to show the pause.
test "each repetition is reported within 0.3 s of the top" {
  moves = walked_out(80) + paused_and_not + walked_in(80)
  played = play_on(each(devices[..4]), squat_or_bench(), moves)
  expect is_near(played.reported_ms[0], 6150, 150) and is_near(played.reported_ms[1], 9150, 150)
}

test "repetitions need no pause between them" {
  nonstop = squat_down + [:to(80, 700)]
  played = play(squat_or_bench(), walked_out(80) + nonstop + nonstop + nonstop)
  expect played.outcomes() == [:full, :full, :full]
}

test "a lift that stalls, or even sags, and then continues counts once" {
  (stall, sag) = each((-375, -375), (-200, -200), (-200, -290), (0, -15))
  moves = walked_out(80) + squat_down + [:to(stall, 500), :to(sag, 1500)] + squat_up + walked_in(80)
  played = play(squat_or_bench(), moves)
  expect played.outcomes() == [:full] and is_near(played.reps[0].range_mm, 500, 5)
  expect is_near(played.reps[0].stall_us, 1_500_000, 150_000)
}

test "a shallow repetition is partial, and so is one that isn't locked out" {
  shallow = [Move.to(each(-300, -80), 800)] + squat_up
  unlocked = squat_down + [:to(-20, 700)]
  moves = walked_out(80) + squat + shallow + unlocked + squat + walked_in(80)
  expect play(squat_or_bench(), moves).outcomes() == [:full, :partial, :partial, :full]
}

test "a descent straight from the rack needn't be lifted back to that height" {
  moves = [Move.to(145, 500)] + squat + squat + walked_in(80)
  expect play(:bench_press, moves).outcomes() == [:full, :full]
}

// She stops on the way down, and sticks just under that height on the way up.
const stuck: List<Move> = [:to(-25, 500), :hold(600), :to(-420, 800), :to(-50, 1500), :hold(800)]

test "a stop on the way down isn't taken for the top" {
  finished = play(squat_or_bench(), walked_out(80) + squat + stuck + squat_up)
  expect finished.outcomes() == [:full, :full] and is_near(finished.reps[1].range_mm, 500, 5)
  expect is_near(finished.reps[1].stall_us, 800_000, 150_000)
}

test "so a failure after one is reported once, and its rescue doesn't count" {
  moves = walked_out(80) + squat + stuck + squat_down + [:hold(2000)] + each([], squat_up)
  expect play(squat_or_bench(), moves).outcomes() == [:full, :failed]
}

// Bench presses of 350 mm. The cord slants to the rack, so lockout reads 50 mm below the hooks.
const lift_off: List<Move> = [:hold(500), :to(40, 400)]
const bench = bench_press(lockout: -50)

test "a lift that's lowered straight from the lift-off is full if it covers the day's range" {
  put_back = lift_off + racked
  moves = lift_off + bench + bench + put_back + lift_off + bench + put_back
  played = play(:bench_press, moves, usual_mm: 350)
  expect played.outcomes() == [:full, :full, :full]
  expect played.reps.all(lift => is_near(lift.range_mm, 350, 5) and lift.stall_us == 0)
}

test "with no range to go by it reads as a failure and a rescue, but the rest of the set counts" {
  played = play(:bench_press, lift_off + bench + bench + bench + bench)
  expect played.outcomes() == [:failed, :full, :full]
}

test "racking is no part of a lift that runs on into it, or of the day's range" {
  var tracker = Tracker.new(Setup { exercise: :bench_press })
  hand_off = lift_off + [:to(-50, 700), :hold(1000)]
  walk_in: List<Move> = [:to(40, 700), :to(0, 400), :hold(1000)]
  points = perform(hand_off + bench + [:to(-400, 1200), :to(-50, 1000)] + walk_in, each(devices))
  for _ in 0..6 {
    played = play_set(edit tracker, points)
    expect played.outcomes() == [:full, :full] and is_near(played.reps[1].range_mm, 350, 5)
    expect is_near(played.reps[1].mean_speed_mm_s, 350, 35) and not played.reps[1].is_tired
  }
}

test "a lift that runs on into racking counts once, and so do the lifts after it" {
  run_on = squat_down + [:to(200, 1300)] + racked
  before = each([], squat)
  moves = walked_out(80) + before + run_on + walked_out(80) + squat + squat + walked_in(80)
  played = play(squat_or_bench(), moves)
  expect played.reps.size == if before.is_empty() { 3 } else { 4 }
  expect played.reps.all(lift => is_near(lift.bottom_mm, -420, 5) and lift.stall_us == 0)
}

test "locking out after a lift that fell short isn't racking, even if that one set the day's range" {
  moves = walked_out(80) + squat_down + [:to(20, 900)] + squat + squat + walked_in(80)
  played = play(squat_or_bench(), moves)
  expect played.reps.size == 3 and is_near(played.reps[1].range_mm, 500, 5)
}

test "a second walkout isn't taken for the start of a descent that stops early" {
  first: List<Move> = [:to(-660, 1200), :to(-160, 1000), :hold(800), :to(85, 2000), :to(0, 500)]
  shallow: List<Move> = [:to(-200, 400), :hold(600), :to(-280, 500), :hold(600), :to(-500, 800)]
  moves = slanting_walkout + first + slanting_walkout + shallow + [:to(-160, 800), :hold(800)]
  expect play(:squat, moves).outcomes() == [:full, :partial]
}
