// Squats and bench presses. The hooks are at height 0, and the lifter holds the bar at 80.

import /barbell { Setup, Tracker }
import /src/lifter { Move, devices, exact, is_near, perform }
import ./gym { play, play_on, play_set, squat_or_bench }
import ./moves { still }

const unrack: List<Move> = [:hold(500), :to(100, 500), :to(60, 400), :to(80, 400), :hold(1000)]
const rerack: List<Move> = [:to(55, 400), :to(95, 400), :to(0, 500), :hold(1000)]
const down: List<Move> = [:to(-420, 1200)]
const up: List<Move> = [:to(80, 1000), :hold(800)]
const rep = down + up

test "unracking never counts, however high or often" {
  high: List<Move> = [:to(each(40, 250, 600), 900), :hold(1000), :to(0, 900)]
  expect play(squat_or_bench(), unrack + rerack + high + unrack + rerack + unrack).reps.is_empty()
}

test "nor does it count between repetitions" {
  played = play(squat_or_bench(), unrack + rep + rerack + unrack + rep + rerack)
  expect played.outcomes() == [:full, :full]
}

test "nor does a walkout that shortens a slanting cord" {
  out: List<Move> = [:to(85, 500), :to(-160, 2000), :hold(1000)]
  back: List<Move> = [:to(85, 2000), :to(0, 500), :hold(1000)]
  squat: List<Move> = [:to(-660, 1200), :to(-160, 1000), :hold(800)]
  played = play(:squat, out + back + out + squat + back + out + squat + back)
  expect played.outcomes() == [:full, :full]
  expect played.reps.all(lift => is_near(lift.range_mm, 500, 5))
}

const paused_and_not = down + [:hold(1000)] + up + rep

test "each repetition is measured" {
  played = play(squat_or_bench(), unrack + paused_and_not + rerack)
  expect played.outcomes() == [:full, :full]
  expect played.reps.all(lift => is_near(lift.mean_speed_mm_s, 500, 25) and not lift.is_bounced)
  expect is_near(played.reps[0].pause_us, 1_000_000, 70_000) and played.reps[1].pause_us < 70_000
}

// The last device is both slow and noisy, and may take a reading longer to show the pause.
test "each repetition is reported within 0.3 s of the top" {
  played = play_on(each(devices[..4]), squat_or_bench(), unrack + paused_and_not + rerack)
  expect is_near(played.reported_ms[0], 6150, 150) and is_near(played.reported_ms[1], 9150, 150)
}

test "repetitions need no pause between them" {
  nonstop = down + [:to(80, 700)]
  played = play(squat_or_bench(), unrack + nonstop + nonstop + nonstop)
  expect played.outcomes() == [:full, :full, :full]
}

test "a lift that stalls, or even sags, and then continues counts once" {
  (stall, sag) = each((-375, -375), (-200, -200), (-200, -290), (0, -15))
  played = play(squat_or_bench(), unrack + down + [:to(stall, 500), :to(sag, 1500)] + up + rerack)
  expect played.outcomes() == [:full] and is_near(played.reps[0].range_mm, 500, 5)
  expect is_near(played.reps[0].stall_us, 1_500_000, 150_000)
}

test "a bounce is part of its repetition, even if the bar falls back before it's lifted" {
  bounce: List<Move> = each([:fly(80, 900)], [:fly(-290, 170), :fall(-410, 160)])
  played = play(squat_or_bench(), unrack + [Move.fall(-420, 600)] + bounce + up + rerack)
  expect played.outcomes() == [:full] and played.reps[0].is_bounced
}

test "a lift that begins 2 s after a hard landing isn't marked as bounced" {
  landing: List<Move> = [
    :to(60, 500),
    :hold(1000),
    :fall(-440, 600),
    :to(-380, 300),
    :to(-440, 2000),
  ]
  moves = landing + [:to(60, 1000), :hold(1000), :to(0, 600), :hold(1000)]
  played = play(:squat, still + moves, usual_mm: 500)
  expect played.outcomes() == [:full] and is_near(played.reps[0].range_mm, 500, 10)
  expect not played.reps[0].is_bounced
}

test "one that begins within 0.25 s of it is, even after a second, gentle touch" {
  landing: List<Move> = [:fall(-420, 600), :to(-395, 80), :to(-420, 100), :fly(80, 900)]
  played = play_on(exact, :squat, unrack + landing + rerack)
  expect played.reps.map(lift => lift.is_bounced) == [true]
}

test "a shallow repetition is partial, and so is one that isn't locked out" {
  shallow = [Move.to(each(-300, -80), 800)] + up
  unlocked = down + [:to(-20, 700)]
  played = play(squat_or_bench(), unrack + rep + shallow + unlocked + rep + rerack)
  expect played.outcomes() == [:full, :partial, :partial, :full]
}

test "a lift that sinks back has failed, and its rescue doesn't count" {
  failure = down + [:to(each(-250, -30), 900), :hold(700), :to(-440, 800), :hold(2000)]
  played = play(squat_or_bench(), unrack + failure + up + rep + failure + up + rerack)
  expect played.outcomes() == [:failed, :full, :failed]
}

test "a bar that's still at the bottom when the set ends is a failed attempt" {
  effort: List<Move> = each([], [:to(-370, 500), :to(-420, 500)])
  played = play(squat_or_bench(), unrack + rep + down + effort + [:hold(2000)])
  expect played.outcomes() == [:full, :failed]
}

test "a descent straight from the rack needn't be lifted back to that height" {
  moves = [Move.to(145, 500)] + rep + rep + rerack
  expect play(:bench_press, moves).outcomes() == [:full, :full]
}

test "a bar that's left on the safeties has failed after ten seconds, and only once" {
  played = play(squat_or_bench(), unrack + down + [:hold(30_000)] + up + rerack + [:hold(30_000)])
  expect played.outcomes() == [:failed] and is_near(played.reported_ms[0], 14_150, 150)
}

test "a dumped bar's bounce isn't taken for her effort, even if the set ends in mid-bounce" {
  effort: List<Move> = each([], [:to(-340, 600)])
  landing: List<Move> = each([], [:fall(-570, 140), :hold(2000)])
  moves = unrack + rep + down + effort + [:fall(-570, 200), :fly(-450, 150)] + landing
  played = play(squat_or_bench(), moves)
  expect played.outcomes() == [:full, :failed] and played.reps[1].range_mm == 0
}

// She stops on the way down, and sticks just under that height on the way up.
const stuck: List<Move> = [:to(-25, 500), :hold(600), :to(-420, 800), :to(-50, 1500), :hold(800)]

test "a stop on the way down isn't taken for the top" {
  finished = play(squat_or_bench(), unrack + rep + stuck + up)
  expect finished.outcomes() == [:full, :full] and is_near(finished.reps[1].range_mm, 500, 5)
  expect is_near(finished.reps[1].stall_us, 800_000, 150_000)
}

test "so a failure after one is reported once, and its rescue doesn't count" {
  played = play(squat_or_bench(), unrack + rep + stuck + down + [:hold(2000)] + each([], up))
  expect played.outcomes() == [:full, :failed]
}

// Bench presses of 350 mm. The cord slants to the rack, so lockout reads 50 mm below the hooks.
const lift_off: List<Move> = [:hold(500), :to(40, 400)]
const bench: List<Move> = [:to(-400, 1200), :to(-50, 1000), :hold(800)]

test "a lift that's lowered straight from the lift-off is full if it covers the day's range" {
  racked = lift_off + [:to(0, 400), :hold(1000)]
  moves = lift_off + bench + bench + racked + lift_off + bench + racked
  played = play(:bench_press, moves, usual_mm: 350)
  expect played.outcomes() == [:full, :full, :full]
  expect played.reps.all(lift => is_near(lift.range_mm, 350, 5) and lift.stall_us == 0)
}

test "with no range to go by it reads as a failure and a rescue, but the rest of the set counts" {
  played = play(:bench_press, lift_off + bench + bench + bench + bench)
  expect played.outcomes() == [:failed, :full, :full]
}

test "racking is no part of a lift that runs on into it, or of the day's range" {
  var tracker = Tracker.new(Setup { exercise: :bench_press })
  hand_off = lift_off + [:to(-50, 700), :hold(1000)]
  walk_in: List<Move> = [:to(40, 700), :to(0, 400), :hold(1000)]
  points = perform(hand_off + bench + [:to(-400, 1200), :to(-50, 1000)] + walk_in, each(devices))
  for _ in 0..6 {
    played = play_set(edit tracker, points)
    expect played.outcomes() == [:full, :full] and is_near(played.reps[1].range_mm, 350, 5)
    expect is_near(played.reps[1].mean_speed_mm_s, 350, 35) and not played.reps[1].is_tired
  }
}

test "a lift that runs on into racking counts once, and so do the lifts after it" {
  run_on = down + [:to(200, 1300), :to(0, 600), :hold(1000)]
  before = each([], rep)
  played = play(squat_or_bench(), unrack + before + run_on + unrack + rep + rep + rerack)
  expect played.reps.size == if before.is_empty() { 3 } else { 4 }
  expect played.reps.all(lift => is_near(lift.bottom_mm, -420, 5) and lift.stall_us == 0)
}

test "locking out after a lift that fell short isn't racking, even if that one set the day's range" {
  played = play(squat_or_bench(), unrack + down + [:to(20, 900)] + rep + rep + rerack)
  expect played.reps.size == 3 and is_near(played.reps[1].range_mm, 500, 5)
}

test "a second walkout isn't taken for the start of a descent that stops early" {
  out: List<Move> = [:to(85, 500), :to(-160, 2000), :hold(1000)]
  first: List<Move> = [:to(-660, 1200), :to(-160, 1000), :hold(800), :to(85, 2000), :to(0, 500)]
  shallow: List<Move> = [:to(-200, 400), :hold(600), :to(-280, 500), :hold(600), :to(-500, 800)]
  moves = out + first + out + shallow + [:to(-160, 800), :hold(800)]
  expect play(:squat, moves).outcomes() == [:full, :partial]
}
