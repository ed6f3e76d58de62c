// Taking a squat's or a bench press's bar out of the rack, and putting it back.

import random
import /barbell { Setup, Tracker }
import /src/attempt { Outcome }
import /src/judge { Exercise }
import /src/lifter { Move, any_device, devices, exact, is_near, perform }
import ./client { Client, held_height, tolerance_mm }
import ./gym { play, play_on, play_set, squat_or_bench }
import ./moves {
  bench_press, racked, slanting_walk_in, slanting_walkout, squat, squat_down, unracked, walked_in,
  walked_out,
}

// ---- Unracking and walking out ----

test "unracking a squat never counts, however high or often" {
  high: List<Move> = [:to(each(40, 250, 600), 900), :hold(1000), :to(0, 900)]
  moves = walked_out(80) + walked_in(80) + high + walked_out(80) + walked_in(80) + walked_out(80)
  expect play(squat_or_bench(), moves).reps.is_empty()
}

test "racking and unracking between squats doesn't count" {
  moves = walked_out(80) + squat + walked_in(80) + walked_out(80) + squat + walked_in(80)
  expect play(squat_or_bench(), moves).outcomes() == [:full, :full]
}

test "a walkout that shortens a slanting cord doesn't count" {
  single = slanting_walkout + [:to(-660, 1200), :to(-160, 1000), :hold(800)] + slanting_walk_in
  played = play(:squat, slanting_walkout + slanting_walk_in + single + single)
  expect played.outcomes() == [:full, :full]
  expect played.reps.all(lift => is_near(lift.range_mm, 500, 5))
}

test "after a squat, a bar that's left within a walkout of the hooks hasn't failed" {
  (height, outcomes) = each((-190, [Outcome.full][..]), (-210, [Outcome.full, :failed][..]))
  moves = unracked(80) + squat + [:to(height, 1000), :hold(11_000)]
  expect play_on(exact, :squat, moves, usual_mm: 500).outcomes() == outcomes
}

test "a second walkout isn't taken for the start of a descent that stops early" {
  first: List<Move> = [:to(-660, 1200), :to(-160, 1000), :hold(800), :to(85, 2000), :to(0, 500)]
  shallow: List<Move> = [:to(-200, 400), :hold(600), :to(-280, 500), :hold(600), :to(-500, 800)]
  moves = slanting_walkout + first + slanting_walkout + shallow + [:to(-160, 800), :hold(800)]
  expect play(:squat, moves).outcomes() == [:full, :partial]
}

test "a squat that covers the day's range needn't get back to a lockout from before it was racked" {
  lower_walkout: List<Move> = [:to(0, 500), :hold(1000), :to(85, 500), :to(-25, 900), :hold(1000)]
  moves = unracked(80)
    + squat
    + lower_walkout
    + [:to(-525, 1200), :to(-25, 1000), :to(-525, 1200), :to(-25, 1000)]
  expect play_on(exact, :squat, moves, usual_mm: 500).outcomes() == [:full, :full, :full]
}

test "taking the bar out again may count, from hooks over 30 mm below where the set began" {
  (hooks, count) = each((-27, 2), (-60, 3))
  moves = unracked() + bench_press() + [:to(hooks, 600), :hold(2000)] + unracked() + bench_press()
  expect play(squat_or_bench(), moves).reps.size == count
}

// ---- Going straight down from the lift-off ----

// Bench presses of 350 mm. The cord slants to the rack, so lockout reads 50 mm below the hooks.
const lift_off: List<Move> = [:hold(500), :to(40, 400)]

const bench = bench_press(lockout: -50)

test "a descent straight from the rack needn't be lifted back to that height" {
  moves = [Move.to(145, 500)] + squat + squat + walked_in(80)
  expect play(:bench_press, moves).outcomes() == [:full, :full]
}

test "a lift that's lowered straight from the lift-off is full if it covers the day's range" {
  put_back = lift_off + racked
  moves = lift_off + bench + bench + put_back + lift_off + bench + put_back
  played = play(:bench_press, moves, usual_mm: 350)
  expect played.outcomes() == [:full, :full, :full]
  expect played.reps.all(lift => is_near(lift.range_mm, 350, 5) and lift.stall_us == 0)
}

test "with no range, a lift straight from the lift-off reads as a failure, but later ones count" {
  played = play(:bench_press, lift_off + bench + bench + bench + bench)
  expect played.outcomes() == [:failed, :full, :full]
}

// ---- Running on into racking ----

test "racking is no part of a lift that runs on into it, or of the day's range" {
  var tracker = Tracker.new(Setup { exercise: :bench_press })
  hand_off = lift_off + [:to(-50, 700), :hold(1000)]
  walk_in: List<Move> = [:to(40, 700), :to(0, 400), :hold(1000)]
  points = perform(hand_off + bench + [:to(-400, 1200), :to(-50, 1000)] + walk_in, each(devices))
  for _ in 0..6 {
    played = play_set(edit tracker, points)
    expect played.outcomes() == [:full, :full] and is_near(played.reps[1].range_mm, 350, 5)
    expect is_near(played.reps[1].mean_speed_mm_s, 350, 35) and not played.reps[1].is_tired
  }
}

test "a lift that runs on into racking counts once, and so do the lifts after it" {
  run_on = squat_down + [:to(200, 1300)] + racked
  before = each([], squat)
  moves = walked_out(80) + before + run_on + walked_out(80) + squat + squat + walked_in(80)
  played = play(squat_or_bench(), moves)
  expect played.reps.size == if before.is_empty() { 3 } else { 4 }
  expect played.reps.all(lift => is_near(lift.bottom_mm, -420, 5) and lift.stall_us == 0)
}

test "a squat that runs on into racking doesn't make the next walkout a squat" {
  run_on = slanting_walkout + [:to(-660, 1200)] + slanting_walk_in
  played = play_on(exact, :squat, run_on + slanting_walkout + slanting_walk_in, usual_mm: 500)
  expect played.outcomes() == [:full]
}

test "locking out after a lift that fell short isn't racking, even if that one set the day's range" {
  moves = walked_out(80) + squat_down + [:to(20, 900)] + squat + squat + walked_in(80)
  played = play(squat_or_bench(), moves)
  expect played.reps.size == 3 and is_near(played.reps[1].range_mm, 500, 5)
}

// Her lockout is far enough under the lift-off for the way there to be over a ninth of her range.
test "however soon she racks the bar, that's no part of her last lift" (is_squat: Bool, seed: u64) {
  var rng = random.new(seed)
  exercise: Exercise = if is_squat { :squat } else { :bench_press }
  device = any_device(edit rng)
  (held, range) = (held_height(exercise, edit rng), rng.between(350, 750))
  var tracker = Tracker.new(Setup { exercise, usual_range_mm: range })
  var client = Client { exercise, held, range, rng }
  client.get_set(is_hasty: false)
  for _ in 0..rng.below(3) { client.attempt(:clean) }

  // She may stall in her last lift, and may not even slow down at its top.
  var moves = client.moves + [:to(held - range, 1200)]
  if rng.chance(0.3) { moves += [:to(held - range / 2, 600), :hold(800)] }
  if rng.chance(0.7) { moves += [:to(held, 900), :hold(rng.between(1, 400))] }
  moves += [:to(max(held + range / 6, rng.between(40, 150)), 1000)] + racked

  points = perform(moves, device)
  reps = play_set(edit tracker, points).reps
  expect reps.size == client.planned.size + 1
  last = reps[reps.size - 1]
  top = last.bottom_mm + last.range_mm
  expect last.outcome is :full and is_near(top, held, tolerance_mm)

  // Its time ends in the last 15 mm of that.
  rise = points.filter(point => point.time > last.start_us)
  arrival = rise.find_where(point => point.height >= top) else panic("she gets to the top")
  below = rise[..arrival].last_where(point => point.height < top - 15) else panic("she rises")
  expect below.time <= last.start_us + last.lifting_us <= rise[arrival].time
}
