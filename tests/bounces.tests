// Bars that land hard. The generated ones bounce under gravity until they're at rest.

import random
import /barbell { Setup, Tracker }
import /src/attempt { Outcome }
import /src/judge { Exercise }
import /src/lifter { Move, any_device, exact, is_near, perform }
import ./gym { play, play_on, play_set, squat_or_bench }
import ./moves {
  pull, put_down, racked, squat, squat_down, squat_up, still, unracked, walked_in, walked_out,
}

// How long a bar takes to fall this far from rest.
fn fall_ms(distance: Int) -> Int { (distance * 2_000_000 / 9810).isqrt() }

// Each bounce rises by `percent` of the fall before it.
fn dropped(from: Int, floor: Int, percent: Int) -> List<Move> {
  var moves: List<Move> = [:fall(floor, fall_ms(from - floor))]
  var rise = (from - floor) * percent / 100
  while rise > 0 {
    moves += [:fly(floor + rise, fall_ms(rise)), :fall(floor, fall_ms(rise))]
    rise = rise * percent / 100
  }

  moves
}

// ---- A bounce never counts ----

test "a dropped deadlift's bounces don't count" {
  landing: List<Move> = [
    :fall(0, 335),
    :fly(220, 212),
    :fall(0, 212),
    :fly(80, 128),
    :fall(0, 128),
    :hold(500),
  ]

  expect play(:deadlift, pull + landing + pull + landing).outcomes() == [:full, :full]
}

test "a high bounce isn't a lift, even if it covers the day's range" {
  moves: List<Move> = [:to(600, 1000), :fall(0, 350), :fly(260, 230), :fall(0, 230), :hold(500)]
  expect play_on(exact, :deadlift, moves, usual_mm: 250).outcomes() == [:full]
}

test "a dumped bar's bounce isn't taken for her effort, even if the set ends in mid-bounce" {
  effort: List<Move> = each([], [:to(-340, 600)])
  landing: List<Move> = each([], [:fall(-570, 140), :hold(2000)])
  moves =
    walked_out(80) + squat + squat_down + effort + [:fall(-570, 200), :fly(-450, 150)] + landing
  played = play(squat_or_bench(), moves)
  expect played.outcomes() == [:full, :failed] and played.reps[1].range_mm == 0
}

test "a deadlift counts once, however it bounces when it's dropped" (seed: u64) {
  var rng = random.new(seed), moves = List<Move>(), planned = List<Outcome>()
  range = rng.between(350, 900)
  percent = rng.between(5, 55)
  for number in 1..=rng.between(1, 5) {
    is_missed = number > 1 and rng.chance(0.3)
    top = if is_missed { range * rng.between(30, 70) / 100 } else { range }
    moves += [:hold(rng.between(300, 2000)), :to(top, rng.between(700, 2000))]
    moves.push(:hold(rng.between(if is_missed { 600 } else { 1 }, 1500)))
    moves += dropped(top, 0, percent)
    planned.push(if is_missed { :failed } else { :full })
  }

  played = play_on(any_device(edit rng), :deadlift, moves + [:hold(500)])
  expect played.outcomes() == planned and played.summary.bounced == 0
}

test "a squat that's dumped on the safeties is one failed attempt" (seed: u64) {
  var rng = random.new(seed), tracker = Tracker.new(Setup { exercise: :squat })
  bottom = -rng.between(300, 600)
  var moves: List<Move> = [:to(80, 600), :to(bottom, 1200), :to(80, 1000), :hold(800)]

  // She gives up on the way down, or at a sticking point on the way back up.
  height = bottom * rng.between(20, 90) / 100
  if rng.chance(0.5) { moves.push(:to(bottom, 1200)) }
  moves += [:to(height, 1200), :hold(rng.between(600, 1500))]
  moves += dropped(height, bottom - rng.between(20, 150), rng.between(5, 55))

  played = play_set(edit tracker, perform(moves + [:hold(2000)], any_device(edit rng)))
  expect played.outcomes() == [:full, :failed]

  // What's measured is her own rise, if she made one. Its first 10 mm may be lost in the noise.
  failure = played.reps[1]
  expect failure.range_mm == 0
    or (is_near(failure.bottom_mm, bottom, 14) and not failure.is_bounced)
}

test "a press counts once if it's dropped on the hooks or the floor" (seed: u64) {
  var rng = random.new(seed), tracker = Tracker.new(Setup { exercise: :overhead_press })
  shoulders = rng.between(50, 175)
  top = shoulders + rng.between(400, 650)
  var moves: List<Move> = [:to(shoulders, 700), :hold(1000)]
  if rng.chance(0.5) { moves += [:to(top, 1000), :to(shoulders, 1000), :hold(500)] }
  count = moves.count(move => move == :to(top, 1000)) + 1

  moves += [:to(top, 1000), :hold(rng.between(1, 1000))]
  moves += dropped(top, if rng.chance(0.5) { 0 } else { -1200 }, rng.between(5, 55))
  played = play_set(edit tracker, perform(moves + [:hold(2000)], any_device(edit rng)))
  expect played.outcomes() == List.filled(count, Outcome.full)
}

// ---- A bounce is no part of the next deadlift or press ----

test "a bounce that comes to rest 25 mm from where it landed is no part of the next lift" {
  lift: List<Move> = [:to(600, 1000), :hold(500)]
  landing: List<Move> = [:fall(0, 350), :fly(80, 130), :fall(25, 110), :hold(3000)]
  moves = lift + landing + lift + [:to(0, 1000), :hold(1000)]
  played = play(:deadlift, still + moves, usual_mm: each(600, none))
  expect played.outcomes() == [:full, :full] and is_near(played.reps[0].range_mm, 600, 10)

  second = played.reps[1]
  expect second.stall_us == 0 and not second.is_bounced and not second.is_tired
  expect is_near(second.range_mm, 575, 10)
}

test "a bounce is no part of the next deadlift if it falls over half way back" {
  (rest, bottom) = each((39, 39), (40, 0))
  landing: List<Move> = [
    :to(500, 1000),
    :fall(0, 320),
    :fly(80, 130),
    :fall(rest, 100),
    :hold(1000),
  ]
  reps = play_on(exact, :deadlift, landing + [:to(500, 1000), :to(0, 1000)]).reps
  expect reps.map(rep => rep.bottom_mm) == [0, bottom]
}

// The bar may hop aside or spring back out of a mat, and so come to rest higher than it landed.
test "wherever a bounce comes to rest, the next lift is as fast as ever" (
  is_press: Bool,
  seed: u64,
) {
  var rng = random.new(seed)
  exercise: Exercise = if is_press { :overhead_press } else { :deadlift }
  var rest = if is_press { rng.between(50, 120) } else { 0 }
  floor = rest
  range = rng.between(500, 900)
  var moves: List<Move> = [:to(floor, 700), :hold(1000)], starts = List<Int>()
  for _ in 0..rng.between(2, 4) {
    starts.push(rest)
    top = rest + range
    rise = rng.between(30, 250)
    rest = floor + rng.between(0, rise / 2 - 6)
    moves += [:to(top, 1000), :hold(rng.between(300, 1000)), :fall(floor, fall_ms(top - floor))]
    moves += [Move.fly(floor + rise, fall_ms(rise))] + dropped(floor + rise, rest, rng.below(40))
    moves.push(:hold(rng.between(600, 12_000)))
  }

  reps = play_on(any_device(edit rng), exercise, moves).reps
  expect reps.size == starts.size
  for at, rep in reps {
    expect rep.outcome is :full and is_near(rep.bottom_mm, starts[at], 14)
    expect rep.stall_us == 0 and not rep.is_bounced and not rep.is_tired
    expect is_near(rep.lifting_us, 1_000_000, 100_000)
  }
}

// ---- A lift that comes straight from a hard landing is marked ----

test "a lift that's bounced off the floor counts, and is marked" {
  played = play(:deadlift, pull + [:fall(0, 600), :fly(550, 900)] + put_down)
  expect played.outcomes() == [:full, :full]
  expect played.reps.map(lift => lift.is_bounced) == [false, true]
}

test "a squat's bounce is part of it, even if the bar falls back before it's lifted" {
  bounce: List<Move> = each([:fly(80, 900)], [:fly(-290, 170), :fall(-410, 160)])
  moves = walked_out(80) + [Move.fall(-420, 600)] + bounce + squat_up + walked_in(80)
  played = play(squat_or_bench(), moves)
  expect played.outcomes() == [:full] and played.reps[0].is_bounced
}

test "a lift that begins 2 s after a hard landing isn't marked as bounced" {
  landing = unracked() + [:fall(-440, 600), :to(-380, 300), :to(-440, 2000)]
  moves = landing + [:to(60, 1000), :hold(1000)] + racked
  played = play(:squat, still + moves, usual_mm: 500)
  expect played.outcomes() == [:full] and is_near(played.reps[0].range_mm, 500, 10)
  expect not played.reps[0].is_bounced
}

test "a lift within 0.25 s of a hard landing is marked as bounced, even after a gentle touch" {
  landing: List<Move> = [:fall(-420, 600), :to(-395, 80), :to(-420, 100), :fly(80, 900)]
  played = play_on(exact, :squat, walked_out(80) + landing + walked_in(80))
  expect played.reps.map(lift => lift.is_bounced) == [true]
}

test "a lift is marked as bounced just if it comes straight from a hard landing" (
  exercise: Exercise,
  seed: u64,
) {
  var rng = random.new(seed), planned = List<Bool>()
  lowers_first = exercise is :squat | :bench_press
  held = if exercise is :deadlift { 0 } else { 100 }
  bottom = if lowers_first { held - 500 } else { held }
  var moves: List<Move> = [:to(held, 700), :hold(1000)]
  if not lowers_first {
    moves += [:to(bottom + 500, 1000), :hold(500)]
    planned.push(false)
  }

  for _ in 0..rng.between(1, 4) {
    is_hard = rng.chance(0.7)
    moves.push(if is_hard { :fall(bottom, rng.between(400, 700)) } else { :to(bottom, 1200) })

    // She may settle first, by a wait or by small rises that sink gently back.
    settles = rng.below(3)
    for _ in 0..settles {
      if rng.chance(0.3) {
        moves.push(:hold(rng.between(600, 2000)))
      } else {
        moves += [
          :to(bottom + rng.between(25, 45), rng.between(200, 300)),
          :to(bottom, rng.between(400, 1500)),
        ]
      }
    }

    moves += [:fly(bottom + 500, 1000), :hold(800)]
    planned.push(is_hard and settles == 0)
  }

  played = play_on(any_device(edit rng), exercise, moves, usual_mm: 500)
  expect played.reps.map(rep => rep.is_bounced) == planned
}
