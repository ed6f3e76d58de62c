// Generated sets in which the bar is dropped, and bounces under gravity until it's at rest.

import random
import /barbell { Setup, Tracker }
import /src/attempt { Outcome }
import /src/judge { Exercise }
import /src/lifter { Move, any_device, is_near, perform }
import ./gym { play_on, play_set }

// How long a bar takes to fall this far from rest.
fn fall_ms(distance: Int) -> Int { (distance * 2_000_000 / 9810).isqrt() }

// Each bounce rises by `percent` of the fall before it.
fn dropped(from: Int, floor: Int, percent: Int) -> List<Move> {
  var moves: List<Move> = [:fall(floor, fall_ms(from - floor))]
  var rise = (from - floor) * percent / 100
  while rise > 0 {
    moves += [:fly(floor + rise, fall_ms(rise)), :fall(floor, fall_ms(rise))]
    rise = rise * percent / 100
  }

  moves
}

test "a deadlift counts once, however it bounces when it's dropped" (seed: u64) {
  var rng = random.new(seed), moves = List<Move>(), planned = List<Outcome>()
  range = rng.between(350, 900)
  percent = rng.between(5, 55)
  for number in 1..=rng.between(1, 5) {
    is_missed = number > 1 and rng.chance(0.3)
    top = if is_missed { range * rng.between(30, 70) / 100 } else { range }
    moves += [:hold(rng.between(300, 2000)), :to(top, rng.between(700, 2000))]
    moves.push(:hold(rng.between(if is_missed { 600 } else { 1 }, 1500)))
    moves += dropped(top, 0, percent)
    planned.push(if is_missed { :failed } else { :full })
  }

  played = play_on(any_device(edit rng), :deadlift, moves + [:hold(500)])
  expect played.outcomes() == planned and played.summary.bounced == 0
}

test "a squat that's dumped on the safeties is one failed attempt" (seed: u64) {
  var rng = random.new(seed), tracker = Tracker.new(Setup { exercise: :squat })
  bottom = -rng.between(300, 600)
  var moves: List<Move> = [:to(80, 600), :to(bottom, 1200), :to(80, 1000), :hold(800)]

  // She gives up on the way down, or at a sticking point on the way back up.
  height = bottom * rng.between(20, 90) / 100
  if rng.chance(0.5) { moves.push(:to(bottom, 1200)) }
  moves += [:to(height, 1200), :hold(rng.between(600, 1500))]
  moves += dropped(height, bottom - rng.between(20, 150), rng.between(5, 55))

  played = play_set(edit tracker, perform(moves + [:hold(2000)], any_device(edit rng)))
  expect played.outcomes() == [:full, :failed]

  // What's measured is her own rise, if she made one. Its first 10 mm may be lost in the noise.
  failure = played.reps[1]
  expect failure.range_mm == 0
    or (is_near(failure.bottom_mm, bottom, 14) and not failure.is_bounced)
}

test "a press counts once if it's dropped on the hooks or the floor" (seed: u64) {
  var rng = random.new(seed), tracker = Tracker.new(Setup { exercise: :overhead_press })
  shoulders = rng.between(50, 175)
  top = shoulders + rng.between(400, 650)
  var moves: List<Move> = [:to(shoulders, 700), :hold(1000)]
  if rng.chance(0.5) { moves += [:to(top, 1000), :to(shoulders, 1000), :hold(500)] }
  count = moves.count(move => move == :to(top, 1000)) + 1

  moves += [:to(top, 1000), :hold(rng.between(1, 1000))]
  moves += dropped(top, if rng.chance(0.5) { 0 } else { -1200 }, rng.between(5, 55))
  played = play_set(edit tracker, perform(moves + [:hold(2000)], any_device(edit rng)))
  expect played.outcomes() == List.filled(count, Outcome.full)
}

// The bar may hop aside or spring back out of a mat, and so come to rest higher than it landed.
test "wherever a bounce comes to rest, the next lift is as fast as ever" (
  is_press: Bool,
  seed: u64,
) {
  var rng = random.new(seed)
  exercise: Exercise = if is_press { :overhead_press } else { :deadlift }
  var rest = if is_press { rng.between(50, 120) } else { 0 }
  floor = rest
  range = rng.between(500, 900)
  var moves: List<Move> = [:to(floor, 700), :hold(1000)], starts = List<Int>()
  for _ in 0..rng.between(2, 4) {
    starts.push(rest)
    top = rest + range
    rise = rng.between(30, 250)
    rest = floor + rng.between(0, rise / 2 - 6)
    moves += [:to(top, 1000), :hold(rng.between(300, 1000)), :fall(floor, fall_ms(top - floor))]
    moves += [Move.fly(floor + rise, fall_ms(rise))] + dropped(floor + rise, rest, rng.below(40))
    moves.push(:hold(rng.between(600, 12_000)))
  }

  reps = play_on(any_device(edit rng), exercise, moves).reps
  expect reps.size == starts.size
  for at, rep in reps {
    expect rep.outcome is :full and is_near(rep.bottom_mm, starts[at], 14)
    expect rep.stall_us == 0 and not rep.is_bounced and not rep.is_tired
    expect is_near(rep.lifting_us, 1_000_000, 100_000)
  }
}

test "a lift is marked as bounced just if it comes straight from a hard landing" (
  exercise: Exercise,
  seed: u64,
) {
  var rng = random.new(seed), planned = List<Bool>()
  lowers_first = exercise is :squat | :bench_press
  held = if exercise is :deadlift { 0 } else { 100 }
  bottom = if lowers_first { held - 500 } else { held }
  var moves: List<Move> = [:to(held, 700), :hold(1000)]
  if not lowers_first {
    moves += [:to(bottom + 500, 1000), :hold(500)]
    planned.push(false)
  }

  for _ in 0..rng.between(1, 4) {
    is_hard = rng.chance(0.7)
    moves.push(if is_hard { :fall(bottom, rng.between(400, 700)) } else { :to(bottom, 1200) })

    // She may settle first, by a wait or by small rises that sink gently back.
    settles = rng.below(3)
    for _ in 0..settles {
      if rng.chance(0.3) {
        moves.push(:hold(rng.between(600, 2000)))
      } else {
        moves += [
          :to(bottom + rng.between(25, 45), rng.between(200, 300)),
          :to(bottom, rng.between(400, 1500)),
        ]
      }
    }

    moves += [:fly(bottom + 500, 1000), :hold(800)]
    planned.push(is_hard and settles == 0)
  }

  played = play_on(any_device(edit rng), exercise, moves, usual_mm: 500)
  expect played.reps.map(rep => rep.is_bounced) == planned
}
