// Squats and bench presses that fail, are tried again, and are brought up by a spotter.

import random
import /src/attempt { Outcome }
import /src/judge { Exercise }
import /src/lifter { Move, any_device, exact, is_near }
import ./gym { play, play_on }
import ./moves { bench_press, racked, squat, squat_down, still, unracked }

fn stuck_at(height: Int, bottom: Int) -> List<Move> {
  [:to(height, 1500), :hold(500), :to(bottom, 1000), :hold(500)]
}

// She gets to `first` and then to `second`, and the spotter brings the bar back to the top.
fn two_tries(top: Int, bottom: Int, first: Int, second: Int) -> List<Move> {
  [Move.hold(1000), :to(top + 20, 500), :to(top, 400), :hold(1000), :to(bottom, 1200)]
    + stuck_at(first, bottom)
    + stuck_at(second, bottom)
    + [:hold(500), :to(top, 1500), :hold(1000)]
}

// ---- Second tries ----

test "a squat's rescue doesn't count after a second try that got just as high" {
  played = play(:squat, two_tries(80, -420, -120, -120) + racked, usual_mm: 500)
  expect played.outcomes() == [:failed] and is_near(played.reps[0].range_mm, 300, 5)
}

test "a rescue doesn't count after a second try that got higher, and the next squat does" {
  played = play(:squat, two_tries(80, -420, -120, -80) + squat + racked, usual_mm: 500)
  expect played.outcomes() == [:failed, :full]
  expect is_near(played.reps[0].range_mm, 300, 5) and is_near(played.reps[1].range_mm, 500, 5)
}

test "a bench press's rescue doesn't count after a second try that got just as high" {
  played = play(:bench_press, two_tries(60, -290, -50, -50) + racked, usual_mm: 350)
  expect played.outcomes() == [:failed] and is_near(played.reps[0].range_mm, 240, 5)
}

test "a second try that gets less far than a failure doesn't make the rescue count" {
  failure: List<Move> = [:to(-120, 900), :hold(700), :to(-420, 700)]
  second_try: List<Move> = [:to(-143, 900), :hold(700), :to(-420, 700)]
  moves = unracked(80) + squat_down + failure + second_try + [:to(80, 1000)]
  expect play_on(exact, :squat, moves, usual_mm: 500).outcomes() == [:failed]
}

test "a try is taken for the rescue within 30 mm of the top or the hooks, or at 90% of the range" {
  (top, bottom, lowest) = each((80, -420, -30), (-100, -520, -130), (80, -600, -150))
  (height, count) = each((lowest, 2), (lowest - 1, 1))
  failure: List<Move> = [:to(bottom, 1200), :to(bottom + 250, 1500), :to(bottom, 1000)]
  second_try: List<Move> = [:to(height, 700), :to(bottom, 1000)]
  moves = [Move.to(top, 600), :hold(500)] + failure + second_try + [:to(top, 1000), :hold(500)]
  expect play_on(exact, :squat, moves, usual_mm: 500).outcomes().size == count
}

// Any number of tries that get no higher than `highest`. The bar may sink lower than it first went,
// lie there for a long time, or not sink at all before it rises again.
fn any_tries(bottom: Int, highest: Int, edit rng: random.Rng) -> List<Move> {
  var moves = List<Move>()
  for _ in 0..rng.below(5) {
    height = if rng.chance(0.3) { highest } else { rng.between(bottom, highest) }
    moves += [:to(height, rng.between(700, 2000)), :hold(rng.between(1, 1500))]
    if rng.chance(0.8) {
      moves += [:to(bottom - rng.below(200), 1000), :hold(rng.between(1, 12_000))]
    }
  }

  moves
}

test "a failure is reported once, and the lifts after its rescue count" (
  is_squat: Bool,
  seed: u64,
) {
  var rng = random.new(seed), moves = List<Move>(), planned = List<Outcome>()
  exercise: Exercise = if is_squat { :squat } else { :bench_press }
  device = any_device(edit rng)
  (held, range) = (rng.between(if is_squat { -170 } else { -50 }, 120), rng.between(350, 750))
  for _ in 0..rng.between(1, 2) {
    // She may go straight down from the lift-off, and may make some good lifts first.
    var top = rng.between(50, 150)
    moves += [:hold(1000), :to(top, 600)]
    if rng.chance(0.7) {
      top = held
      moves += [:to(held, 800), :hold(1000)]
    }

    for is_missed in List.filled(rng.below(2), false) + [true] + List.filled(rng.below(3), false) {
      bottom = held - range * rng.between(98, 102) / 100
      moves.push(:to(bottom, 1200))
      if is_missed {
        // She's pinned at the bottom, or sticks on the way up.
        sticking_point = bottom + min(range, top - bottom) * rng.between(40, 75) / 100
        moves += if rng.chance(0.2) { [:hold(11_000)] } else { stuck_at(sticking_point, bottom) }

        // The 20 mm are for the noise, and for the range that her good lifts have shown.
        highest = min(min(top, 0) - 30, bottom + range * 9 / 10) - 20
        moves += any_tries(bottom, highest, edit rng)

        // The rescue may sag on its way.
        if rng.chance(0.5) {
          height = held - rng.below(150)
          moves += [:to(height, 1200), :to(height - rng.below(85), 600)]
        }
      }

      moves += [:to(held, 1200), :hold(1000)]
      planned.push(if is_missed { :failed } else { :full })
      top = held
    }

    moves += racked
  }

  expect play_on(device, exercise, moves, usual_mm: range).outcomes() == planned
}

// ---- Rescues that sag ----

test "a rescue doesn't count if it sags once it's as high as the hooks" {
  rescue: List<Move> = [:to(-20, 1500), :to(-60, 500), :to(80, 800), :hold(1000)]
  moves = [Move.to(80, 600)] + squat + squat_down + stuck_at(-120, -420) + rescue + squat
  expect play(:squat, moves + racked, usual_mm: 500).outcomes() == [:full, :failed, :full]
}

test "a bar that's back up is still being rescued until it sinks by 100 mm" {
  (sag, count) = each((99, 2), (100, 3))
  failure: List<Move> = [:to(-420, 1200), :to(-120, 1500), :to(-420, 1000)]
  rescue: List<Move> = [:to(-20, 1000), :hold(500), :to(20, 400), :to(20 - sag, 500), :to(80, 800)]
  played = play_on(exact, :squat, unracked(80) + squat + failure + rescue, usual_mm: 500)
  expect played.outcomes().size == count
}

// ---- A lockout below the hooks ----

// Four good bench presses. The first goes straight down from 90 mm above her lockout.
fn hasty_benches() -> List<Move> {
  bench = bench_press(lockout: -50)
  still + [:to(40, 500)] + bench + bench + bench + bench + [:to(40, 700)]
}

test "good lifts to a lockout below the hooks aren't taken for tries" {
  played = play(:bench_press, hasty_benches() + racked, usual_mm: 350)
  expect played.outcomes() == [:full, :full, :full, :full]
  expect played.reps.all(lift => is_near(lift.range_mm, 350, 5))
}

test "with no range to go by, a try that gets as high as the failure is taken for the rescue" {
  expect play(:bench_press, hasty_benches() + racked).outcomes() == [:failed, :full, :full]
  expect play(:squat, two_tries(80, -420, -120, -120) + racked).outcomes() == [:failed, :full]
}

test "a rescue to a lockout below the hooks reads as a try, after a hasty descent that was shallow" {
  (bottom, outcomes) = each((-400, [Outcome.failed, :full][..]), (-340, [Outcome.failed][..]))
  up: List<Move> = [:to(-50, 1000), :hold(1000)]
  moves =
    [Move.to(40, 500), :to(bottom, 1500)] + stuck_at(-180, bottom) + up + [:to(-400, 1200)] + up
  expect play(:bench_press, moves + racked, usual_mm: 350).outcomes() == outcomes
}
