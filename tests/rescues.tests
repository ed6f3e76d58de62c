// Squats and bench presses that fail, are tried again, and are brought up by a spotter.

import /barbell { Setup, Tracker }
import /src/judge { Exercise }
import /src/lifter { Device, Move, devices, is_near, perform }
import ./gym { Played, play_set }

const racked: List<Move> = [:to(0, 600), :hold(1000)]

fn set_of(exercise: Exercise, usual_range_mm: Int?, moves: List<Move>) -> Played {
  device = each(devices + [Device { period_ms: 40, noise_mm: 2, seed: 3 }])
  var tracker = Tracker.new(Setup { exercise, usual_range_mm })
  play_set(edit tracker, perform(moves + racked, device))
}

fn stuck_at(height: Int, bottom: Int) -> List<Move> {
  [:to(height, 1500), :hold(500), :to(bottom, 1000), :hold(500)]
}

// She gets to `first` and then to `second`, and the spotter brings the bar back to the top.
fn two_tries(top: Int, bottom: Int, first: Int, second: Int) -> List<Move> {
  [Move.hold(1000), :to(top + 20, 500), :to(top, 400), :hold(1000), :to(bottom, 1200)]
    + stuck_at(first, bottom)
    + stuck_at(second, bottom)
    + [:hold(500), :to(top, 1500), :hold(1000)]
}

test "a squat's rescue doesn't count after a second try that got just as high" {
  played = set_of(:squat, 500, two_tries(80, -420, -120, -120))
  expect played.outcomes() == [:failed] and is_near(played.reps[0].range_mm, 300, 5)
}

test "nor after one that got higher, and the lift after the rescue counts" {
  squat: List<Move> = [:to(-420, 1200), :to(80, 1000), :hold(1000)]
  played = set_of(:squat, 500, two_tries(80, -420, -120, -80) + squat)
  expect played.outcomes() == [:failed, :full]
  expect is_near(played.reps[0].range_mm, 300, 5) and is_near(played.reps[1].range_mm, 500, 5)
}

test "nor does a bench press's rescue" {
  played = set_of(:bench_press, 350, two_tries(60, -290, -50, -50))
  expect played.outcomes() == [:failed] and is_near(played.reps[0].range_mm, 240, 5)
}

// Four good bench presses. The first goes straight down from 90 mm above her lockout.
fn hasty_benches() -> List<Move> {
  up: List<Move> = [:to(-50, 1000), :hold(1000)]
  bench = [Move.to(-400, 1200)] + up
  [Move.hold(1000), :to(40, 500), :to(-400, 1500)] + up + bench + bench + bench + [:to(40, 700)]
}

test "good lifts to a lockout below the hooks aren't taken for tries" {
  played = set_of(:bench_press, 350, hasty_benches())
  expect played.outcomes() == [:full, :full, :full, :full]
  expect played.reps.all(lift => is_near(lift.range_mm, 350, 5))
}

test "with no range to go by, a try that gets as high as the failure is taken for the rescue" {
  expect set_of(:bench_press, none, hasty_benches()).outcomes() == [:failed, :full, :full]
  expect set_of(:squat, none, two_tries(80, -420, -120, -120)).outcomes() == [:failed, :full]
}
