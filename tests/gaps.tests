// Sets in which the device falls silent for a while.

import /barbell { Setup, Tracker }
import /src/judge { Exercise }
import /src/lifter { Move, perform }
import ./gym { Played, play_set }

// The day's range is 500 mm, and there are no readings between the two times.
fn play_with_gap(exercise: Exercise, moves: [Move], from_ms: Int, to_ms: Int) -> Played {
  var tracker = Tracker.new(Setup { exercise, usual_range_mm: 500 })
  play_set(edit tracker, perform(moves).filter(point => not from_ms < point.time / 1000 < to_ms))
}

const deadlift: List<Move> = [:to(500, 1000), :to(0, 1000), :hold(500)]

test "a lift whose top was hidden has a gap, and can't be the set's best" {
  (from_ms, to_ms) = each((3300, 3760), (3300, 3700), (3200, 3850), (2900, 4700))
  played = play_with_gap(:deadlift, deadlift + deadlift, from_ms, to_ms)
  expect played.reps.map(rep => rep.has_gap) == [false, true]
  expect played.summary.slowdown?.best_number == 1
}

test "so has one that had stalled, and was on its way down when the readings came back" {
  moves: List<Move> = [:to(300, 600), :hold(800), :to(500, 500), :to(0, 1000), :hold(500)]
  expect play_with_gap(:deadlift, moves, 1200, 2500).reps.map(rep => rep.has_gap) == [true]
}

test "so has a squat whose bottom was hidden, after a small rise" {
  moves: List<Move> = [:to(-400, 1000), :to(-350, 400), :to(-500, 1000), :to(0, 1000), :hold(500)]
  expect play_with_gap(:squat, moves, 1900, 2600).reps.map(rep => rep.has_gap) == [true]
  expect play_with_gap(:squat, moves, 1500, 2300).reps.map(rep => rep.has_gap) == [true]
}

test "a gap in the lowering doesn't spoil the lift before it" {
  moves: List<Move> = [:to(350, 600), :to(0, 2000), :hold(500)]
  expect play_with_gap(:deadlift, moves, 1600, 2000).reps.map(rep => rep.has_gap) == [false]
}
