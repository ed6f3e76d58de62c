// Squats and bench presses that stick on the way up, and have to be reported as failed.

import /barbell { Setup, Tracker }
import /src/attempt { Outcome }
import /src/judge { Exercise }
import /src/lifter { Move, is_near }
import ./gym { Played, on_each_device, play_set }

const unracked: List<Move> = [:to(60, 500), :hold(1000)]
const racked: List<Move> = [:to(0, 600), :hold(1000)]

fn set_of(exercise: Exercise, usual_range_mm: Int?, moves: [Move]) -> Played {
  var tracker = Tracker.new(Setup { exercise, usual_range_mm })
  play_set(edit tracker, on_each_device(moves))
}

fn Played.is_one(self, outcome: Outcome, range_mm: Int) -> Bool {
  @outcomes() == [outcome] and is_near(@reps[0].range_mm, range_mm, 10)
}

// She goes down to -290 and makes this effort, and then the bar is brought up and racked.
fn after_effort(effort: List<Move>, lift_ms: Int) -> List<Move> {
  unracked + [:to(-290, 1200)] + effort + [:to(60, lift_ms), :hold(1000)] + racked
}

const pinned = after_effort([:to(-200, 1000), :hold(2000), :to(-290, 1000), :hold(1000)], 1500)

test "a lift that sticks 90 mm up and sinks back has failed, and its rescue doesn't count" {
  expect set_of(each(Exercise.bench_press, :squat), each(350, none), pinned).is_one(:failed, 90)
}

test "a load that pinned her isn't her heaviest, and leaves her estimate as it was" {
  var tracker = Tracker.new(Setup { exercise: :bench_press, usual_range_mm: 350 })
  for at, lift_ms in [500, 700, 1000] {
    _ = play_set(edit tracker, on_each_device(after_effort([], lift_ms)))
    tracker.give_load(at + 1, 60_000 + at * 10_000)
  }

  estimate_g = tracker.day_summary().estimate_g else panic("she has lifted three loads")
  _ = play_set(edit tracker, on_each_device(pinned))
  tracker.give_load(4, 100_000)
  day = tracker.day_summary()
  expect (day.heaviest_g, day.volume_g, day.estimate_g) == (80_000, 210_000, estimate_g)
}

test "a quick, small rise that sinks back is no attempt, even if it sinks slowly or in steps" {
  sinking: List<Move> =
    each([:to(-290, 300)], [:to(-290, 2000)], [:to(-255, 300), :hold(600), :to(-290, 300)])
  moves = after_effort([Move.to(-220, 300)] + sinking, 1000)
  expect set_of(:bench_press, 350, moves).is_one(:full, 350)
}
