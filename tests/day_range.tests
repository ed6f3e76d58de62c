// How the day's range is learned from its sets. src/day_range.tests has the arithmetic.

import /barbell { Setup, Tracker }
import /src/attempt { Outcome }
import /src/lifter { Device, devices, is_near, perform }
import ./gym { Expected, at_rest, play_set, reading_of }
import ./moves { deadlift, racked, still, unracked }

test "a new set starts its counts again, and keeps the day's range" {
  var tracker = Tracker.new(Setup { exercise: :deadlift })
  expect tracker.range_mm() is none
  expect play_set(edit tracker, perform(deadlift(500, 800))).summary.full == 1

  second = play_set(edit tracker, perform(deadlift(350, 600)))
  expect second.outcomes() == [:partial] and second.reps[0].number == 1
  expect second.summary.full == 0 and tracker.range_mm() == 500
}

test "with the client's usual range, a short first attempt isn't full" {
  var tracker = Tracker.new(Setup { exercise: :deadlift, usual_range_mm: 500 })
  moves = deadlift(300, 2000) + deadlift(350, 600) + deadlift(480, 800)
  expect play_set(edit tracker, perform(moves)).outcomes() == [:failed, :partial, :full]
  expect tracker.range_mm() == 480
}

test "squats that shrink a little at a time don't take the day's range with them" {
  var tracker = Tracker.new(Setup { exercise: :squat, usual_range_mm: 500 })
  var moves = unracked(), outcomes = List<Outcome>()
  for depth in [455, 415, 415, 380, 380, 380, 380, 345, 440] {
    moves += [:to(60 - depth, 1200), :to(60, 1000), :hold(1000)]
  }

  tracker.begin_set(at_rest)
  for point in perform(still + moves + racked, each(devices)) {
    if tracker.push(reading_of(point)) is some(rep) { outcomes.push(rep.outcome) }
    expect tracker.range_mm() == if outcomes.is_empty() { 500 } else { 475 }
  }

  expect tracker.end_set() is none
  expect outcomes == [Outcome.full] + List.filled(7, Outcome.partial) + [:full]
}

test "after a first lift that was too long, the day's range is put right only by a new tracker" {
  var tracker = Tracker.new(Setup { exercise: :deadlift })
  expect play_set(edit tracker, perform(deadlift(570, top_ms: 500))).outcomes() == [:full]

  points = perform(deadlift(500) + [:to(500, 1000), :to(0, 1000)])
  for _ in 0..10 {
    expect play_set(edit tracker, points).outcomes() == [:partial, :partial]
  }

  expect tracker.range_mm() == 570

  tracker = Tracker.new(Setup { exercise: :deadlift, usual_range_mm: 500 })
  expect play_set(edit tracker, points).outcomes() == [:full, :full]
}

test "a lift with a gap sets the day's range, by what was seen of it" {
  var tracker = Tracker.new(Setup { exercise: :deadlift })
  moves = still + [:to(600, 1000), :hold(500), :to(0, 1000), :hold(1000)]
  played = play_set(edit tracker, perform(moves, Device { silent_ms: (1500, 3400) }))
  played.expect_attempts([Expected { outcome: :full, range_mm: 300, has_gap: true }])
  expect tracker.range_mm() is some(range) and is_near(range, 300, 5)
}
