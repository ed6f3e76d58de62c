import /barbell { Setup, Tracker }
import /src/attempt { Outcome }
import /src/lifter { Device, Move, devices, exact, is_near, perform }
import ./gym { at_rest, play_on, play_set, reading_of }
import ./moves { deadlift, racked, still, unracked }

test "a summary counts each kind of attempt, including one that the end of the set reports" {
  stalled: List<Move> = [:to(200, 500), :hold(800), :to(500, 700), :to(0, 1000)]
  moves = deadlift(500, 800) + deadlift(350, 600) + stalled + deadlift(90, 400) + [:to(150, 600)]
  played = play_on(exact, :deadlift, moves)
  expect played.outcomes() == [:full, :partial, :full, :failed, :failed]

  summary = played.summary
  expect (summary.full, summary.partial, summary.failed) == (2, 1, 2)
  expect (summary.stalled, summary.bounced) == (1, 0)
}

test "a new set starts its counts again, and keeps the day's range" {
  var tracker = Tracker.new(Setup { exercise: :deadlift })
  expect tracker.range_mm() is none
  expect play_set(edit tracker, perform(deadlift(500, 800))).summary.full == 1

  second = play_set(edit tracker, perform(deadlift(350, 600)))
  expect second.outcomes() == [:partial] and second.reps[0].number == 1
  expect second.summary.full == 0 and tracker.range_mm() == 500
}

test "fatigue is measured against the best full lift, and not against a faster partial" {
  moves = deadlift(500, 900)
    + deadlift(500, 800)
    + deadlift(350, 400)
    + deadlift(500, 900)
    + deadlift(500, 1100)
    + deadlift(500, 1600)

  played = play_on(exact, :deadlift, moves)
  expect played.reps.map(rep => rep.is_tired) == [false, false, false, false, true, true]
  expect played.reps[1].speed_loss_percent == 0 and played.reps[2].speed_loss_percent is none

  slowdown = played.summary.slowdown else panic("there are full lifts")
  expect slowdown.best_number == 2 and slowdown.later_count == 3 and slowdown.tired_from == 5
  expect is_near(slowdown.last_loss_percent, 50, 2) and is_near(slowdown.mean_loss_percent, 29, 2)
  expect played.reps[5].speed_loss_percent == slowdown.last_loss_percent
}

test "with the client's usual range, a short first attempt isn't full" {
  var tracker = Tracker.new(Setup { exercise: :deadlift, usual_range_mm: 500 })
  moves = deadlift(300, 2000) + deadlift(350, 600) + deadlift(480, 800)
  expect play_set(edit tracker, perform(moves)).outcomes() == [:failed, :partial, :full]
  expect tracker.range_mm() == 480
}

test "squats that shrink a little at a time don't take the day's range with them" {
  var tracker = Tracker.new(Setup { exercise: :squat, usual_range_mm: 500 })
  var moves = unracked(), outcomes = List<Outcome>()
  for depth in [455, 415, 415, 380, 380, 380, 380, 345, 440] {
    moves += [:to(60 - depth, 1200), :to(60, 1000), :hold(1000)]
  }

  tracker.begin_set(at_rest)
  for point in perform(still + moves + racked, each(devices)) {
    if tracker.push(reading_of(point)) is some(rep) { outcomes.push(rep.outcome) }
    expect tracker.range_mm() == if outcomes.is_empty() { 500 } else { 475 }
  }

  expect tracker.end_set() is none
  expect outcomes == [Outcome.full] + List.filled(7, Outcome.partial) + [:full]
}

test "a lift with missing readings counts, but can't pass for fatigue" {
  moves = deadlift(500, 800) + deadlift(500, 800)
  played = play_on(Device { silent_ms: (2000, 2700) }, :deadlift, moves)
  expect played.outcomes() == [:full, :full]
  expect played.reps.map(rep => rep.has_gap) == [false, true]
  expect played.reps[1].speed_loss_percent is none and played.summary.slowdown?.later_count == 0
}
