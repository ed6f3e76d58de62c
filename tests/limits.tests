// Cases that the cord can't decide, with the answers that the owner has settled on.

import /barbell { Setup, Tracker }
import /src/cord { Point }
import /src/lifter { Device, Move, exact, is_near, perform }
import ./gym { play_on, play_set }
import ./moves { deadlift }

test "after a first lift that was too long, the day's range is put right only by a new tracker" {
  var tracker = Tracker.new(Setup { exercise: :deadlift })
  expect play_set(edit tracker, perform(deadlift(570, top_ms: 500))).outcomes() == [:full]

  points = perform(deadlift(500) + [:to(500, 1000), :to(0, 1000)])
  for _ in 0..10 {
    expect play_set(edit tracker, points).outcomes() == [:partial, :partial]
  }

  expect tracker.range_mm() == 570

  tracker = Tracker.new(Setup { exercise: :deadlift, usual_range_mm: 500 })
  expect play_set(edit tracker, points).outcomes() == [:full, :full]
}

test "a wrong length that the bar could have made is believed" {
  var tracker = Tracker.new(Setup { exercise: :deadlift })
  points = perform([:hold(2000)], Device { period_ms: 40 })
  spiked =
    points.map(point => Point { ..point, height: if point.time == 1_000_000 { 70 } else { 0 } })
  expect play_set(edit tracker, spiked).outcomes() == [:failed]
}

test "a short deadlift that stalls under 50 mm has failed, since that was the slack" {
  moves = [Move.to(45, 400), :hold(600)] + deadlift(420, top_ms: 500)
  played = play_on(exact, :deadlift, moves, usual_mm: 420)
  expect played.outcomes() == [:failed] and is_near(played.reps[0].bottom_mm, 45, 2)
}
