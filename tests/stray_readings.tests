// Sets in which the device gives a reading that can't be right.

import /barbell { Setup, Tracker }
import /src/cord { Point, Reading, second }
import /src/lifter { Device, Move, devices, is_near, perform }
import /src/report { Repetition }
import ./gym { at_rest, play, reading_of }

const deadlift: List<Move> = [:hold(500), :to(550, 1000), :hold(500), :to(0, 1000), :hold(500)]

test "a time that's an hour ahead doesn't lose the rest of the set" {
  device = each(devices + [Device { period_ms: 40, noise_mm: 2, seed: 3 }])
  moves = deadlift + deadlift + deadlift + deadlift
  points = perform(moves, device)
  stray_at = points.find_where(point => point.time >= 3_500_000)

  var tracker = Tracker.new(Setup { exercise: :deadlift }), reps = List<Repetition>()
  tracker.begin_set(at_rest)
  for at, point in points {
    if at == stray_at {
      _ = tracker.push(reading_of(Point { ..point, time: 3600 * second })) catch _ { none }
    }

    if tracker.push(reading_of(point)) is some(rep) { reps.push(rep) }
  }

  expect tracker.end_set() is none
  expect reps.size == 4 and reps.all(rep => rep.outcome is :full and is_near(rep.range_mm, 550, 5))

  without = play(:deadlift, moves, device)
  expect reps == without.reps and tracker.summary() == without.summary
}
