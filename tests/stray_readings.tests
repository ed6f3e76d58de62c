// Sets in which the device gives a reading that can't be right.

import random
import /barbell { Setup, Tracker }
import /src/cord { Point, Reading, max_time_us, second }
import /src/judge { Exercise }
import /src/lifter { Device, Move, any_device, devices, is_near, perform }
import /src/report { Repetition }
import ./gym { Expected, at_rest, play_on, play_set, reading_of }
import ./moves { pull, put_down, still, unracked }

test "a time that's an hour ahead doesn't lose the rest of the set" {
  device = each(devices)
  lift = pull + put_down
  moves = lift + lift + lift + lift
  points = perform(moves, device)
  stray_at = points.find_where(point => point.time >= 3_500_000)

  var tracker = Tracker.new(Setup { exercise: :deadlift }), reps = List<Repetition>()
  tracker.begin_set(at_rest)
  for at, point in points {
    if at == stray_at {
      expect tracker.push(reading_of(Point { ..point, time: 3600 * second })) fails :too_late
    }

    if tracker.push(reading_of(point)) is some(rep) { reps.push(rep) }
  }

  expect tracker.end_set() is none
  expect reps.size == 4 and reps.all(rep => rep.outcome is :full and is_near(rep.range_mm, 550, 5))

  without = play_on(device, :deadlift, moves)
  expect reps == without.reps and tracker.summary() == without.summary
}

fn resting_at(time_us: Int) -> Reading { Reading { ..at_rest, time_us } }

test "a reading may be up to 60 s later than the last good one" {
  var tracker = Tracker.new(Setup { exercise: each(Exercise.all) })
  tracker.begin_set(at_rest)
  expect tracker.push(resting_at(60_000_001)) fails :too_late
  expect tracker.push(resting_at(60_000_000)) is none
  expect tracker.push(resting_at(60_010_000)) is none
}

test "after a longer silence, the set has to be ended and another begun" {
  var tracker = Tracker.new(Setup { exercise: each(Exercise.all) })
  tracker.begin_set(at_rest)
  expect tracker.push(resting_at(90_000_000)) fails :too_late
  expect tracker.push(resting_at(90_010_000)) fails :too_late
  expect tracker.end_set() is none
  tracker.begin_set(resting_at(90_020_000))
  expect tracker.push(resting_at(90_030_000)) is none
}

test "a wrong time that's less far ahead, or begins a set, costs readings until the clock is there" {
  var tracker = Tracker.new(Setup { exercise: :deadlift })
  (wrong, begins_set) = each((30 * second, false), (3600 * second, true))
  tracker.begin_set(if begins_set { resting_at(wrong) } else { at_rest })
  if not begins_set { expect tracker.push(resting_at(wrong)) is none }
  expect tracker.push(resting_at(each(10_000, wrong))) fails :out_of_order
  expect tracker.push(resting_at(wrong + 10_000)) is none
}

test "a time that's 12 s ahead is taken, and fails a squat that's paused at the bottom" {
  var tracker = Tracker.new(Setup { exercise: :squat, usual_range_mm: 500 })
  paused = perform(still + unracked() + [:to(-440, 1200), :hold(800)])
  played = play_set(edit tracker, paused + [Point { time: 16_500_000, height: -440 }])
  played.expect_attempts([Expected { outcome: :failed, range_mm: 0 }])
  expect played.reported_ms == [16_500]
}

test "a wrong length that the bar could have made is believed" {
  var tracker = Tracker.new(Setup { exercise: :deadlift })
  points = perform([:hold(2000)], Device { period_ms: 40 })
  spiked =
    points.map(point => Point { ..point, height: if point.time == 1_000_000 { 70 } else { 0 } })
  expect play_set(edit tracker, spiked).outcomes() == [:failed]
}

// A reading that can't follow `last`. If its time is wrong, its length may be anything.
fn any_stray(last: Reading, edit rng: random.Rng) -> Reading {
  length_mm = if rng.chance(0.5) { last.length_mm } else { rng.between(-100, 10_100) }
  too_late = last.time_us + 60 * second + 1
  match rng.below(5) {
    0 => Reading { time_us: too_late, length_mm }
    1 => Reading { time_us: rng.between(too_late, too_late + 3600 * second), length_mm }
    2 => Reading { time_us: rng.between(too_late, 2 * max_time_us), length_mm }
    3 => Reading { time_us: rng.between(-second, last.time_us), length_mm }
    else => Reading { time_us: last.time_us + 1000, length_mm: last.length_mm + 500 }
  }
}

test "a set goes on as if its impossible readings had never been pushed" (
  exercise: Exercise,
  seed: u64,
) {
  var rng = random.new(seed), moves = List<Move>()
  device = any_device(edit rng)
  for _ in 0..12 {
    moves += [:to(rng.between(-500, 600), rng.between(900, 2000)), :hold(rng.between(1, 1000))]
  }

  var spoiled = Tracker.new(Setup { exercise }), clean = Tracker.new(Setup { exercise })
  var last = at_rest
  spoiled.begin_set(at_rest)
  clean.begin_set(at_rest)
  for point in perform(moves, device) {
    while rng.chance(0.02) { expect spoiled.push(any_stray(last, edit rng)) fails _ }
    last = reading_of(point)
    expect spoiled.push(last) == clean.push(last) and spoiled.phase() == clean.phase()
  }

  expect spoiled.end_set() == clean.end_set() and spoiled.summary() == clean.summary()
}
