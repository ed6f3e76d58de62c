// The day's sets, as the trainer reads them.

import /barbell { Setup }
import /src/day { DaySummary }
import ./gym { at_rest, reading_of }
import ./workout { Planned, day_of, deadlifts, do_set, losses, points_of }

const six_sets: List<Planned> = [
  (100_000, [:at_580, :at_483]),
  (100_000, [:at_483]),
  (102_500, [:at_290]),
  (100_000, [:at_387]),
  (100_000, [:at_774]),
  (100_000, [:at_580]),
]

test "each set keeps its number and the summary that it ended with, even an empty one" {
  var tracker = deadlifts()
  first = do_set(edit tracker, [:at_580, :at_387, :miss])
  second = do_set(edit tracker, [])
  third = do_set(edit tracker, [:at_774, :short])
  expect tracker.read_set(1).summary == first.summary and first.summary.full == 2
  expect tracker.read_set(2).summary == second.summary and second.summary.full == 0
  expect tracker.read_set(3).summary == third.summary and third.summary.partial == 1
}

test "a number that no set has is refused" {
  var tracker = deadlifts()
  expect tracker.read_set(1) fails :bad_set_number
  tracker.begin_set(at_rest)
  expect tracker.begin_set(at_rest) fails :set_under_way
  expect tracker.read_set(1) succeeds
  expect tracker.day_summary().sets == 1
  expect tracker.read_set(each(Int.min_value(), -1, 0, 2, Int.max_value())) fails :bad_set_number
}

test "the set under way is read live" {
  var tracker = deadlifts(), reported = 0
  _ = do_set(edit tracker, [:at_580])
  tracker.begin_set(at_rest)
  for point in points_of([:at_387, :at_580]) {
    if tracker.push(reading_of(point)) is not none { reported += 1 }
    expect tracker.read_set(2).summary.full == reported
  }

  expect reported == 2
}

test "a set has no load until one in range is given" {
  var tracker = deadlifts()
  tracker.begin_set(at_rest)
  wrong = each(Int.min_value(), 0, 999, 1_000_001, Int.max_value())
  expect tracker.give_load(1, wrong) fails :bad_load
  expect tracker.read_set(1).load_g is none

  for load_g in [1000, 1_000_000] {
    tracker.give_load(1, load_g)
    expect tracker.give_load(1, wrong) fails :bad_load
    expect tracker.read_set(1).load_g == load_g
  }
}

test "a load for a number that no set has is refused for its number, even if it's wrong too" {
  var tracker = deadlifts()
  load_g = each(0, 100_000)
  expect tracker.give_load(1, load_g) fails :bad_set_number
  tracker.begin_set(at_rest)
  expect tracker.give_load(each(0, 2), load_g) fails :bad_set_number
}

test "a load can be corrected later, and changes no other set and no summary" {
  var tracker = deadlifts()
  first = do_set(edit tracker, [:at_580, :at_387])
  tracker.give_load(1, 100_000)
  _ = do_set(edit tracker, [:at_483])
  tracker.give_load(1, 90_000)
  expect tracker.read_set(1).load_g == 90_000 and tracker.read_set(1).summary == first.summary
  expect tracker.read_set(2).load_g is none
}

test "a set's loss is from the fastest earlier best at exactly its load" {
  tracker = day_of(six_sets)
  expect losses(tracker, 6) == [none, 16, none, 33, 0, 25]
  number = each(1..=6)
  expect tracker.read_set(number).is_tired == (number is 4 | 6)
}

test "a repetition and a summary compare only within their set" {
  var tracker = day_of(six_sets[..3])
  played = do_set(edit tracker, [:at_387])
  tracker.give_load(4, 100_000)
  expect played.reps.map(rep => (rep.speed_loss_percent, rep.is_tired)) == [(0, false)]
  expect tracker.read_set(4).is_tired and tracker.read_set(4).summary == played.summary
  expect played.summary.slowdown?.tired_from is none
}

test "a set is tired as soon as its loss reaches the limit" {
  (limit, is_tired) = each((16, true), (17, false))
  tracker = day_of(six_sets[..2], Setup { exercise: :deadlift, loss_limit_percent: limit })
  expect tracker.read_set(2).is_tired == is_tired
}

test "sets with no load or no best aren't compared" {
  tracker = day_of([
    (none, [:at_774]),
    (none, [:at_483]),
    (100_000, [:gap, :short, :miss]),
    (100_000, [:at_387]),
    (100_000, [:gap]),
  ])

  expect losses(tracker, 5) == [none, none, none, none, none]
}

test "before any set, the day is empty" {
  expect deadlifts().day_summary() == DaySummary {
    sets: 0,
    full: 0,
    partial: 0,
    failed: 0,
    volume_g: 0,
    sets_without_load: 0,
    heaviest_g: none,
    estimate_g: none,
  }
}

test "the volume adds up each set's load times its full repetitions" {
  day = day_of(six_sets).day_summary()
  expect (day.volume_g, day.heaviest_g, day.estimate_g) == (702_500, 102_500, none)
}

test "a full lift with missing readings can be the heaviest, and a short or failed one can't" {
  day = day_of([(100_000, [:at_580]), (110_000, [:gap]), (120_000, [:short, :miss])]).day_summary()
  expect (day.volume_g, day.heaviest_g) == (210_000, 110_000)
}

test "sets count with or without a load, and the day follows each load that's given or corrected" {
  var tracker =
    day_of([(100_000, [:at_580]), (none, [:at_483, :short, :miss]), (none, []), (100_000, [:gap])])

  var day = tracker.day_summary()
  expect (day.sets, day.full, day.partial, day.failed) == (4, 3, 1, 1)
  expect (day.volume_g, day.sets_without_load) == (200_000, 1)
  expect losses(tracker, 4) == [none, none, none, none]

  tracker.give_load(2, 100_000)
  day = tracker.day_summary()
  expect tracker.read_set(2).speed_loss_percent == 16
  expect (day.volume_g, day.sets_without_load) == (300_000, 0)

  tracker.give_load(1, 90_000)
  expect tracker.read_set(2).speed_loss_percent is none
  expect tracker.day_summary().volume_g == 290_000
}

test "a set's loss and the day's summary change as soon as a lift is reported" {
  var tracker = day_of([(100_000, [:at_580])]), seen = List<(Int, Int?, Bool, Int, Int, Int?)>()
  tracker.begin_set(at_rest)
  tracker.give_load(2, 100_000)
  for point in points_of([:at_387, :at_580]) {
    if tracker.push(reading_of(point)) is none { continue }
    set = tracker.read_set(2)
    day = tracker.day_summary()
    seen.push(
      (set.summary.full, set.speed_loss_percent, set.is_tired, day.sets, day.full, day.volume_g)
    )
  }

  expect seen == [(1, 33, true, 2, 2, 200_000), (2, 0, false, 2, 3, 300_000)]
}

test "a lift that only the end of its set reports is in the day" {
  var tracker = deadlifts()
  tracker.begin_set(at_rest)
  for point in points_of([:at_580])[..250] { expect tracker.push(reading_of(point)) is none }
  expect tracker.day_summary().full == 0
  expect tracker.end_set()?.outcome == :full
  expect tracker.day_summary().full == 1
}
