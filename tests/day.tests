// The day's sets, as the trainer reads them.

import ./gym { at_rest, reading_of }
import ./workout { deadlifts, do_set, points_of }

test "each set keeps its number and the summary that it ended with, even an empty one" {
  var tracker = deadlifts()
  first = do_set(edit tracker, [:at_580, :at_387, :miss])
  second = do_set(edit tracker, [])
  third = do_set(edit tracker, [:at_774, :short])
  expect tracker.read_set(1).summary == first.summary and first.summary.full == 2
  expect tracker.read_set(2).summary == second.summary and second.summary.full == 0
  expect tracker.read_set(3).summary == third.summary and third.summary.partial == 1
}

test "a number that no set has is refused" {
  var tracker = deadlifts()
  expect tracker.read_set(1) fails :bad_set_number
  tracker.begin_set(at_rest)
  expect tracker.begin_set(at_rest) fails :set_under_way
  expect tracker.read_set(1) succeeds
  expect tracker.read_set(each(Int.min_value(), -1, 0, 2, Int.max_value())) fails :bad_set_number
}

test "the set under way is read live" {
  var tracker = deadlifts(), reported = 0
  _ = do_set(edit tracker, [:at_580])
  tracker.begin_set(at_rest)
  for point in points_of([:at_387, :at_580]) {
    if tracker.push(reading_of(point)) is not none { reported += 1 }
    expect tracker.read_set(2).summary.full == reported
  }

  expect reported == 2
}
