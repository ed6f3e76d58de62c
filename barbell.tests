test "readings are taken only during a set, and only one set is open at a time" {
  var tracker = Tracker.new(Setup { exercise: :squat })
  reading = Reading { time_us: 0, length_mm: 900 }
  expect tracker.push(reading) fails :no_set
  tracker.begin_set(reading)
  expect tracker.begin_set(reading) fails :set_under_way
  expect tracker.phase() == :paused
  expect tracker.push(Reading { time_us: 20_000, length_mm: 915 }) is none
  expect tracker.phase() == :lifting
  expect tracker.end_set() is none
  expect tracker.end_set() fails :no_set
  expect tracker.phase() == :paused
}

test "the loss limit is from 1 to 100" {
  expect Tracker.new(Setup {
    exercise: :squat,
    loss_limit_percent: each(0, 101),
  }) fails :bad_loss_limit

  expect Tracker.new(Setup { exercise: :squat, loss_limit_percent: each(1, 100) })
      .summary().slowdown
    is none
}

test "a usual range is from 100 mm to the longest cord" {
  expect Tracker.new(Setup { exercise: :squat, usual_range_mm: each(99, 10_001) }) fails :bad_range
  usual = each(100, 10_000)
  expect Tracker.new(Setup { exercise: :squat, usual_range_mm: usual }).range_mm() == usual
}

test "one wild reading from a slow device isn't a repetition" {
  var tracker = Tracker.new(Setup { exercise: :deadlift })
  tracker.begin_set(Reading { time_us: 0, length_mm: 300 })
  expect tracker.push(Reading { time_us: 40_000, length_mm: each(0, 700) }) fails :too_fast
  expect tracker.push(Reading { time_us: 80_000, length_mm: 300 }) is none
  expect tracker.end_set() is none
}
