import ./lifter { devices, perform }

fn at(ms: Int, length_mm: Int) -> Reading { Reading { time_us: ms * 1000, length_mm } }

test "height is measured from the first reading, and up is positive on either mount" {
  var below = Cord.new(:below, at(0, 900)), above = Cord.new(:above, at(0, 900))
  expect below.locate(at(10, 930)) == Point { time: 10_000, height: 30 }
  expect above.locate(at(10, 930)) == Point { time: 10_000, height: -30 }
}

test "a reading out of range is refused" {
  late = Reading { time_us: max_time_us + 1, length_mm: 0 }
  bad = each(at(-1, 0), at(1, -1), at(1, 10_001), late)
  var cord = Cord.new(:below, at(0, 0))
  expect Cord.new(:below, bad) fails :out_of_range
  expect cord.locate(bad) fails :out_of_range
}

test "the latest time and the longest length are taken" {
  var cord = Cord.new(:below, Reading { time_us: max_time_us - 60 * second, length_mm: 0 })
  expect cord.locate(Reading { time_us: max_time_us, length_mm: 10_000 }).height == 10_000
}

test "a reading that's both too late and out of range is refused as out of range" {
  var cord = Cord.new(:below, at(0, 900))
  expect cord.locate(at(90_000, each(-1, 10_001))) fails :out_of_range
}

test "time has to go forward" {
  var cord = Cord.new(:below, at(5, 900))
  expect cord.locate(at(each(4, 5), 900)) fails :out_of_order
}

test "a spike is refused, and the next good reading is taken" {
  var cord = Cord.new(:below, at(0, 900))
  expect cord.locate(at(10, each(779, 868, 932, 1021))) fails :too_fast
  expect cord.locate(at(10, 931)).height == 31
}

test "a bar that's dropped from overhead is followed through its bounce" {
  var cord = Cord.new(:below, at(0, 2500))
  for point in perform([:fall(-2200, 670), :fly(-1700, 320), :fall(-2200, 320)], each(devices)) {
    expect cord.locate(Reading { time_us: point.time, length_mm: 2500 + point.height }) == point
  }
}
