import ./lifter { Device, Move, devices, is_near, perform }

fn measured(moves: [Move], device: Device = Device {}) -> Stroke {
  var trail = Trail.new(Point { time: 0, height: 0 })
  for point in perform(moves, device) { trail.add(point) }
  trail.measure()
}

test "mean speed is within 5% of the truth, even with a wait at each end" {
  ms = each(400, 1000, 3000)
  stroke = measured([:hold(200), :to(each(500, -500), ms), :hold(200)], each(devices))
  truth = 500_000 / ms
  expect is_near(speed(stroke.start, stroke.end), truth, truth / 20)
}

test "a smooth stroke peaks at pi/2 times its mean speed" {
  expect is_near(measured([:to(500, 1000)]).peak_speed, 785, 15)
  expect is_near(measured([:to(500, 1000)], each(devices)).peak_speed, 785, 60)
}

test "a falling bar arrives fast, and one that's lowered doesn't" {
  device = each(devices)
  expect measured([:fall(-400, 800)], device).arrival_speed > 800
  expect measured([:to(-400, 800)], device).arrival_speed < 450
}

test "the first part of a rise is timed as if the bar had gone no further" {
  part = measured([:hold(200), :to(400, 1000), :to(600, 1000)], each(devices)).up_to(400)
  expect part.end.height == 400 and is_near(speed(part.start, part.end), 400, 20)
}

test "a stroke of two readings is a straight line across a gap" {
  var trail = Trail.new(Point { time: 0, height: 0 })
  trail.add(Point { time: 1_000_000, height: 100 })
  expect trail.measure() == Stroke {
    start: trail.first,
    end: trail.last,
    peak_speed: 100,
    arrival_speed: 100,
    gap_from: 0,
    path: [trail.first, trail.last],
  }
}
