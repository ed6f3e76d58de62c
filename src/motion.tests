import ./lifter { Device, Move, devices, is_near, perform }

data Seen { phases: List<Phase>, strokes: List<Stroke> }

fn watch(moves: [Move], device: Device) -> Seen {
  var motion = Motion.new(Point { time: 0, height: 0 })
  var seen = Seen { phases: [motion.phase], strokes: [] }
  for point in perform(moves, device) {
    if motion.follow(point) is some(ended) { seen.strokes.push(ended) }
    seen.phases.push(motion.phase)
  }

  seen.phases.dedup()
  seen
}

test "a paused bench press is lowering, a pause and lifting" {
  seen = watch([:hold(900), :to(-400, 1000), :hold(1000), :to(0, 800), :hold(500)], each(devices))
  expect seen.phases == [:paused, :lowering, :paused, :lifting, :paused]

  [down, up] = seen.strokes else panic("there should be two strokes")
  expect is_near(down.end.height, -400, 2) and is_near(up.distance(), 400, 4)
  expect is_near(up.start.time, 2_900_000, 30_000) and is_near(up.end.time, 3_700_000, 30_000)
}

test "turning straight around isn't a pause" {
  seen = watch([:to(-500, 1000), :to(0, 1000), :hold(500)], each(devices))
  expect seen.phases == [:paused, :lowering, :lifting, :paused]
}

test "noise isn't movement" {
  expect watch([:hold(30_000)], each(devices)) == Seen { phases: [:paused], strokes: [] }
}

test "a slow grind is one stroke" {
  seen = watch([:to(400, 5000), :hold(500)], each(devices))
  expect seen.phases == [:paused, :lifting, :paused]
}
