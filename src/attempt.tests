fn at(ms: Int, height: Int) -> Point { Point { time: ms * 1000, height } }

fn moving(start: Point, end: Point, pace: Speed = 300) -> Stroke {
  Stroke { start, end, peak_speed: pace, arrival_speed: pace }
}

test "a stall is part of the lift's time, and a wobble at the top isn't" {
  var attempt = Attempt.new(none, moving(at(0, 0), at(500, 200)))
  attempt.resume(moving(at(1500, 190), at(2000, 500), 900))
  attempt.resume(moving(at(4000, 500), at(4200, 519)))
  expect attempt.range() == 500 and attempt.mean_speed() == 250
  expect attempt.longest_stall == 1_000_000 and attempt.peak_speed == 900
}

test "the longest of several stalls is kept" {
  var attempt = Attempt.new(none, moving(at(0, 0), at(500, 200)))
  attempt.resume(moving(at(1500, 200), at(2000, 350)))
  attempt.resume(moving(at(2400, 350), at(3000, 500)))
  expect attempt.longest_stall == 1_000_000
}

test "an attempt lasts until the bar is lowered, or is back where it began" {
  (top, limit) = each((300, 200), (60, 20))
  attempt = Attempt.new(none, moving(at(0, 0), at(500, top)))
  expect attempt.is_ended_by(moving(at(500, top), at(900, limit)))
  expect not attempt.is_ended_by(moving(at(500, top), at(900, limit + 1)))
}

test "a quick, smaller rise straight after a hard landing is only a bounce" {
  (landing, lift, follows_hard_landing, is_only_bounce) = each(
    (3000, moving(at(300, 0), at(480, 150)), true, true),
    (3000, moving(at(300, 0), at(1300, 150)), true, false),
    (3000, moving(at(300, 0), at(640, 480)), true, false),
    (3000, moving(at(900, 0), at(1080, 150)), false, false),
    (300, moving(at(300, 0), at(480, 150)), false, false),
    (600, moving(at(549, 0), at(899, 333)), true, true),
    (599, moving(at(549, 0), at(899, 333)), false, false),
    (600, moving(at(550, 0), at(899, 333)), false, false),
    (600, moving(at(549, 0), at(900, 333)), true, false),
    (600, moving(at(549, 0), at(899, 334)), true, false),
  )

  attempt = Attempt.new(moving(at(0, 500), at(300, 0), landing), lift)
  expect attempt.follows_hard_landing() == follows_hard_landing
    and attempt.is_only_bounce() == is_only_bounce
}

test "a short lift is a partial only if it got far enough with no struggle" {
  brisk = Attempt.new(none, moving(at(0, 0), at(600, 300)))
  expect brisk.short_outcome(300, at(600, 300)) == :partial
  expect brisk.short_outcome(301, at(600, 300)) == :failed
  expect brisk.short_outcome(300, at(1000, 300)) == :failed
  expect Attempt { ..brisk, longest_stall: 1 }.short_outcome(300, at(600, 300)) == :failed
  expect Attempt { ..brisk, top: at(1600, 300) }.short_outcome(300, at(1600, 300)) == :failed
}
