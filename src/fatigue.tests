fn numbered(speeds: [Speed]) -> List<Timed> {
  List.filled_by(speeds.size, i => Timed { number: i + 1, speed: speeds[i] })
}

test loss {
  800, 1000  => 20
  801, 1000  => 19
  1200, 1000 => 0
  0, 1000    => 100
  0, 0       => 0
}

test "a slow start isn't fatigue, since only lifts after the best are compared" {
  expect slowdown(numbered([500, 1000, 900, 800, 850]), 20) == Slowdown {
    best_number: 2,
    best_speed_mm_s: 1000,
    later_count: 3,
    mean_loss_percent: 15,
    last_speed_mm_s: 850,
    last_loss_percent: 15,
    tired_from: 4,
  }
}

test "the first of a tie is the best" {
  expect slowdown(numbered([700, 500, 700]), 20)?.best_number == 1
}

test "a set that ends on its best has lost nothing" {
  found = slowdown(numbered([500, 600]), 20) else panic("there are lifts")
  expect (found.later_count, found.mean_loss_percent, found.last_loss_percent) == (0, 0, 0)
  expect found.tired_from is none
}

expect slowdown([], 20) is none
