fn learned(lifts: [Distance]) -> Distance? {
  var range = DayRange.new()
  for lift in lifts { range.learn(lift) }
  range.distance()
}

test "the first lift gives the range" {
  expect learned([]) is none
  expect learned([500]) == 500
}

test "one odd lift doesn't decide the range" {
  expect learned([500, 700]) == 500
  expect learned([300, 500, 510]) == 500
}

test "lifts that get shorter and shorter don't wear the range down" {
  expect learned(List.filled_by(40, i => Distance(500 - i))) == 496
}

test "a long, shallow warm-up is outgrown within five lifts" {
  expect learned(List.filled(30, Distance(350)) + List.filled(5, Distance(500))) == 500
}

test "whatever is learned, the range is the median or 95% of its longest, whichever is more" (
  lifts: List<Distance>,
) {
  var range = DayRange.new(), longest = 0
  for at, lift in lifts {
    range.learn(lift)
    median = lifts[..=at].sorted().reversed()[min(at + 1, 9) / 2]
    longest = max(longest, median)
    expect range.distance() == max(median, longest * 95 / 100)
  }
}

test covers {
  450, 500 => true
  449, 500 => false
  700, 500 => true
}
