fn deadlift(bests: [(Load, Speed)]) -> Int? {
  heaviest_g = bests.map(best => best.0).max() else panic("there are sets")
  estimate(:deadlift, bests.map(((load_g, speed)) => Best { load_g, speed }), heaviest_g, [])
}

test "a line that gets there at a whole kilogram isn't rounded down past it" {
  expect deadlift([(80_000, 450), (100_000, 350), (120_000, 250)]) == 140_000
  expect deadlift([(79_999, 450), (99_999, 350), (119_999, 250)]) == 139_000
}

test "the line is fitted to all three loads, in whatever order she took them" {
  expect deadlift([(100_000, 650), (140_000, 300), (90_000, 600)]) == 164_000
}

test "a line that rises gives no estimate, and nor does one that's level between unequal speeds" {
  expect deadlift([(80_000, 400), (100_000, 500), (120_000, 600)]) is none
  expect deadlift([(80_000, 400), (100_000, 500), (120_000, 400)]) is none
}

test "if she's already slower than at a maximum, the estimate is what she lifted" {
  expect deadlift([(80_000, 300), (100_000, 200), (120_500, 100)]) == 120_500
  expect deadlift([(80_000, 101), (100_000, 100), (120_500, 100)]) == 120_500
}

test "the estimate may be over the heaviest load that can be given" {
  expect deadlift([(800_000, 450), (900_000, 350), (1_000_000, 250)]) == 1_100_000
}

test "the most extreme loads and speeds are worked out exactly" {
  top = 20_000_000_000
  expect deadlift([(1000, top), (1001, top), (1_000_000, 0)]) == 1_000_000
  expect deadlift([(1000, top), (1001, top), (1_000_000, top - 1)]) is none
}
