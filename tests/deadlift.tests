import /src/lifter { Move, is_near }
import ./gym { play }
import ./moves { deadlift, pull, put_down }

const rep = pull + put_down

test "each lift is measured" {
  played = play(:deadlift, rep + rep)
  expect played.outcomes() == [:full, :full]

  second = played.reps[1]
  expect second.number == 2 and second.stall_us == 0 and not second.is_bounced
  expect is_near(second.range_mm, 550, 4) and is_near(second.bottom_mm, 0, 2)
  expect is_near(second.mean_speed_mm_s, 550, 27) and is_near(second.peak_speed_mm_s, 864, 60)
  expect is_near(second.start_us, 4_000_000, 40_000) and is_near(second.pause_us, 1_000_000, 60_000)
  expect is_near(second.lowering_us, 1_000_000, 50_000)
  expect is_near(second.lifting_us, 1_000_000, 50_000)
}

test "the day's first lift is reported once it's down, and later ones at the top" {
  played = play(:deadlift, rep + rep)
  expect is_near(played.reported_ms[0], 3150, 150) and is_near(played.reported_ms[1], 5150, 150)
}

test "a lift that stalls, or even sags, and then continues counts once" {
  stalled: List<Move> = [:to(250, 600), :to(each(250, 235, 160), 1000), :to(550, 900), :hold(500)]
  played = play(:deadlift, stalled + put_down + stalled + put_down)
  expect played.outcomes() == [:full, :full]
  for lift in played.reps {
    expect is_near(lift.stall_us, 1_000_000, 100_000) and is_near(lift.mean_speed_mm_s, 220, 11)
  }
}

test "a stall just short of the top counts once too" {
  moves = rep + [:to(510, 1000), :hold(1000), :to(570, 400), :hold(500)] + put_down
  expect play(:deadlift, moves).outcomes() == [:full, :full]
}

test "pulling out the slack is no part of a lift" {
  played = play(:deadlift, [:to(30, 300), :to(0, 300), :to(25, 300), :hold(600)] + rep)
  expect played.outcomes() == [:full] and played.reps[0].stall_us == 0
}

test "a brisk, short lift is partial, and one that's stuck or barely moves has failed" {
  brisk = deadlift(380, 700)
  stuck = deadlift(380, 900, top_ms: 1000)
  barely = deadlift(90, 400)
  played = play(:deadlift, barely + rep + brisk + stuck + barely + rep)
  expect played.outcomes() == [:failed, :full, :partial, :failed, :failed, :full]
}

test "ending the set reports a lift that's still open" {
  played = play(:deadlift, each(pull, [Move.to(550, 1000)]))
  expect played.outcomes() == [:full] and played.reported_ms.is_empty()
}

test "a bar that's left just off the floor for ten seconds doesn't hide the lifts after it" {
  left = [Move.to(each(60, 90), 500), :hold(11_000)] + put_down
  expect play(:deadlift, left + rep + rep).outcomes() == [:failed, :full, :full]
}

test "if it's left on blocks, the next pull continues that lift, and later ones count" {
  from_blocks = pull + [:to(90, 1000), :hold(500)]
  moves = [Move.to(90, 500), :hold(11_000)] + from_blocks + from_blocks + from_blocks
  expect play(:deadlift, moves).outcomes() == [:failed, :full, :full]
}

const inched: List<Move> = [:to(40, 400), :hold(400), :to(80, 400), :hold(400)]

test "a lift that's inched off the floor is measured from there, and is full" {
  played = play(:deadlift, rep + inched + [:to(550, 1000), :hold(500)] + put_down)
  expect played.outcomes() == [:full, :full] and played.summary.stalled == 1
  expect is_near(played.reps[1].range_mm, 550, 5)
}

test "one that's inched up and gets no further has failed" {
  moves = rep + inched + [:to(120, 400), :hold(1000)] + put_down
  expect play(:deadlift, moves).outcomes() == [:full, :failed]
}

test "rolling the bar and pulling out the slack don't add up to a lift, if they're 2 s apart" {
  played = play(:deadlift, [:to(35, 400), :hold(2200), :to(60, 300)] + rep)
  expect played.outcomes() == [:full] and played.reps[0].stall_us == 0
}
