// Deadlifts. bounces.tests has the ones that are dropped.

import /src/attempt { Outcome }
import /src/lifter { Move, exact, is_near }
import ./gym { play, play_on }
import ./moves { deadlift, pull, put_down }

const rep = pull + put_down

// ---- Full, partial and failed lifts ----

test "each deadlift is measured, with the lowering and the pause before it" {
  played = play(:deadlift, rep + rep)
  expect played.outcomes() == [:full, :full]

  second = played.reps[1]
  expect second.number == 2 and second.stall_us == 0 and not second.is_bounced
  expect is_near(second.range_mm, 550, 4) and is_near(second.bottom_mm, 0, 2)
  expect is_near(second.mean_speed_mm_s, 550, 27) and is_near(second.peak_speed_mm_s, 864, 60)
  expect is_near(second.start_us, 4_000_000, 40_000) and is_near(second.pause_us, 1_000_000, 60_000)
  expect is_near(second.lowering_us, 1_000_000, 50_000)
  expect is_near(second.lifting_us, 1_000_000, 50_000)
}

test "the day's first deadlift is reported once it's down, and later ones at the top" {
  played = play(:deadlift, rep + rep)
  expect is_near(played.reported_ms[0], 3150, 150) and is_near(played.reported_ms[1], 5150, 150)
}

test "ending the set reports a lift that's still open" {
  played = play(:deadlift, each(pull, [Move.to(550, 1000)]))
  expect played.outcomes() == [:full] and played.reported_ms.is_empty()
}

test "a brisk, short deadlift is partial, and one that's stuck or barely moves has failed" {
  brisk = deadlift(380, 700)
  stuck = deadlift(380, 900, top_ms: 1000)
  barely = deadlift(90, 400)
  played = play(:deadlift, barely + rep + brisk + stuck + barely + rep)
  expect played.outcomes() == [:failed, :full, :partial, :failed, :failed, :full]
}

test "a brisk deadlift is partial from half way" {
  (rise, outcome) = each((253, Outcome.partial), (247, Outcome.failed))
  played = play_on(exact, :deadlift, [:to(rise, 600), :to(0, 600)], usual_mm: 500)
  expect played.outcomes() == [outcome]
}

test "with no range to go by, a deadlift is full from 200 mm" {
  (rise, outcome) = each((203, Outcome.full), (197, Outcome.failed))
  expect play_on(exact, :deadlift, [:to(rise, 600), :to(0, 600)]).outcomes() == [outcome]
}

// ---- Stalls ----

test "a deadlift that stalls, or even sags, and then continues counts once" {
  stalled: List<Move> = [:to(250, 600), :to(each(250, 235, 160), 1000), :to(550, 900), :hold(500)]
  played = play(:deadlift, stalled + put_down + stalled + put_down)
  expect played.outcomes() == [:full, :full]
  for lift in played.reps {
    expect is_near(lift.stall_us, 1_000_000, 100_000) and is_near(lift.mean_speed_mm_s, 220, 11)
  }
}

test "a deadlift that stalls just short of the top counts once" {
  moves = rep + [:to(510, 1000), :hold(1000), :to(570, 400), :hold(500)] + put_down
  expect play(:deadlift, moves).outcomes() == [:full, :full]
}

test "a bar that's left just off the floor for ten seconds doesn't hide the lifts after it" {
  left = [Move.to(each(60, 90), 500), :hold(11_000)] + put_down
  expect play(:deadlift, left + rep + rep).outcomes() == [:failed, :full, :full]
}

test "the next pull continues a deadlift that's left on blocks, and later ones count" {
  from_blocks = pull + [:to(90, 1000), :hold(500)]
  moves = [Move.to(90, 500), :hold(11_000)] + from_blocks + from_blocks + from_blocks
  expect play(:deadlift, moves).outcomes() == [:failed, :full, :full]
}

// ---- Leaving the floor ----

test "pulling out the slack is no part of a lift" {
  played = play(:deadlift, [:to(30, 300), :to(0, 300), :to(25, 300), :hold(600)] + rep)
  expect played.outcomes() == [:full] and played.reps[0].stall_us == 0
}

test "rolling the bar and pulling out the slack don't add up to a lift, if they're 2 s apart" {
  played = play(:deadlift, [:to(35, 400), :hold(2200), :to(60, 300)] + rep)
  expect played.outcomes() == [:full] and played.reps[0].stall_us == 0
}

test "a deadlift's stall under 50 mm is taken for the slack, if one long pull follows it" {
  (stall, bottom) = each((47, 47), (53, 0))
  moves: List<Move> = [:to(stall, 400), :hold(600), :to(500, 1000), :to(0, 1000)]
  expect is_near(play_on(exact, :deadlift, moves).reps[0].bottom_mm, bottom, 2)
}

test "a short deadlift that stalls under 50 mm has failed, since that was the slack" {
  moves = [Move.to(45, 400), :hold(600)] + deadlift(420, top_ms: 500)
  played = play_on(exact, :deadlift, moves, usual_mm: 420)
  expect played.outcomes() == [:failed] and is_near(played.reps[0].bottom_mm, 45, 2)
}

const inched: List<Move> = [:to(40, 400), :hold(400), :to(80, 400), :hold(400)]

test "a lift that's inched off the floor is measured from there, and is full" {
  played = play(:deadlift, rep + inched + [:to(550, 1000), :hold(500)] + put_down)
  expect played.outcomes() == [:full, :full] and played.summary.stalled == 1
  expect is_near(played.reps[1].range_mm, 550, 5)
}

test "a deadlift that's inched up and gets no further has failed" {
  moves = rep + inched + [:to(120, 400), :hold(1000)] + put_down
  expect play(:deadlift, moves).outcomes() == [:full, :failed]
}
