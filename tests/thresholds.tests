// The figures in NOTES.md, each tried from both sides on a device with no noise.

import /src/attempt { Outcome }
import /src/judge { Exercise }
import /src/lifter { Device, Move, exact, is_near }
import ./gym { play_on }
import ./moves { slanting_walk_in, slanting_walkout, squat, squat_down, unracked }

test "a brisk squat that turns back is partial from three quarters of the way up" {
  (rise, outcome) = each((378, Outcome.partial), (372, Outcome.failed))
  moves = unracked(80) + squat_down + [:to(-420 + rise, 700), :to(-420, 700)]
  expect play_on(exact, :squat, moves, usual_mm: 500).outcomes()[0] == outcome
}

test "a brisk squat that turns back near the top hasn't stuck, even after 0.75 s" {
  moves = unracked(80) + squat_down + [:to(-20, 1000), :to(-420, 1000), :to(80, 1000)]
  expect play_on(exact, :squat, moves, usual_mm: 500).outcomes() == [:partial, :full]
}

test "a brisk deadlift is partial from half way" {
  (rise, outcome) = each((253, Outcome.partial), (247, Outcome.failed))
  played = play_on(exact, :deadlift, [:to(rise, 600), :to(0, 600)], usual_mm: 500)
  expect played.outcomes() == [outcome]
}

test "with no range to go by, a deadlift is full from 200 mm" {
  (rise, outcome) = each((203, Outcome.full), (197, Outcome.failed))
  expect play_on(exact, :deadlift, [:to(rise, 600), :to(0, 600)]).outcomes() == [outcome]
}

test "after a squat, a bar that's left within a walkout of the hooks hasn't failed" {
  (height, outcomes) = each((-190, [Outcome.full][..]), (-210, [Outcome.full, :failed][..]))
  moves = unracked(80) + squat + [:to(height, 1000), :hold(11_000)]
  expect play_on(exact, :squat, moves, usual_mm: 500).outcomes() == outcomes
}

test "a squat that runs on into racking doesn't make the next walkout a squat" {
  run_on = slanting_walkout + [:to(-660, 1200)] + slanting_walk_in
  played = play_on(exact, :squat, run_on + slanting_walkout + slanting_walk_in, usual_mm: 500)
  expect played.outcomes() == [:full]
}

test "a descent that stops on the way is one lowering" {
  moves = unracked(80) + squat_down + [:hold(1000), :to(-520, 800), :to(80, 1000)]
  [rep] = play_on(exact, :squat, moves).reps else panic("there's one unracked(80) + squat")
  expect is_near(rep.lowering_us, 3_000_000, 100_000) and is_near(rep.range_mm, 600, 5)
}

test "a lift has a gap if readings were missing for 0.3 s, in its descent or after a stall" {
  moves = unracked(80) + squat_down + [:to(-200, 700), :hold(1000), :to(80, 1000)]
  from_ms = each(1900, 4700)
  (silence_ms, has_gap) = each((290, false), (300, true))
  device = Device { silent_ms: (from_ms, from_ms + silence_ms) }
  expect play_on(device, :squat, moves).reps.map(rep => rep.has_gap) == [has_gap]
}

test "a bar that creeps back to the hooks, too slowly to be lifted, wasn't a bench press" {
  var moves: List<Move> = [:to(-100, 800), :hold(500)]
  for height in -88..0 by 12 { moves += [:to(height, 200), :hold(600)] }
  expect play_on(exact, :bench_press, moves + [:to(80, 600)], usual_mm: 500).outcomes().is_empty()
}

test "a lift that covers the day's range is up only if it may be at lockout" {
  (exercise, before, lowest) = each(
    (Exercise.squat, List<Move>(), -200),
    (Exercise.bench_press, List<Move>(), -80),
    (Exercise.squat, unracked(80) + squat, 60),
  )

  (top, outcome) = each((lowest + 3, Outcome.full), (lowest - 3, Outcome.failed))
  moves: List<Move> = [:to(200, 700), :to(top - 500, 1500), :to(top, 1000), :hold(1000)]
  at = if before.is_empty() { 0 } else { 1 }
  played = play_on(exact, exercise, before + moves + [:to(top - 500, 1000)], usual_mm: 500)
  expect played.outcomes()[at] == outcome
}

test "a squat that covers the day's range needn't get back to a lockout from before it was racked" {
  lower_walkout: List<Move> = [:to(0, 500), :hold(1000), :to(85, 500), :to(-25, 900), :hold(1000)]
  moves = unracked(80)
    + squat
    + lower_walkout
    + [:to(-525, 1200), :to(-25, 1000), :to(-525, 1200), :to(-25, 1000)]
  expect play_on(exact, :squat, moves, usual_mm: 500).outcomes() == [:full, :full, :full]
}

test "a deadlift's stall under 50 mm is taken for the slack, if one long pull follows it" {
  (stall, bottom) = each((47, 47), (53, 0))
  moves: List<Move> = [:to(stall, 400), :hold(600), :to(500, 1000), :to(0, 1000)]
  expect is_near(play_on(exact, :deadlift, moves).reps[0].bottom_mm, bottom, 2)
}
