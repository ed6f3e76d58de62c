// The figures in NOTES.md, each tried from both sides on a device with no noise.

import /src/attempt { Outcome }
import /src/lifter { Device, Move, exact, is_near }
import ./gym { play_on }
import ./moves { squat_down, unracked }

test "a brisk deadlift is partial from half way" {
  (rise, outcome) = each((253, Outcome.partial), (247, Outcome.failed))
  played = play_on(exact, :deadlift, [:to(rise, 600), :to(0, 600)], usual_mm: 500)
  expect played.outcomes() == [outcome]
}

test "with no range to go by, a deadlift is full from 200 mm" {
  (rise, outcome) = each((203, Outcome.full), (197, Outcome.failed))
  expect play_on(exact, :deadlift, [:to(rise, 600), :to(0, 600)]).outcomes() == [outcome]
}

test "a lift has a gap if readings were missing for 0.3 s, in its descent or after a stall" {
  moves = unracked(80) + squat_down + [:to(-200, 700), :hold(1000), :to(80, 1000)]
  from_ms = each(1900, 4700)
  (silence_ms, has_gap) = each((290, false), (300, true))
  device = Device { silent_ms: (from_ms, from_ms + silence_ms) }
  expect play_on(device, :squat, moves).reps.map(rep => rep.has_gap) == [has_gap]
}

test "a deadlift's stall under 50 mm is taken for the slack, if one long pull follows it" {
  (stall, bottom) = each((47, 47), (53, 0))
  moves: List<Move> = [:to(stall, 400), :hold(600), :to(500, 1000), :to(0, 1000)]
  expect is_near(play_on(exact, :deadlift, moves).reps[0].bottom_mm, bottom, 2)
}
