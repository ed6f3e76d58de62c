// A set's summary, and the fatigue within it.

import /src/lifter { Move, exact, is_near }
import ./gym { play_on }
import ./moves { deadlift }

test "a summary counts each kind of attempt, including one that the end of the set reports" {
  stalled: List<Move> = [:to(200, 500), :hold(800), :to(500, 700), :to(0, 1000)]
  moves = deadlift(500, 800) + deadlift(350, 600) + stalled + deadlift(90, 400) + [:to(150, 600)]
  played = play_on(exact, :deadlift, moves)
  expect played.outcomes() == [:full, :partial, :full, :failed, :failed]

  summary = played.summary
  expect (summary.full, summary.partial, summary.failed) == (2, 1, 2)
  expect (summary.stalled, summary.bounced) == (1, 0)
}

test "fatigue is measured against the best full lift, and not against a faster partial" {
  moves = deadlift(500, 900)
    + deadlift(500, 800)
    + deadlift(350, 400)
    + deadlift(500, 900)
    + deadlift(500, 1100)
    + deadlift(500, 1600)

  played = play_on(exact, :deadlift, moves)
  expect played.reps.map(rep => rep.is_tired) == [false, false, false, false, true, true]
  expect played.reps[1].speed_loss_percent == 0 and played.reps[2].speed_loss_percent is none

  slowdown = played.summary.slowdown else panic("there are full lifts")
  expect slowdown.best_number == 2 and slowdown.later_count == 3 and slowdown.tired_from == 5
  expect is_near(slowdown.last_loss_percent, 50, 2) and is_near(slowdown.mean_loss_percent, 29, 2)
  expect played.reps[5].speed_loss_percent == slowdown.last_loss_percent
}
