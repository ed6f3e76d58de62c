// Overhead presses that stall, fail or start low. press_racking.tests has the handling at the rack.

import /src/attempt { Outcome }
import /src/lifter { Move, exact, is_near }
import ./gym { Expected, is_clean, play, play_on }
import ./moves { presses, racked, still, unracked, walked_in, walked_out }

// ---- From shoulders 100 mm above the hooks ----

const down: List<Move> = [:to(100, 1000), :hold(500)]

test "a press that stalls at the forehead and then continues counts once" {
  stalled = [Move.to(270, 500), :hold(1500)] + presses(1, 100)
  played = play(:overhead_press, walked_out(100) + stalled + stalled + walked_in(100))
  expect played.is_full(2)
}

test "a press that stalls at the forehead and comes back down has failed" {
  failure = [Move.to(270, 500), :hold(1500)] + down
  played = play(:overhead_press, walked_out(100) + presses(1, 100) + failure + walked_in(100))
  expect played.outcomes() == [:full, :failed]
}

test "a press that grinds past halfway, and sinks without stopping, has failed" {
  short_rep = [Move.to(450, 1000)] + down
  failure = [Move.to(296, 960), :to(240, 650)] + down
  expect play(:overhead_press, walked_out(100) + short_rep + failure).outcomes() == [:full, :failed]
}

test "a press that's inched off the shoulders is measured from there" {
  inched: List<Move> = [:to(140, 400), :hold(400), :to(180, 400), :hold(400)]
  moves = walked_out(100) + presses(1, 100) + inched + presses(1, 100) + walked_in(100)
  expect play(:overhead_press, moves).is_full(2)
}

test "a push press's dip isn't an attempt" {
  pushed = [Move.to(-20, 400)] + presses(1, 100)
  played = play(:overhead_press, walked_out(100) + pushed + pushed + walked_in(100))
  expect played.outcomes() == [:full, :full]
}

test "a later press has to get 100 mm above where the bar is carried" {
  (top, outcomes) = each((195, [Outcome.full][..]), (205, [Outcome.full, :failed][..]))
  moves = unracked(100) + presses(1, 100) + [:to(top, 500), :to(100, 500)]
  expect play_on(exact, :overhead_press, moves, usual_mm: 500).outcomes() == outcomes
}

test "a low rise was only getting set if the press comes 2 s later" {
  (wait_ms, bottom) = each((1850, 100), (2100, 170))
  moves = unracked(100)
    + presses(1, 100)
    + [:to(170, 500), :hold(wait_ms), :to(600, 1000), :to(100, 1000)]
  expect is_near(play_on(exact, :overhead_press, moves).reps[1].bottom_mm, bottom, 5)
}

// ---- From lower shoulders ----

test "a first press that stalls above the unracking's reach keeps its stall" {
  stalled: List<Move> = [:to(190, 500), :hold(1000), :to(550, 1000), :hold(500), :to(50, 1000)]
  moves = still + unracked(50) + stalled + [:hold(500)] + presses(1, 50) + racked
  reps = play(:overhead_press, moves).reps
  expect reps.size == 2 and reps[0].outcome is :full and is_near(reps[0].range_mm, 500, 5)
  expect is_near(reps[0].stall_us, 1_000_000, 100_000) and is_clean(reps[1])
}

test "a press that stalls at the height of the hooks hasn't been racked" {
  stalled = [Move.to(each(0, 50), 500), :to(0, 400), :hold(1000)] + presses(1, -160)
  moves = still + unracked(90) + [:to(-160, 2000), :hold(1000)] + stalled + stalled
  played = play(:overhead_press, moves)
  expect played.outcomes() == [:full, :full] and played.summary.stalled == 2
  expect played.reps.all(rep => is_near(rep.range_mm, 500, 5))
}

test "from low shoulders, a first press that stalls at the lift-off's height counts once" {
  stalled = [Move.to(185, 500), :hold(1000)] + presses(1, 0)
  moves = still + unracked(175) + [:to(0, 700), :hold(1500)] + stalled + presses(1, 0)
  reps = play(:overhead_press, moves).reps
  expect reps.size == 2 and is_near(reps[0].bottom_mm, 185, 5) and is_clean(reps[1])
}

test "from shoulders at the height of the hooks, a later press that stalls low is called failed" {
  out: List<Move> = [:to(80, 500), :to(0, 600), :hold(1000)]
  press = presses(1, 0, rest_ms: 1000)
  moves = still + out + press + [:to(160, 600), :hold(600)] + press + press
  play_on(exact, :overhead_press, moves, usual_mm: 500).expect_attempts([
    Expected { outcome: :full, range_mm: 500 },
    Expected { outcome: :failed, range_mm: 340 },
    Expected { outcome: :full, range_mm: 500 },
  ])
}

test "a rise of over 300 mm, from over 30 below the hooks to over 200 above, is a press" {
  (from, to, count) =
    each((-100, 201, 1), (-99, 201, 0), (-140, 200, 0), (-31, 280, 1), (-30, 280, 0))
  moves: List<Move> = [:to(150, 600), :to(from, 1000), :hold(1000), :to(to, 1000), :to(from, 1000)]
  expect play_on(exact, :overhead_press, moves, usual_mm: 500).outcomes().size == count
}

test "a long press from below the hooks is reported even if it fails" {
  out: List<Move> = [:to(150, 600), :to(-100, 1000), :hold(1000), :to(400, 1000), :to(-100, 1000)]
  failure: List<Move> = [:hold(1000), :to(230, 1000), :hold(1000), :to(-100, 1000)]
  played = play_on(exact, :overhead_press, out + failure, usual_mm: 500)
  expect played.outcomes() == [:full, :failed]
}

test "a long press from below the hooks counts even if it comes down somewhere else" {
  eased_out: List<Move> = [:to(40, 600), :to(-160, 1000), :hold(1000)]
  moves = eased_out + [:to(340, 1000), :to(-100, 1000)]
  expect play_on(exact, :overhead_press, moves, usual_mm: 500).outcomes() == [:full]
}

test "presses from below the hooks count if they end under 200 mm above the lift-off" {
  count = each(5, 0)
  var moves: List<Move> = [:to(100, 500), :to(-140, 1000), :hold(1000)]
  for _ in 0..count {
    moves += [:to(290, 1000), :hold(500), :to(-140, 1000), :hold(1000)]
  }

  moves += [:to(170, 1000), :to(0, 600), :hold(2000)]
  reps = play(:overhead_press, still + moves, usual_mm: each(430, none)).reps
  expect reps.size == count
  expect reps.all(rep => rep.outcome is :full and is_near(rep.range_mm, 430, 10))
}
