// Overhead presses. The hooks are at height 0, and the lifter's shoulders at 100.

import /src/lifter { Move, is_near }
import ./gym { Played, play }
import ./moves { presses, walked_in, walked_out }

const down: List<Move> = [:to(100, 1000), :hold(500)]

fn Played.is_full_presses(self, count: Int) -> Bool {
  @reps.size == count
    and @reps.all(lift => lift.outcome is :full and is_near(lift.range_mm, 500, 5))
}

test "unracking never counts, however high or often" {
  out_and_back: List<Move> = [:to(each(40, 120, 250, 600), 900), :hold(1000), :to(0, 900)]
  expect play(:overhead_press, out_and_back + out_and_back + walked_out(100)).reps.is_empty()
}

test "it's no part of the press that follows, even between repetitions" {
  moves = walked_out(100)
    + presses(2, 100)
    + walked_in(100)
    + walked_out(100)
    + presses(1, 100)
    + walked_in(100)
  expect play(:overhead_press, moves).is_full_presses(3)
}

test "nor is an unracking in two stages, or one that follows a nudge" {
  first: List<Move> = each([:to(40, 400), :hold(600)], [:to(30, 300), :to(0, 300)])
  moves = first + [:to(100, 400), :hold(2500)] + presses(2, 100) + walked_in(100)
  expect play(:overhead_press, moves).is_full_presses(2)
}

test "walking back along a slanting cord isn't a failed press" {
  shoulders = each(0, -160)
  out: List<Move> = [:to(90, 500), :to(shoulders, 2000), :hold(1000)]
  press: List<Move> = [:to(shoulders + 500, 1000), :to(shoulders, 1000), :hold(500)]
  played = play(:overhead_press, out + press + press + [:to(90, 2000), :to(0, 500)])
  expect played.is_full_presses(2)
}

test "a press that stalls at the forehead and then continues counts once" {
  stalled = [Move.to(270, 500), :hold(1500)] + presses(1, 100)
  played = play(:overhead_press, walked_out(100) + stalled + stalled + walked_in(100))
  expect played.is_full_presses(2)
}

test "one that comes back down from there has failed" {
  failure = [Move.to(270, 500), :hold(1500)] + down
  played = play(:overhead_press, walked_out(100) + presses(1, 100) + failure + walked_in(100))
  expect played.outcomes() == [:full, :failed]
}

test "a push press's dip isn't an attempt" {
  pushed = [Move.to(-20, 400)] + presses(1, 100)
  played = play(:overhead_press, walked_out(100) + pushed + pushed + walked_in(100))
  expect played.outcomes() == [:full, :full]
}

test "a press that grinds past halfway, and sinks without stopping, has failed" {
  short_rep = [Move.to(450, 1000)] + down
  failure = [Move.to(296, 960), :to(240, 650)] + down
  expect play(:overhead_press, walked_out(100) + short_rep + failure).outcomes() == [:full, :failed]
}

test "one that's inched off the shoulders is measured from there" {
  inched: List<Move> = [:to(140, 400), :hold(400), :to(180, 400), :hold(400)]
  moves = walked_out(100) + presses(1, 100) + inched + presses(1, 100) + walked_in(100)
  expect play(:overhead_press, moves).is_full_presses(2)
}
