// The moves that the tests share. Heights are in mm above the hooks or the floor.

import /src/lifter { Move }

pub const still: List<Move> = [:hold(1000)]

// She lifts the bar off the hooks in one movement, and puts it back in one.
pub fn unracked(height: Int = 60) -> List<Move> { [:to(height, 500), :hold(1000)] }

pub const racked: List<Move> = [:to(0, 600), :hold(1000)]

// The same, but the bar bobs about the height at which she holds it, as she steps out and in.
pub fn walked_out(held: Int) -> List<Move> {
  [:hold(500), :to(held + 20, 500), :to(held - 20, 400), :to(held, 400), :hold(1000)]
}

pub fn walked_in(held: Int) -> List<Move> {
  [Move.to(held - 30, 400), :to(held + 30, 400)] + racked
}

// The cord slants to the rack, so her lockout reads 160 mm below the hooks.
pub const slanting_walkout: List<Move> = [:to(85, 500), :to(-160, 2000), :hold(1000)]
pub const slanting_walk_in = [Move.to(85, 2000)] + racked

// A squat of 500 mm, from a lockout at 80.
pub const squat_down: List<Move> = [:to(-420, 1200)]
pub const squat_up: List<Move> = [:to(80, 1000), :hold(800)]
pub const squat = squat_down + squat_up

// A bench press of 350 mm.
pub fn bench_press(lockout: Int = 60) -> List<Move> {
  [:to(lockout - 350, 1200), :to(lockout, 1000), :hold(1000)]
}

// Overhead presses of 500 mm.
pub fn presses(count: Int, shoulders: Int, rest_ms: Int = 500) -> List<Move> {
  press: List<Move> = [:to(shoulders + 500, 1000), :hold(500), :to(shoulders, 1000), :hold(rest_ms)]
  List.filled(count, press).flat_map(moves => moves)
}

// The two halves of a deadlift of 550 mm.
pub const pull: List<Move> = [:hold(500), :to(550, 1000), :hold(500)]
pub const put_down: List<Move> = [:to(0, 1000), :hold(500)]

// A deadlift that's held at the top for `top_ms`, and put down.
pub fn deadlift(height: Int, lift_ms: Int = 1000, top_ms: Int = 0) -> List<Move> {
  [Move.to(height, lift_ms), :hold(top_ms)] + put_down
}
