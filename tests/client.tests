// A client who moves at random, and notes what has to be reported of her attempts.

import random
import /src/attempt { Outcome }
import /src/judge { Exercise }
import /src/lifter { Move }

pub table Plan | outcome: Outcome {
  clean        | :full
  stalled      | :full
  short        | :partial
  missed       | :failed
}

// A way of taking a squat's or a bench press's bar from the hooks to where it's held.
type Unracking = plain | in_stages | high | after_nudge | after_false_start

// What has to be reported of an attempt.
pub data Planned { plan: Plan, bottom: Int, top: Int }

pub data Client {
  exercise: Exercise,
  held: Int,  // The height at which each repetition begins and ends.
  range: Int,
  rng: random.Rng,
  moves: List<Move> = [],
  height: Int = 0,  // Where those moves leave the bar.
  now_ms: Int = 0,  // How long they take.
  planned: List<Planned> = [],
}

fn Client.lowers_first(self) -> Bool { @exercise is :squat | :bench_press }

pub fn Client.go(edit self, height: Int, least_ms: Int, most_ms: Int) {
  ms = @rng.between(least_ms, most_ms)
  @moves.push(:to(height, ms))
  @height = height
  @now_ms += ms
}

fn Client.go_near(edit self, height: Int, least_ms: Int, most_ms: Int) {
  @go(height + @rng.between(-4, 4), least_ms, most_ms)
}

pub fn Client.wait(edit self, least_ms: Int, most_ms: Int) {
  ms = @rng.between(least_ms, most_ms)
  @moves.push(:hold(ms))
  @now_ms += ms
}

fn Client.stop_between(edit self, lowest: Int, highest: Int) {
  @go_near(@rng.between(lowest, highest), 500, 1200)
  @wait(1, 1500)
}

fn Client.step_about(edit self) {
  for _ in 0..4 { @go_near(@held + @rng.between(-18, 18), 300, 700) }
}

fn Client.lift_off(edit self, way: Unracking) {
  match way {
    :plain => {}
    :in_stages => @stop_between(15, 45)
    :high => @stop_between(150, 600)
    :after_nudge | :after_false_start => {
      if way is :after_nudge { @stop_between(10, 45) } else { @stop_between(50, 600) }
      @stop_between(-25, 25)
    }
  }

  @stop_between(50, 150)
}

// generated_presses.tests has the ways of unracking an overhead press. A hasty client goes
// straight down from the lift-off.
pub fn Client.get_set(edit self, is_hasty: Bool) {
  if @exercise is :deadlift {
    // She rolls the bar about, or pulls the slack out of it.
    for _ in 0..@rng.below(3) {
      @stop_between(5, 35)
      @stop_between(0, 0)
    }

    return
  }

  if @lowers_first() { @lift_off(Unracking.all[@rng.below(Unracking.all.size)]) }
  if is_hasty { return }
  @step_about()
  @go_near(@held, 300, 700)
  @wait(500, 12_000)
}

fn Client.rack(edit self) {
  if @exercise is :deadlift { return }
  @step_about()
  if @lowers_first() { @stop_between(50, 150) }
  @go_near(0, 300, 700)
  @wait(1000, 12_000)
}

// A missed lift grinds or hangs. One that did neither would move just as a partial does.
fn Client.reach_sticking_point(edit self, bottom: Int, height: Int, plan: Plan) {
  if plan is :missed and @rng.chance(0.5) {
    @go_near(height, 5 * (height - bottom), 10 * (height - bottom))
  } else {
    @go_near(height, 400, 1200)
    if plan is :missed { @wait(600, 2000) }
  }
}

// Before a lift has shown her lockout, a stop on the way down may be the end of the walkout.
fn Client.descend(edit self, depth: Int) {
  has_locked_out = @planned.any(planned => planned.plan is not :missed)
  if has_locked_out and @rng.chance(0.3) { @stop_between(@held - depth + 50, @held - 20) }
  @go_near(@held - depth, 600, 3000)
}

pub fn Client.attempt(edit self, plan: Plan) {
  percent = if plan is :short { @rng.between(70, 80) } else { @rng.between(97, 103) }
  rise = @range * percent / 100
  if @lowers_first() { @descend(rise) }
  bottom = @height
  @wait(1, 1000)

  var top = bottom + rise * @rng.between(50, 70) / 100
  if plan is :stalled | :missed {
    @reach_sticking_point(bottom, top, plan)
    top = @height
    @go_near(top - @rng.between(0, 60), 600, 3000)
  }

  if plan is :missed {
    @go_near(bottom, 400, 1000)
    @wait(500, 12_000)
  } else {
    @go_near(bottom + rise, 400, if plan is :short { 800 } else { 2500 })
    top = @height
  }

  @planned.push(Planned { plan, bottom, top })

  // A bar that hangs short of the top and then comes down moves just as a missed lift does.
  @wait(1, if plan is :short and not @lowers_first() { 200 } else { 1000 })
  @go_near(@held, 600, 2000)
}

// The day's first attempt shows the range. A set's first has to be long, to be told from unracking,
// and only the range can show that a hasty one got back to the top.
pub fn Client.do_set(edit self, is_first_of_day: Bool) {
  for number in 1..=@rng.between(1, 8) {
    var must_be_clean = number == 1 and (is_first_of_day or @range < 550)
    if number == 1 or (@lowers_first() and @rng.chance(0.1)) {
      if number > 1 { @rack() }
      is_hasty = @lowers_first() and (number > 1 or not is_first_of_day) and @rng.chance(0.3)
      @get_set(is_hasty)
      if is_hasty { must_be_clean = true }
    }

    @attempt(if must_be_clean { :clean } else { Plan.all[@rng.below(4)] })
  }

  @rack()
}

// A slanting cord puts the bar below the hooks, by up to what README.md allows for a walkout.
pub fn held_height(exercise: Exercise, edit rng: random.Rng) -> Int {
  match exercise {
    :squat => rng.between(-170, 120)
    :bench_press => rng.between(-50, 120)
    :overhead_press => rng.between(50, 120)
    :deadlift => 0
  }
}

// A stop is placed to within the 10 mm that count as movement, and the noise.
pub const tolerance_mm = 14
