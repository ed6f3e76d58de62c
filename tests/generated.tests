// Generated workouts, in which the lifter's plan says what has to be reported.

import random
import /barbell { Setup, Tracker }
import /src/attempt { Outcome }
import /src/cord { Mount }
import /src/judge { Exercise }
import /src/lifter { Move, any_device, is_near, perform }
import ./gym { at_rest, play_on, play_set, reading_of }
import ./moves { racked }

table Plan | outcome: Outcome {
  clean    | :full
  stalled  | :full
  short    | :partial
  missed   | :failed
}

// A way of taking a squat's or a bench press's bar from the hooks to where it's held.
type Unracking = plain | in_stages | high | after_nudge | after_false_start

// What has to be reported of an attempt.
data Planned { plan: Plan, bottom: Int, top: Int }

type Client {
  exercise: Exercise,
  held: Int,  // The height at which each repetition begins and ends.
  range: Int,
  rng: random.Rng,
  height: Int = 0,
  moves: List<Move> = [],
  planned: List<Planned> = [],
}

fn Client.lowers_first(self) -> Bool { @exercise is :squat | :bench_press }

fn Client.go(edit self, height: Int, least_ms: Int, most_ms: Int) {
  @height = height + @rng.between(-4, 4)
  @moves.push(:to(@height, @rng.between(least_ms, most_ms)))
}

fn Client.wait(edit self, least_ms: Int, most_ms: Int) {
  @moves.push(:hold(@rng.between(least_ms, most_ms)))
}

fn Client.stop_between(edit self, lowest: Int, highest: Int) {
  @go(@rng.between(lowest, highest), 500, 1200)
  @wait(1, 1500)
}

fn Client.step_about(edit self) {
  for _ in 0..4 { @go(@held + @rng.between(-18, 18), 300, 700) }
}

fn Client.lift_off(edit self, way: Unracking) {
  match way {
    :plain => {}
    :in_stages => @stop_between(15, 45)
    :high => @stop_between(150, 600)
    :after_nudge | :after_false_start => {
      if way is :after_nudge { @stop_between(10, 45) } else { @stop_between(50, 600) }
      @stop_between(-25, 25)
    }
  }

  @stop_between(50, 150)
}

// generated_unracking.tests has the ways of unracking an overhead press. A hasty client goes
// straight down from the lift-off.
fn Client.get_set(edit self, is_hasty: Bool) {
  if @exercise is :deadlift {
    // She rolls the bar about, or pulls the slack out of it.
    for _ in 0..@rng.below(3) {
      @stop_between(5, 35)
      @stop_between(0, 0)
    }

    return
  }

  if @lowers_first() { @lift_off(Unracking.all[@rng.below(Unracking.all.size)]) }
  if is_hasty { return }
  @step_about()
  @go(@held, 300, 700)
  @wait(500, 12_000)
}

fn Client.rack(edit self) {
  if @exercise is :deadlift { return }
  @step_about()
  if @lowers_first() { @stop_between(50, 150) }
  @go(0, 300, 700)
  @wait(1000, 12_000)
}

// A missed lift grinds or hangs. One that did neither would move just as a partial does.
fn Client.reach_sticking_point(edit self, bottom: Int, height: Int, plan: Plan) {
  if plan is :missed and @rng.chance(0.5) {
    @go(height, 5 * (height - bottom), 10 * (height - bottom))
  } else {
    @go(height, 400, 1200)
    if plan is :missed { @wait(600, 2000) }
  }
}

// Before a lift has shown her lockout, a stop on the way down may be the end of the walkout.
fn Client.descend(edit self, depth: Int) {
  has_locked_out = @planned.any(planned => planned.plan is not :missed)
  if has_locked_out and @rng.chance(0.3) { @stop_between(@held - depth + 50, @held - 20) }
  @go(@held - depth, 600, 3000)
}

fn Client.attempt(edit self, plan: Plan) {
  percent = if plan is :short { @rng.between(70, 80) } else { @rng.between(97, 103) }
  rise = @range * percent / 100
  if @lowers_first() { @descend(rise) }
  bottom = @height
  @wait(1, 1000)

  var top = bottom + rise * @rng.between(50, 70) / 100
  if plan is :stalled | :missed {
    @reach_sticking_point(bottom, top, plan)
    top = @height
    @go(top - @rng.between(0, 60), 600, 3000)
  }

  if plan is :missed {
    @go(bottom, 400, 1000)
    @wait(500, 12_000)
  } else {
    @go(bottom + rise, 400, if plan is :short { 800 } else { 2500 })
    top = @height
  }

  @planned.push(Planned { plan, bottom, top })

  // A bar that hangs short of the top and then comes down moves just as a missed lift does.
  @wait(1, if plan is :short and not @lowers_first() { 200 } else { 1000 })
  @go(@held, 600, 2000)
}

// The day's first attempt shows the range. A set's first has to be long, to be told from unracking,
// and only the range can show that a hasty one got back to the top.
fn Client.do_set(edit self, is_first_of_day: Bool) {
  for number in 1..=@rng.between(1, 8) {
    var must_be_clean = number == 1 and (is_first_of_day or @range < 550)
    if number == 1 or (@lowers_first() and @rng.chance(0.1)) {
      if number > 1 { @rack() }
      is_hasty = @lowers_first() and (number > 1 or not is_first_of_day) and @rng.chance(0.3)
      @get_set(is_hasty)
      if is_hasty { must_be_clean = true }
    }

    @attempt(if must_be_clean { :clean } else { Plan.all[@rng.below(4)] })
  }

  @rack()
}

// A slanting cord puts the bar below the hooks, by up to what NOTES.md allows for a walkout.
fn held_height(exercise: Exercise, edit rng: random.Rng) -> Int {
  match exercise {
    :squat => rng.between(-170, 120)
    :bench_press => rng.between(-50, 120)
    :overhead_press => rng.between(50, 120)
    :deadlift => 0
  }
}

// A stop is placed to within the 10 mm that count as movement, and the noise.
const tolerance_mm = 14

test "every attempt is reported as what it was" (exercise: Exercise, mount: Mount, seed: u64) {
  var rng = random.new(seed), tracker = Tracker.new(Setup { exercise, mount })
  var full_ranges = List<Int>(), median = 0, peak = 0
  device = any_device(edit rng)
  range = rng.between(350, 750)

  for set in 0..rng.between(1, 3) {
    held = held_height(exercise, edit rng)
    var client = Client { exercise, held, range, rng }
    client.do_set(is_first_of_day: set == 0)
    rng = client.rng

    played = play_set(edit tracker, perform(client.moves, device), mount)
    expect played.outcomes() == client.planned.map(planned => planned.plan.outcome)
    expect played.summary.stalled == client.planned.count(planned => planned.plan is :stalled)
    for i, rep in played.reps {
      expect is_near(rep.bottom_mm, client.planned[i].bottom, tolerance_mm)
      expect is_near(rep.bottom_mm + rep.range_mm, client.planned[i].top, tolerance_mm)
      if rep.outcome is :full {
        full_ranges.push(rep.range_mm)
        median = full_ranges.sorted().reversed()[min(full_ranges.size, 9) / 2]
        peak = max(peak, median)
      }
    }

    expect tracker.range_mm() == max(median, peak * 95 / 100)
  }
}

data Jerk { height: Int, ms: Int } where -900 <= height <= 900 and 1 <= ms <= 1500

test "however the bar moves, no two repetitions overlap" (exercise: Exercise, jerks: List<Jerk>) {
  var tracker = Tracker.new(Setup { exercise }), count = 0, last_end = 0
  tracker.begin_set(at_rest)
  for point in perform(jerks.map(jerk => Move.to(jerk.height, jerk.ms))) {
    pushed = tracker.push(reading_of(point)) catch :too_fast { continue }
    rep = pushed else continue
    count += 1
    expect rep.number == count and rep.start_us >= last_end
    last_end = rep.start_us + rep.lifting_us
  }
}

test "however the bar moves, it doesn't matter where the device is" (
  exercise: Exercise,
  jerks: List<Jerk>,
) {
  var below = Tracker.new(Setup { exercise })
  var above = Tracker.new(Setup { exercise, mount: :above })
  below.begin_set(at_rest)
  above.begin_set(at_rest)
  for point in perform(jerks.map(jerk => Move.to(jerk.height, jerk.ms))) {
    pushed = below.push(reading_of(point)) catch :too_fast {
      expect above.push(reading_of(point, :above)) fails :too_fast
      continue
    }

    expect above.push(reading_of(point, :above)) == pushed and above.phase() == below.phase()
  }

  expect above.end_set() == below.end_set()
}

// Her lockout is far enough under the lift-off for the way there to be over a ninth of her range.
test "however soon she racks the bar, that's no part of her last lift" (is_squat: Bool, seed: u64) {
  var rng = random.new(seed)
  exercise: Exercise = if is_squat { :squat } else { :bench_press }
  device = any_device(edit rng)
  (held, range) = (held_height(exercise, edit rng), rng.between(350, 750))
  var tracker = Tracker.new(Setup { exercise, usual_range_mm: range })
  var client = Client { exercise, held, range, rng }
  client.get_set(is_hasty: false)
  for _ in 0..rng.below(3) { client.attempt(:clean) }

  // She may stall in her last lift, and may not even slow down at its top.
  var moves = client.moves + [:to(held - range, 1200)]
  if rng.chance(0.3) { moves += [:to(held - range / 2, 600), :hold(800)] }
  if rng.chance(0.7) { moves += [:to(held, 900), :hold(rng.between(1, 400))] }
  moves += [:to(max(held + range / 6, rng.between(40, 150)), 1000)] + racked

  points = perform(moves, device)
  reps = play_set(edit tracker, points).reps
  expect reps.size == client.planned.size + 1
  last = reps[reps.size - 1]
  top = last.bottom_mm + last.range_mm
  expect last.outcome is :full and is_near(top, held, tolerance_mm)

  // Its time ends in the last 15 mm of that.
  rise = points.filter(point => point.time > last.start_us)
  arrival = rise.find_where(point => point.height >= top) else panic("she gets to the top")
  below = rise[..arrival].last_where(point => point.height < top - 15) else panic("she rises")
  expect below.time <= last.start_us + last.lifting_us <= rise[arrival].time
}

// A first stall that's followed by one long pull may be only the slack coming out of the bar.
test "a lift counts once, from its bottom, however it's inched up" (is_press: Bool, seed: u64) {
  var rng = random.new(seed)
  exercise: Exercise = if is_press { :overhead_press } else { :deadlift }
  device = any_device(edit rng)
  (bottom, range) = (held_height(exercise, edit rng), rng.between(450, 750))
  lowering: List<Move> = [:hold(800), :to(bottom, 1000), :hold(rng.between(500, 3000))]
  var moves = [Move.to(bottom, 700), :hold(1000), :to(bottom + range, 1000)] + lowering

  is_missed = rng.chance(0.3)
  inched_to = bottom + rng.between(if is_missed { 150 } else { 65 }, 250)
  var height = bottom
  while height < inched_to {
    // A press that only wobbles for 2 s, by under 20 mm, was getting set.
    height += rng.between(if is_press { 25 } else { 15 }, 45)
    moves += [:to(height, rng.between(200, 500)), :hold(rng.between(600, 900))]
  }

  if not is_missed { moves.push(:to(bottom + range, 1000)) }
  [_, rep] = play_on(device, exercise, moves + lowering).reps else panic("she made two attempts")
  expect rep.outcome == if is_missed { :failed } else { :full }
  expect is_near(rep.bottom_mm, bottom, tolerance_mm) and rep.stall_us > 0
}
