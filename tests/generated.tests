// Generated workouts, in which the lifter's plan says what has to be reported.

import random
import /barbell { Setup, Tracker }
import /src/attempt { Outcome }
import /src/judge { Exercise }
import /src/lifter { Device, Move, perform }
import ./gym { at_rest, play_set, reading_of }

table Plan | outcome: Outcome {
  clean    | :full
  stalled  | :full
  short    | :partial
  missed   | :failed
}

// `held` is the height at which each repetition begins and ends.
type Client { exercise: Exercise, held: Int, range: Int, rng: random.Rng, moves: List<Move> = [] }

fn Client.go(edit self, height: Int, least_ms: Int, most_ms: Int) {
  @moves.push(:to(height + @rng.between(-4, 4), @rng.between(least_ms, most_ms)))
}

fn Client.wait(edit self, least_ms: Int, most_ms: Int) {
  @moves.push(:hold(@rng.between(least_ms, most_ms)))
}

fn Client.carry_to(edit self, height: Int) {
  if @exercise is :deadlift { return }
  for _ in 0..4 { @go(@held + @rng.between(-18, 18), 300, 700) }
  @go(height, 300, 700)
  @wait(500, 12_000)
}

// A missed lift grinds or hangs. One that did neither would move just as a partial does.
fn Client.reach_sticking_point(edit self, bottom: Int, height: Int, plan: Plan) {
  if plan is :missed and @rng.chance(0.5) {
    @go(height, 5 * (height - bottom), 10 * (height - bottom))
  } else {
    @go(height, 400, 1200)
    if plan is :missed { @wait(600, 2000) }
  }
}

fn Client.attempt(edit self, plan: Plan) {
  lowers_first = @exercise is :squat | :bench_press
  rise = if plan is :short { @range * @rng.between(70, 80) / 100 } else { @range }
  bottom = if lowers_first { @held - rise } else { @held }
  sticking_point = bottom + rise * @rng.between(50, 70) / 100
  if lowers_first { @go(bottom, 600, 3000) }
  @wait(1, 1000)

  if plan is :stalled | :missed {
    @reach_sticking_point(bottom, sticking_point, plan)
    @go(sticking_point - @rng.between(0, 60), 600, 3000)
  }

  match plan {
    :clean | :stalled => @go(bottom + rise, 400, 2500)
    :short => @go(bottom + rise, 400, 800)
    :missed => {
      @go(bottom, 400, 1000)
      @wait(500, 12_000)
    }
  }

  // A bar that hangs short of the top and then comes down moves just as a missed lift does.
  @wait(1, if plan is :short and not lowers_first { 200 } else { 1000 })
  @go(@held, 600, 2000)
}

test "every attempt is reported as what it was" (exercise: Exercise, seed: u64) {
  var rng = random.new(seed)
  plans = [Plan.clean] + List.filled_by(rng.below(8), _ => Plan.all[rng.below(4)])
  held = if exercise is :deadlift { 0 } else { rng.between(50, 120) }
  device = Device { period_ms: rng.between(5, 40), noise_mm: rng.below(3), seed }

  var client = Client { exercise, held, range: rng.between(350, 750), rng }
  client.carry_to(held)
  for plan in plans { client.attempt(plan) }
  client.carry_to(0)

  var tracker = Tracker.new(Setup { exercise })
  played = play_set(edit tracker, perform(client.moves, device))
  expect played.outcomes() == plans.map(plan => plan.outcome)
  expect played.summary.stalled == plans.count(plan => plan is :stalled)
}

data Jerk { height: Int, ms: Int } where -900 <= height <= 900 and 1 <= ms <= 1500

test "however the bar moves, no two repetitions overlap" (exercise: Exercise, jerks: List<Jerk>) {
  var tracker = Tracker.new(Setup { exercise }), count = 0, last_end = 0
  tracker.begin_set(at_rest)
  for point in perform(jerks.map(jerk => Move.to(jerk.height, jerk.ms))) {
    pushed = tracker.push(reading_of(point)) catch :too_fast { continue }
    rep = pushed else continue
    count += 1
    expect rep.number == count and rep.start_us >= last_end
    last_end = rep.start_us + rep.lifting_us
  }
}
