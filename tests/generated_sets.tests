// Generated sets, for the rules that several exercises share.

import random
import /barbell { Setup, Tracker }
import /src/cord { Mount }
import /src/judge { Exercise }
import /src/lifter { Move, any_device, is_near, perform }
import ./client { Client, held_height, tolerance_mm }
import ./gym { at_rest, play_on, play_set, reading_of }

test "every attempt in a generated workout is reported as what the client planned" (
  exercise: Exercise,
  mount: Mount,
  seed: u64,
) {
  var rng = random.new(seed), tracker = Tracker.new(Setup { exercise, mount })
  var full_ranges = List<Int>(), median = 0, peak = 0
  device = any_device(edit rng)
  range = rng.between(350, 750)

  for set in 0..rng.between(1, 3) {
    held = held_height(exercise, edit rng)
    var client = Client { exercise, held, range, rng }
    client.do_set(is_first_of_day: set == 0)
    rng = client.rng

    played = play_set(edit tracker, perform(client.moves, device), mount)
    expect played.outcomes() == client.planned.map(planned => planned.plan.outcome)
    expect played.summary.stalled == client.planned.count(planned => planned.plan is :stalled)
    for i, rep in played.reps {
      expect is_near(rep.bottom_mm, client.planned[i].bottom, tolerance_mm)
      expect is_near(rep.bottom_mm + rep.range_mm, client.planned[i].top, tolerance_mm)
      if rep.outcome is :full {
        full_ranges.push(rep.range_mm)
        median = full_ranges.sorted().reversed()[min(full_ranges.size, 9) / 2]
        peak = max(peak, median)
      }
    }

    expect tracker.range_mm() == max(median, peak * 95 / 100)
  }
}

data Jerk { height: Int, ms: Int } where -900 <= height <= 900 and 1 <= ms <= 1500

test "however the bar moves, no two repetitions overlap" (exercise: Exercise, jerks: List<Jerk>) {
  var tracker = Tracker.new(Setup { exercise }), count = 0, last_end = 0
  tracker.begin_set(at_rest)
  for point in perform(jerks.map(jerk => Move.to(jerk.height, jerk.ms))) {
    pushed = tracker.push(reading_of(point)) catch :too_fast { continue }
    rep = pushed else continue
    count += 1
    expect rep.number == count and rep.start_us >= last_end
    last_end = rep.start_us + rep.lifting_us
  }
}

test "however the bar moves, it doesn't matter where the device is" (
  exercise: Exercise,
  jerks: List<Jerk>,
) {
  var below = Tracker.new(Setup { exercise })
  var above = Tracker.new(Setup { exercise, mount: :above })
  below.begin_set(at_rest)
  above.begin_set(at_rest)
  for point in perform(jerks.map(jerk => Move.to(jerk.height, jerk.ms))) {
    pushed = below.push(reading_of(point)) catch :too_fast {
      expect above.push(reading_of(point, :above)) fails :too_fast
      continue
    }

    expect above.push(reading_of(point, :above)) == pushed and above.phase() == below.phase()
  }

  expect above.end_set() == below.end_set()
}

// A first stall that's followed by one long pull may be only the slack coming out of the bar.
test "a lift counts once, from its bottom, however it's inched up" (is_press: Bool, seed: u64) {
  var rng = random.new(seed)
  exercise: Exercise = if is_press { :overhead_press } else { :deadlift }
  device = any_device(edit rng)
  (bottom, range) = (held_height(exercise, edit rng), rng.between(450, 750))
  lowering: List<Move> = [:hold(800), :to(bottom, 1000), :hold(rng.between(500, 3000))]
  var moves = [Move.to(bottom, 700), :hold(1000), :to(bottom + range, 1000)] + lowering

  is_missed = rng.chance(0.3)
  inched_to = bottom + rng.between(if is_missed { 150 } else { 65 }, 250)
  var height = bottom
  while height < inched_to {
    // A press that only wobbles for 2 s, by under 20 mm, was getting set.
    height += rng.between(if is_press { 25 } else { 15 }, 45)
    moves += [:to(height, rng.between(200, 500)), :hold(rng.between(600, 900))]
  }

  if not is_missed { moves.push(:to(bottom + range, 1000)) }
  [_, rep] = play_on(device, exercise, moves + lowering).reps else panic("she made two attempts")
  expect rep.outcome == if is_missed { :failed } else { :full }
  expect is_near(rep.bottom_mm, bottom, tolerance_mm) and rep.stall_us > 0
}
