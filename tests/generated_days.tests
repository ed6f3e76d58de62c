// Compares generated days with a slow model of the rules, which knows only the loads that were
// given and the repetitions that were returned.

import random
import /barbell { Setup, Tracker }
import /src/attempt { Outcome }
import /src/judge { Exercise }
import /src/report { Repetition }
import ./gym { at_rest, reading_of }
import ./workout { Effort, points_of }

data ModelSet { load_g: Int? = none, reps: List<Repetition> = [] }

fn ModelSet.count(self, outcome: Outcome) -> Int { @reps.count(rep => rep.outcome == outcome) }

fn ModelSet.best(self) -> Int? {
  @reps
    .filter(rep => rep.outcome is :full and not rep.has_gap)
    .map(rep => Int(rep.mean_speed_mm_s))
    .max()
}

// Gives each set the latest load that was given to it or to a set before it.
fn model_carry(given: [ModelSet]) -> List<ModelSet> {
  List.filled_by(given.size, at => ModelSet {
    load_g: given[..at + 1].filter_map(set => set.load_g).last(),
    reps: given[at].reps,
  })
}

fn model_loss(sets: [ModelSet], at: Int) -> Int? {
  load_g = try sets[at].load_g
  best = try sets[at].best()
  fastest = try model_fastest(sets[..at], load_g)
  max(0, (fastest - best) * 100 / fastest)
}

fn model_fastest(sets: [ModelSet], load_g: Int) -> Int? {
  sets.filter(set => set.load_g == load_g).filter_map(set => set.best()).max()
}

fn model_heaviest(sets: [ModelSet]) -> Int? {
  sets.filter(set => set.count(:full) > 0).filter_map(set => set.load_g).max()
}

fn model_estimate(sets: [ModelSet], exercise: Exercise) -> Int? {
  var loads = sets.filter(set => set.best() is not none).filter_map(set => set.load_g).sorted()
  loads.dedup()
  if loads.size < 3 { return none }

  xs = loads.last_items(3)
  ys = xs.filter_map(load_g => model_fastest(sets, load_g))
  xx = 3 * xs.sum(x => x * x) - xs.sum() * xs.sum()
  xy = 3 * (xs[0] * ys[0] + xs[1] * ys[1] + xs[2] * ys[2]) - xs.sum() * ys.sum()
  if xy >= 0 { return none }

  // Adds a kilogram for as long as the line is still fast enough there.
  goal = [300, 170, 190, 150][Int(exercise)]
  var figure = 0
  while (ys.sum() - 3 * goal) * xx + xy * (3 * (figure + 1000) - xs.sum()) >= 0 {
    figure += 1000
    if figure * 2 > xs[2] * 3 { return none }
  }

  heaviest = try model_heaviest(sets)
  for set in sets {
    if set.count(:failed) > 0 and set.load_g is some(load_g) and load_g > heaviest {
      while figure >= load_g { figure -= 1000 }
    }
  }

  max(figure, heaviest)
}

fn expect_agreement(tracker: Tracker, given: [ModelSet], setup: Setup) {
  sets = if setup.carries_loads { model_carry(given) } else { copy given }
  day = tracker.day_summary()
  expect day.sets == sets.size
  expect day.full == sets.sum(set => set.count(:full))
  expect day.partial == sets.sum(set => set.count(:partial))
  expect day.failed == sets.sum(set => set.count(:failed))
  expect day.volume_g == sets.sum(set => (set.load_g else 0) * set.count(:full))
  expect day.sets_without_load == sets.count(set => set.load_g is none and set.reps.size > 0)
  expect day.heaviest_g == model_heaviest(sets)
  expect day.estimate_g == model_estimate(sets, setup.exercise)

  for at, set in sets {
    read = tracker.read_set(at + 1)
    lost = model_loss(sets, at)
    expect read.load_g == set.load_g and read.summary.slowdown?.best_speed_mm_s == set.best()
    expect read.is_load_carried == (given[at].load_g is none and set.load_g is not none)
    expect read.speed_loss_percent == lost
    expect read.is_tired == (lost is some(percent) and percent >= setup.loss_limit_percent)
  }
}

// There are few of them, so that sets often share a load.
const usual_loads = [40_000, 80_000, 100_000, 102_500, 120_000, 120_250, 120_500, 135_000]

// A heavier bar is mostly slower, and the heaviest often fail, so that many days have an estimate
// and a failure that lowers it.
fn any_effort(load_g: Int, edit rng: random.Rng) -> Effort {
  if load_g > 120_000 and rng.chance(0.7) { return :miss }
  Effort.all[if rng.chance(0.7) { load_g / 30_000 - 1 } else { rng.below(Effort.all.size) }]
}

test "a day agrees with the model, however its loads are given, carried and corrected" (
  exercise: Exercise,
  seed: u64,
) {
  var rng = random.new(seed)
  carries_loads = each(false, true)
  setup = Setup { exercise, loss_limit_percent: rng.between(10, 40), carries_loads }

  // The second tracker gets the same readings, and no loads until the end.
  var tracker = Tracker.new(setup), unloaded = Tracker.new(setup), sets = List<ModelSet>()
  for at in 0..rng.between(1, 12) {
    tracker.begin_set(at_rest)
    unloaded.begin_set(at_rest)
    sets.push(ModelSet {})
    usual = usual_loads[rng.below(usual_loads.size)]
    if rng.chance(if carries_loads { 0.5 } else { 0.8 }) {
      tracker.give_load(at + 1, usual)
      sets[at].load_g = usual
    }

    var efforts = List<Effort>()
    for _ in 0..rng.below(4) { efforts.push(any_effort(usual, edit rng)) }
    points = points_of(efforts, exercise)
    for point in points[..points.size - rng.below(points.size / 4)] {
      pushed = tracker.push(reading_of(point))
      expect unloaded.push(reading_of(point)) == pushed
      if pushed is some(rep) {
        sets[at].reps.push(rep)
        expect_agreement(tracker, sets, setup)
      }

      if rng.chance(0.0005) {
        (corrected, load_g) = (rng.below(sets.size), usual_loads[rng.below(usual_loads.size)])
        tracker.give_load(corrected + 1, load_g)
        sets[corrected].load_g = load_g
        expect_agreement(tracker, sets, setup)
      }
    }

    ended = tracker.end_set()
    expect unloaded.end_set() == ended
    if ended is some(rep) { sets[at].reps.push(rep) }
    expect_agreement(tracker, sets, setup)
  }

  for at, set in sets {
    expect tracker.read_set(at + 1).summary == unloaded.read_set(at + 1).summary
    if set.load_g is some(load_g) { unloaded.give_load(at + 1, load_g) }
  }

  expect_agreement(unloaded, sets, setup)

  // The day is the same once each carried load has been given instead.
  for number in 1..=sets.size {
    if tracker.read_set(number).load_g is some(load_g) { unloaded.give_load(number, load_g) }
  }

  expect unloaded.day_summary() == tracker.day_summary()
}
