// The estimate of her maximum, from days of sets.

import /barbell { Setup }
import /src/judge { Exercise }
import /src/report { Summary }
import ./workout { Effort, Planned, day_of, deadlifts, do_set }

const ramp: List<Planned> = [
  (40_000, [:at_774, :at_774]),
  (80_000, [:at_774, :at_774]),
  (100_000, [:at_483, :at_580]),
  (120_000, [:at_483, :at_387]),
]

fn estimate_of(sets: [Planned]) -> Int? { day_of(sets).day_summary().estimate_g }

fn after_ramp(more: [Planned]) -> List<Planned> { ramp + more }

test "a ramp is summed up, and its three heaviest loads give the estimate" {
  var tracker = deadlifts(), summaries = List<Summary>()
  for at, (load_g, efforts) in ramp {
    summaries.push(do_set(edit tracker, efforts).summary)
    tracker.give_load(at + 1, load_g else panic("each has a load"))
  }

  day = tracker.day_summary()
  expect (day.sets, day.full, day.partial, day.failed) == (4, 8, 0, 0)
  expect (day.volume_g, day.sets_without_load, day.heaviest_g) == (680_000, 0, 120_000)
  expect day.estimate_g == 163_000
  for at, summary in summaries {
    set = tracker.read_set(at + 1)
    expect set.summary == summary and set.speed_loss_percent is none
  }
}

test "each exercise has its own speed at a maximum" {
  (exercise, grams) = each(
    (Exercise.squat, 142_000),
    (Exercise.bench_press, 160_000),
    (Exercise.overhead_press, 158_000),
  )
  expect day_of(ramp, Setup { exercise }).day_summary().estimate_g == grams
}

test "the estimate stays under a failure, but never under what she lifted" {
  var more: List<Planned> = [(140_000, [:miss])]
  expect estimate_of(after_ramp(more)) == 139_000
  more.push((120_500, [:miss]))
  expect estimate_of(after_ramp(more)) == 120_000

  more.push((120_250, [:gap]))
  day = day_of(after_ramp(more)).day_summary()
  expect (day.estimate_g, day.heaviest_g) == (120_250, 120_250)
  expect (day.sets, day.full, day.failed, day.volume_g) == (7, 9, 2, 800_250)
}

test "a failure at a load that she also lifted doesn't lower it, and a heavier lift raises it" {
  expect estimate_of(after_ramp([(120_000, [:miss])])) == 163_000
  day = day_of(after_ramp([(120_000, [:miss]), (170_000, [:gap])])).day_summary()
  expect (day.estimate_g, day.heaviest_g) == (170_000, 170_000)
}

test "only a failure that the figure reaches lowers it" {
  expect estimate_of(after_ramp([(163_000, [:miss])])) == 162_000
  expect estimate_of(after_ramp([(163_001, [:miss])])) == 163_000
  expect estimate_of(after_ramp([(140_000, [:short]), (none, [:miss])])) == 163_000
}

test "each load gives its fastest best of the day" {
  expect estimate_of(after_ramp([(120_000, [:at_290]), (80_000, [:at_483])])) == 163_000
}

test "there's no estimate from two loads, or from a level line" {
  expect estimate_of([(80_000, [:at_774]), (100_000, [:at_580]), (100_000, [:at_483])]) is none
  expect estimate_of([(80_000, [:at_580]), (100_000, [:at_580]), (120_000, [:at_580])]) is none
}

test "there's no estimate over one and a half times the heaviest of the three" {
  expect estimate_of([(46_000, [:at_774]), (66_000, [:at_580]), (86_000, [:at_483])]) == 129_000

  too_far: List<Planned> = [(45_000, [:at_774]), (65_000, [:at_580]), (85_000, [:at_483])]
  expect estimate_of(too_far) is none
  expect estimate_of(too_far + [(100_000, [each(Effort.miss, Effort.gap)])]) is none
}
