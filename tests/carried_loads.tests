// Loads that are carried on from one set to the next.

import /barbell { Setup, Tracker }
import ./gym { at_rest, reading_of }
import ./workout { Planned, day_of, losses, points_of }

const carrying = Setup { exercise: :deadlift, carries_loads: true }

const one_load: List<Planned> = [
  (100_000, [:at_580, :at_483]),
  (none, [:at_580]),
  (none, [:at_483]),
  (none, [:at_387]),
]

// Returns each set's load, and whether it's marked as carried.
fn loads(tracker: Tracker) -> List<(Int?, Bool)> {
  var found = List<(Int?, Bool)>()
  for number in 1..=tracker.day_summary().sets {
    set = tracker.read_set(number)
    found.push((set.load_g, set.is_load_carried))
  }

  found
}

test "a load is carried through the sets that are given none, and counts in each" {
  tracker = day_of(one_load, carrying)
  expect loads(tracker) == [(100_000, false), (100_000, true), (100_000, true), (100_000, true)]
  expect losses(tracker, 4) == [none, 0, 16, 33]
  day = tracker.day_summary()
  expect (day.volume_g, day.sets_without_load) == (500_000, 0)
  number = each(1..=4)
  expect tracker.read_set(number).is_tired == (number == 4)
}

test "no load is carried unless she asks for it" {
  tracker = day_of(one_load, Setup { exercise: :deadlift })
  expect loads(tracker) == [(100_000, false), (none, false), (none, false), (none, false)]
  expect losses(tracker, 4) == [none, none, none, none]
  day = tracker.day_summary()
  expect (day.volume_g, day.sets_without_load) == (200_000, 3)
}

test "nothing is carried before the first load, and an empty set passes one on" {
  tracker = day_of(
    [(none, [:at_774]), (none, [:at_774]), (80_000, [:at_774]), (none, []), (none, [:at_580])],
    carrying,
  )

  expect loads(tracker)
    == [(none, false), (none, false), (80_000, false), (80_000, true), (80_000, true)]
  expect tracker.read_set(5).speed_loss_percent == 25 and tracker.read_set(5).is_tired
  day = tracker.day_summary()
  expect (day.volume_g, day.sets_without_load) == (160_000, 2)
}

test "a carried load counts from the start of its set, until one that's given replaces it" {
  var tracker = day_of([(100_000, [:at_580])], carrying)
  tracker.begin_set(at_rest)
  expect loads(tracker)[1] == (100_000, true)

  for point in points_of([:at_387]) { _ = tracker.push(reading_of(point)) }
  expect losses(tracker, 2) == [none, 33] and tracker.day_summary().volume_g == 200_000

  tracker.give_load(2, 110_000)
  expect loads(tracker)[1] == (110_000, false)
  expect losses(tracker, 2) == [none, none] and tracker.day_summary().volume_g == 210_000

  expect tracker.end_set() is none
  tracker.begin_set(at_rest)
  expect loads(tracker) == [(100_000, false), (110_000, false), (110_000, true)]
  expect tracker.day_summary().heaviest_g == 110_000
}

test "a carried load gives the estimate a best, and a failure at one lowers it" {
  (carries_loads, before_g, after_g) = each((true, 163_000, 139_000), (false, 159_000, 159_000))
  setup = Setup { exercise: :deadlift, carries_loads }
  var sets: List<Planned> = [
    (80_000, [:at_774]),
    (100_000, [:at_483]),
    (none, [:at_580]),
    (120_000, [:at_483]),
  ]

  expect day_of(sets, setup).day_summary().estimate_g == before_g
  sets.push((140_000, []))
  sets.push((none, [:miss]))
  expect day_of(sets, setup).day_summary().estimate_g == after_g
}

test "a carried load can be the heaviest" {
  tracker = day_of([(100_000, [:at_580]), (120_000, []), (none, [:at_483])], carrying)
  expect tracker.day_summary().heaviest_g == 120_000
}

test "a refused load leaves the carried one, and the same figure given is no longer carried" {
  var tracker = day_of([(100_000, [:at_580])], carrying)
  tracker.begin_set(at_rest)
  expect tracker.give_load(2, each(999, 1_000_001)) fails :bad_load
  expect loads(tracker)[1] == (100_000, true)
  tracker.give_load(2, 100_000)
  expect loads(tracker)[1] == (100_000, false)
}

test "a correction reaches the sets that carry the load, and stops at one that was given its own" {
  var tracker = day_of(one_load + [(100_000, [:at_580]), (none, [:at_483])], carrying)
  tracker.give_load(1, 90_000)
  expect loads(tracker)[..4] == [(90_000, false), (90_000, true), (90_000, true), (90_000, true)]
  expect loads(tracker)[4..] == [(100_000, false), (100_000, true)]
  expect losses(tracker, 6) == [none, 0, 16, 33, none, 16]
  expect tracker.day_summary().volume_g == 650_000
}

test "a change of plates that's given late reaches the later sets, and no earlier one" {
  var tracker = day_of(one_load, carrying)
  tracker.begin_set(at_rest)
  tracker.give_load(3, 110_000)
  expect loads(tracker)
    == [(100_000, false), (100_000, true), (110_000, false), (110_000, true), (110_000, true)]
}

test "a first load that's given late reaches the sets that began with none, if loads are carried" {
  (carries_loads, second) = each<(Bool, Int?)>((true, 80_000), (false, none))
  var tracker = day_of([(none, [:at_774]), (none, [:at_580])], Setup { ..carrying, carries_loads })
  tracker.give_load(1, 80_000)
  expect loads(tracker) == [(80_000, false), (second, carries_loads)]
}

test "a correction that's refused reaches no set" {
  var tracker = day_of(one_load, carrying)
  before = loads(tracker)
  expect tracker.give_load(1, 999) fails :bad_load
  expect tracker.give_load(0, 90_000) fails :bad_set_number
  expect loads(tracker) == before
}
