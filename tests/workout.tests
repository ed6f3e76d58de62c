// Plays a day of sets, from a few lifts that are always reported the same way.

import /barbell { Setup, Tracker }
import /src/cord { Point }
import /src/judge { Exercise }
import ./gym { Played, play_set }

// A full lift is named by the mean speed that it's reported with.
pub table Effort | rise_mm: Int | step_mm: Int | top_ms: Int {
  at_774         | 600          | 8            | 1000
  at_580         | 600          | 6            | 1000
  at_483         | 600          | 5            | 1000
  at_387         | 600          | 4            | 1000
  at_290         | 600          | 3            | 1000
  miss           | 300          | 2            | 1000
  short          | 420          | 6            | 100
  gap            | 600          | 5            | 1000
}

// A bar that moves at a steady speed, with a reading every 10 ms.
type Bar { now: Point = Point { time: 0, height: 0 }, points: List<Point> = [] }

fn Bar.step(edit self, mm: Int, count: Int) {
  for _ in 0..count {
    @now = Point { time: @now.time + 10_000, height: @now.height + mm }
    @points.push(@now)
  }
}

fn Bar.hold(edit self, ms: Int) { @step(0, ms / 10) }

fn Bar.lift(edit self, effort: Effort) {
  first = @points.size
  @step(effort.step_mm, effort.rise_mm / effort.step_mm)
  if effort is :gap { @points.remove_range(first + 40, first + 80) }
  @hold(effort.top_ms)
}

fn Bar.lower(edit self, effort: Effort) {
  @step(-3, effort.rise_mm / 3)
  @hold(1000)
}

pub fn points_of(efforts: [Effort], exercise: Exercise = :deadlift) -> List<Point> {
  var bar = Bar {}
  bar.hold(1000)
  if exercise is not :deadlift {
    bar.step(3, 20)
    bar.hold(1000)
  }

  for effort in efforts {
    if exercise is :squat | :bench_press {
      bar.lower(effort)
      bar.lift(effort)
    } else {
      bar.lift(effort)
      bar.lower(effort)
    }
  }

  bar.points
}

pub fn deadlifts() -> Tracker { Tracker.new(Setup { exercise: :deadlift }) }

pub fn do_set(edit tracker: Tracker, efforts: [Effort], exercise: Exercise = :deadlift) -> Played {
  play_set(edit tracker, points_of(efforts, exercise))
}

// A set's load in grams, and its lifts.
pub type Planned = (Int?, List<Effort>)

pub fn day_of(sets: [Planned], setup: Setup = Setup { exercise: :deadlift }) -> Tracker {
  var tracker = Tracker.new(setup)
  for at, (load_g, efforts) in sets {
    _ = do_set(edit tracker, efforts, setup.exercise)
    if load_g is some(grams) { tracker.give_load(at + 1, grams) }
  }

  tracker
}

pub fn losses(tracker: Tracker, count: Size) -> List<Int?> {
  var found = List<Int?>()
  for number in 1..=count { found.push(tracker.read_set(number).speed_loss_percent) }
  found
}

test "each full lift is reported with the speed that it's named by" {
  exercise = each(Exercise.all)
  var tracker = Tracker.new(Setup { exercise })
  played = do_set(edit tracker, [:at_774, :at_580, :at_483, :at_387, :at_290], exercise)
  expect played.reps.map(rep => rep.mean_speed_mm_s) == [774, 580, 483, 387, 290]
  expect played.summary.full == 5
}

test "a miss is failed, a short lift is partial, and one with a gap is full" {
  var tracker = deadlifts()
  played = do_set(edit tracker, [:at_483, :miss, :short, :gap])
  expect played.outcomes() == [:full, :failed, :partial, :full]
  expect played.reps.map(rep => rep.has_gap) == [false, false, false, true]
}
