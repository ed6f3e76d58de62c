// Runs a simulated lifter's set through the library's exports.

import /barbell { Setup, Tracker }
import /src/attempt { Outcome }
import /src/cord { Mount, Point, Reading }
import /src/judge { Exercise }
import /src/lifter { Device, Move, devices, perform }
import /src/report { Repetition, Summary }

pub const at_rest = Reading { time_us: 0, length_mm: 3000 }

pub fn reading_of(point: Point, mount: Mount = :below) -> Reading {
  pulled_out = if mount is :below { point.height } else { -point.height }
  Reading { time_us: point.time, length_mm: at_rest.length_mm + pulled_out }
}

// What the library said, and when it reported each repetition.
pub data Played { reps: List<Repetition>, reported_ms: List<Int>, summary: Summary }

pub fn Played.outcomes(self) -> List<Outcome> { @reps.map(rep => rep.outcome) }

// Plays one set on a new tracker, and has the test run once for each device.
pub fn play(exercise: Exercise, moves: [Move], usual_mm: Int? = none) -> Played {
  play_on(each(devices), exercise, moves, usual_mm)
}

pub fn play_on(device: Device, exercise: Exercise, moves: [Move], usual_mm: Int? = none) -> Played {
  var tracker = Tracker.new(Setup { exercise, usual_range_mm: usual_mm })
  play_set(edit tracker, perform(moves, device))
}

// Has a test run once as each of the two, which share their rules.
pub fn squat_or_bench() -> Exercise { each(Exercise.squat, :bench_press) }

// Plays one set on a tracker that the test goes on to use.
pub fn play_set(edit tracker: Tracker, points: [Point], mount: Mount = :below) -> Played {
  var reps = List<Repetition>(), reported_ms = List<Int>()
  tracker.begin_set(at_rest)
  for point in points {
    rep = tracker.push(reading_of(point, mount)) else continue
    reps.push(rep)
    reported_ms.push(point.time / 1000)
  }

  if tracker.end_set() is some(rep) { reps.push(rep) }
  Played { reps, reported_ms, summary: tracker.summary() }
}
