// Runs a simulated lifter's set through the library's exports.

import /barbell { Setup, Tracker }
import /src/attempt { Outcome }
import /src/cord { Mount, Point, Reading }
import /src/judge { Exercise }
import /src/lifter { Device, Move, devices, perform }
import /src/report { Repetition, Summary }

pub const at_rest = Reading { time_us: 0, length_mm: 3000 }

pub fn reading_of(point: Point, mount: Mount = :below) -> Reading {
  pulled_out = if mount is :below { point.height } else { -point.height }
  Reading { time_us: point.time, length_mm: at_rest.length_mm + pulled_out }
}

// What the library said, and when it reported each repetition.
pub data Played { reps: List<Repetition>, reported_ms: List<Int>, summary: Summary }

pub fn Played.outcomes(self) -> List<Outcome> { @reps.map(rep => rep.outcome) }

pub fn play(exercise: Exercise, moves: [Move], device: Device = Device {}) -> Played {
  var tracker = Tracker.new(Setup { exercise })
  play_set(edit tracker, perform(moves, device))
}

// What each device, and the slowest with noise, measures of a set that begins with 1 s still.
pub fn on_each_device(moves: [Move]) -> List<Point> {
  device = each(devices + [Device { period_ms: 40, noise_mm: 2, seed: 3 }])
  perform([Move.hold(1000)] + moves, device)
}

pub fn play_set(edit tracker: Tracker, points: [Point], mount: Mount = :below) -> Played {
  var reps = List<Repetition>(), reported_ms = List<Int>()
  tracker.begin_set(at_rest)
  for point in points {
    rep = tracker.push(reading_of(point, mount)) else continue
    reps.push(rep)
    reported_ms.push(point.time / 1000)
  }

  if tracker.end_set() is some(rep) { reps.push(rep) }
  Played { reps, reported_ms, summary: tracker.summary() }
}
