// Runs a simulated lifter's set through the library's exports.

import /barbell { Setup, Tracker }
import /src/attempt { Outcome }
import /src/cord { Mount, Point, Reading }
import /src/judge { Exercise }
import /src/lifter { Device, Move, devices, is_near, perform }
import /src/report { Repetition, Summary }

pub const at_rest = Reading { time_us: 0, length_mm: 3000 }

pub fn reading_of(point: Point, mount: Mount = :below) -> Reading {
  pulled_out = if mount is :below { point.height } else { -point.height }
  Reading { time_us: point.time, length_mm: at_rest.length_mm + pulled_out }
}

// What the library said, and when it reported each repetition.
pub data Played { reps: List<Repetition>, reported_ms: List<Int>, summary: Summary }

pub fn Played.outcomes(self) -> List<Outcome> { @reps.map(rep => rep.outcome) }

// Says that just one attempt was reported, with this outcome and about this range.
pub fn Played.is_one(self, outcome: Outcome, range_mm: Int) -> Bool {
  @outcomes() == [outcome] and is_near(@reps[0].range_mm, range_mm, 10)
}

// Says that `count` full lifts of 500 mm were reported, and nothing else.
pub fn Played.is_full(self, count: Int) -> Bool { @reps.size == count and @reps.all(is_full) }

// Says the same, and that none of them stalled or looked tired.
pub fn Played.is_clean(self, count: Int) -> Bool { @reps.size == count and @reps.all(is_clean) }

fn is_full(rep: Repetition) -> Bool { rep.outcome is :full and is_near(rep.range_mm, 500, 5) }

pub fn is_clean(rep: Repetition) -> Bool { is_full(rep) and rep.stall_us == 0 and not rep.is_tired }

pub data Expected {
  outcome: Outcome,
  range_mm: Int,
  has_stall: Bool = false,
  has_gap: Bool = false,
}

// Expects just these attempts, each within 5 mm of its range, and none of them bounced.
pub fn Played.expect_attempts(self, attempts: [Expected]) {
  expect @outcomes() == attempts.map(attempt => attempt.outcome)
  for at, rep in @reps {
    expect is_near(rep.range_mm, attempts[at].range_mm, 5) and not rep.is_bounced
    expect (rep.stall_us > 0, rep.has_gap) == (attempts[at].has_stall, attempts[at].has_gap)
  }
}

// Plays one set on a new tracker, and has the test run once for each device.
pub fn play(exercise: Exercise, moves: [Move], usual_mm: Int? = none) -> Played {
  play_on(each(devices), exercise, moves, usual_mm)
}

pub fn play_on(device: Device, exercise: Exercise, moves: [Move], usual_mm: Int? = none) -> Played {
  var tracker = Tracker.new(Setup { exercise, usual_range_mm: usual_mm })
  play_set(edit tracker, perform(moves, device))
}

// Has a test run once as each of the two, which share their rules.
pub fn squat_or_bench() -> Exercise { each(Exercise.squat, :bench_press) }

// Plays one set on a tracker that the test goes on to use.
pub fn play_set(edit tracker: Tracker, points: [Point], mount: Mount = :below) -> Played {
  var reps = List<Repetition>(), reported_ms = List<Int>()
  tracker.begin_set(at_rest)
  for point in points {
    rep = tracker.push(reading_of(point, mount)) else continue
    reps.push(rep)
    reported_ms.push(point.time / 1000)
  }

  if tracker.end_set() is some(rep) { reps.push(rep) }
  Played { reps, reported_ms, summary: tracker.summary() }
}
