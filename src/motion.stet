// Separates the bar's path into lifting, lowering and pauses.

import ./cord { Point, millisecond, second }
import ./stroke { Stroke, Trail, noise_mm }

pub type Phase = paused | lifting | lowering

// The bar has paused when it takes this long to go a further `progress_mm`.
pub const pause_time = 250 * millisecond
const progress_mm = 5

// No lifter stalls, or waits at the bottom, for this long.
const parked_time = 10 * second

pub type Motion {
  pub readonly phase: Phase = :paused,

  // The stroke under way, or in a pause just the place where the bar stopped. It grows only when
  // the bar gets further, so the cord's length limits its size.
  trail: Trail,
  last_progress: Point,
  previous: Point,
}
  claim if @phase is :lifting { @trail.last.height > @trail.first.height }
  claim if @phase is :lowering { @trail.last.height < @trail.first.height }

pub fn Motion.new(at_rest: Point) -> Motion {
  Motion { trail: Trail.new(at_rest), last_progress: at_rest, previous: at_rest }
}

// Follows the bar to its next point, and returns the stroke that this shows to be over, if any.
pub fn Motion.follow(edit self, point: Point) -> Stroke? {
  // The bar is followed to within the noise, and a stroke's ends are heights that it was at.
  claim (@farthest() - point.height).abs() < 10
  claim @farthest() == point.height or @farthest() == (old self).farthest()
  claim if result is some(stroke) {
    stroke.start.height == (old self).origin().height
      and (stroke.end.height == point.height or stroke.end.height == (old self).farthest())
      and stroke.is_upward() == (old @phase is :lifting)
  }

  // No stroke is lost or returned twice.
  claim (result is not none) == (old @phase is not :paused and @phase != old @phase)

  // Wherever a moving bar is seen next, it may have gone further in between.
  if @phase is not :paused { @trail.note_silence(@previous, point) }

  var ended: Stroke? = none
  if @phase is not :paused and direction(@trail.last, point) == @phase {
    @trail.add(point)
    if @last_progress.distance_to(point) >= progress_mm { @last_progress = point }
  } else if @trail.last.distance_to(point) >= noise_mm {
    ended = @stroke_so_far()
    @begin_stroke(point)
  }

  if @phase is not :paused and @last_progress.time_to(point) >= pause_time {
    ended = @stroke_so_far()
    self = Motion.new(point)
  }

  @previous = point
  ended
}

// Says whether the bar has been left where it is.
pub fn Motion.is_parked(self) -> Bool { @last_progress.time_to(@previous) >= parked_time }

pub fn Motion.stroke_so_far(self) -> Stroke? {
  if @phase is :paused { none } else { @trail.measure() }
}

// A stroke is noticed only once it's clear of the noise, so it began a little earlier.
fn Motion.begin_stroke(edit self, point: Point) {
  origin = Point { ..@trail.last, time: max(@trail.last.time, @previous.time - pause_time) }
  @trail = Trail.new(origin)
  @trail.add(@previous)
  @trail.add(point)
  @last_progress = point
  @phase = direction(origin, point)
}

fn direction(from: Point, to: Point) -> Phase {
  if to.height > from.height { return :lifting }
  if to.height < from.height { :lowering } else { :paused }
}

// The height at which the stroke under way would end, if the bar went no further.
pub spec fn Motion.farthest(self) -> Int { @trail.last.height }

// The place where the stroke under way began.
pub spec fn Motion.origin(self) -> Point { @trail.first }

// Says that the stroke under way, and its latest progress, are from these ten seconds.
pub spec fn Motion.is_within_ten_seconds_of(self, time: Int) -> Bool {
  time <= @trail.last.time and time <= @last_progress.time < time + 10_000_000
}
