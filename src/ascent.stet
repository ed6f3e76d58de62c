// Follows a squat or a bench press on its way up, to tell one that sticks and sinks back from a bar
// that's only settling at the bottom.

import ./attempt { Attempt, wobble_mm }
import ./cord { Height, Point, millisecond }
import ./stroke { Stroke, noise_mm }

// A rise has stuck if it gets this high, and takes this long to begin sinking.
const least_stuck_mm = 50
const stuck_time = 750 * millisecond

pub data Ascent {
  attempt: Attempt,
  sank_us: Int? = none,  // When the bar began to sink, unless it has risen since.
}

// A wobble isn't sinking, and a bar that sinks in several strokes began with the first.
pub fn Ascent.note_sinking(edit self, stroke: Stroke) {
  highest = @attempt.top.height
  if stroke.is_upward() {
    @sank_us = none
  } else if stroke.end.height < highest - wobble_mm {
    @sank_us = @sank_us else time_leaving(highest, stroke.start, stroke.end)
  }
}

pub fn Ascent.has_stuck(self) -> Bool {
  bottom = @attempt.descent?.end.height else @attempt.start.height
  rose_us = time_leaving(bottom, @attempt.start, @attempt.top)
  @attempt.range() >= least_stuck_mm and @sank_us is some(time) and time >= rose_us + stuck_time
}

// Returns when a movement left `height`. If it's slow, a pause may hide its first few mm, and those
// are timed at its mean speed.
fn time_leaving(height: Height, start: Point, end: Point) -> Int {
  hidden_mm = ((start.height - height) * (end.height - start.height).sign()).clamp(0, noise_mm)
  start.time - start.time_to(end) / max(start.distance_to(end), noise_mm) * hidden_mm
}
