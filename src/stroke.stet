// Measures a stroke, which is one unbroken movement of the bar, up or down.

import ./cord { Distance, Height, Micros, Point, Speed, millisecond, speed }

// The bar has to move this far before that can be told from noise.
pub const noise_mm = 10

// Speed over any shorter time is mostly noise.
const peak_window = 80 * millisecond

// A stroke's arrival speed is measured over this much of its end.
const arrival_mm = 40

// A bar that arrives at the bottom this fast has made a hard landing.
const hard_landing_speed = 600

// If the bar moves while the device is silent for this long, its speed is only a guess.
const gap_time = 300 * millisecond

pub data Stroke {
  start: Point,
  end: Point,
  peak_speed: Speed,
  arrival_speed: Speed,
  earlier_hard_landing: Point? = none,  // The last before its end, if it joins several strokes.
  gap_from: Height? = none,             // Where the bar was when readings first went missing.
  path: List<Point> = [],               // The points that it was measured from.
}

pub fn Stroke.has_gap(self) -> Bool { @gap_from is not none }

pub fn Stroke.is_upward(self) -> Bool { @end.height > @start.height }

pub fn Stroke.distance(self) -> Distance { @start.distance_to(@end) }

// Returns the last hard landing of a lowering, if it had any.
pub fn Stroke.hard_landing(self) -> Point? {
  if @arrival_speed >= hard_landing_speed { @end } else { @earlier_hard_landing }
}

// Measures a rise again, as if it had ended at `height`.
pub fn Stroke.up_to(self, height: Height) -> Stroke {
  claim result.start == @start and result.end.height == height

  var trail = Trail.new(@path.first() else @start)
  for point in @path {
    trail.add(point)
    if point.height >= height { break }
  }

  part = trail.measure()
  Stroke { ..part, start: @start, end: Point { ..part.end, height }, gap_from: @gap_from }
}

// The points that a stroke has passed through.
pub type Trail {
  pub readonly first: Point,
  pub readonly last: Point,
  points: List<Point>,
  gap_from: Height? = none,
}

pub fn Trail.new(first: Point) -> Trail { Trail { first, last: first, points: [first] } }

pub fn Trail.add(edit self, point: Point) {
  if @last.distance_to(point) >= noise_mm { @note_silence(@last, point) }
  @points.push(point)
  @last = point
}

// Takes two points that the bar moved between, and notes a gap if they're too long apart.
pub fn Trail.note_silence(edit self, from: Point, to: Point) {
  if from.time_to(to) >= gap_time { @gap_from = @gap_from else from.height }
}

// The slow ends of a stroke are lost in noise, and leaving them out would overstate its speed by a
// tenth. So each is worked out from two marks further in: at a steady acceleration from rest, the
// first quarter of a distance takes as long as the other three.
pub fn Trail.measure(self) -> Stroke {
  distance = @first.distance_to(@last)
  edge = min(noise_mm, distance / 8)
  start = @extrapolate(@passing(4 * edge), @passing(edge))
  end = @extrapolate(@passing(distance - 4 * edge), @passing(distance - edge))

  Stroke {
    start: Point { time: start, height: @first.height },
    end: Point { time: end, height: @last.height },
    peak_speed: @peak_speed(),
    arrival_speed: speed(@passing(distance - arrival_mm), @passing(distance - edge)),
    gap_from: @gap_from,
    path: @points,
  }
}

// Returns the time that's as far beyond `outer` as that is from `inner`, within the trail.
fn Trail.extrapolate(self, inner: Point, outer: Point) -> Micros {
  min(max(2 * outer.time - inner.time, @first.time), @last.time)
}

// Returns the point at which the bar had first gone `distance`, which may be between two readings.
fn Trail.passing(self, distance: Int) -> Point {
  var before = @first
  for after in @points {
    left = distance - @first.distance_to(before)
    if left <= 0 { return before }
    if @first.distance_to(after) > distance { return between(before, after, left) }
    before = after
  }

  before
}

// Returns the point that's `distance` along the straight line from one point to another.
fn between(from: Point, to: Point, distance: Distance) -> Point {
  require distance < from.distance_to(to)

  whole = from.distance_to(to)
  Point {
    time: from.time + (to.time - from.time) / whole * distance,
    height: from.height + (to.height - from.height).sign() * distance,
  }
}

fn Trail.peak_speed(self) -> Speed {
  var peak = speed(@first, @last), from = 0
  for to, point in @points {
    while from < to and @points[from + 1].time_to(point) >= peak_window { from += 1 }
    if @points[from].time_to(point) >= peak_window { peak = max(peak, speed(@points[from], point)) }
  }

  peak
}
