// Joins the strokes of one try at lifting the bar, through any stalls.

import ./cord { Distance, Height, Micros, Point, Speed, millisecond, second, speed }
import ./motion { pause_time }
import ./stroke { Stroke }

pub type Outcome =
  | full     // It covered the day's range of movement.
  | partial  // The lifter chose a shorter range.
  | failed   // The lifter couldn't get the bar up.

// A lifter who's holding the bar still may let it move this far.
pub const wobble_mm = 20

// A bar that comes down this far has been lowered. Anything less is a sag.
pub const lowered_mm = 100

// A low rise that's followed by a wait this long was only the lifter getting set.
pub const getting_set_time = 2 * second

// A bar in free flight stops rising within this time, unless it goes higher than 600 mm.
const flight_time = 350 * millisecond

// A lift that falls short was a struggle if it was slower than this, or hung for this long.
const grinding_speed = 250
const hanging_time = 400 * millisecond

pub data Attempt {
  descent: Stroke?,  // The lowering that led to it.
  start: Point,
  top: Point,
  peak_speed: Speed,
  longest_stall: Micros = 0,
  has_gap: Bool = false,
}

// An attempt that has ended.
pub data Verdict { attempt: Attempt, outcome: Outcome }

pub fn Attempt.new(take descent: Stroke?, lift: Stroke) -> Attempt {
  Attempt {
    descent,
    start: lift.start,
    top: lift.end,
    peak_speed: lift.peak_speed,
    has_gap: lift.has_gap() or descent?.has_gap() == true,  // That may have hidden the true bottom.
  }
}

pub fn Attempt.range(self) -> Distance { @start.distance_to(@top) }

pub fn Attempt.mean_speed(self) -> Speed { speed(@start, @top) }

// Carries on after a stall. A wobble is left out, or a hold at the top would count as lifting time.
pub fn Attempt.resume(edit self, lift: Stroke) {
  if lift.end.height >= @top.height + wobble_mm { @extend(lift) }
}

pub fn Attempt.extend(edit self, lift: Stroke) {
  @longest_stall = max(@longest_stall, @top.time_to(lift.start))
  @peak_speed = max(@peak_speed, lift.peak_speed)
  @top = lift.end
}

// Readings that go missing before the bar has been lowered may hide the true top, whichever way the
// bar is next seen to go.
pub fn Attempt.note_gap(edit self, stroke: Stroke) {
  gap_from = stroke.gap_from else return
  if stroke.is_upward() or not @is_over_at(gap_from) { @has_gap = true }
}

pub fn Attempt.is_ended_by(self, lowering: Stroke) -> Bool { @is_over_at(lowering.end.height) }

// Says that this was only a bounce, and has fallen over half way back. A dropped bar needn't come
// to rest where it landed.
pub fn Attempt.is_spent_bounce(self, lowering: Stroke) -> Bool {
  @is_only_bounce() and 2 * (@top.height - lowering.end.height) > @range()
}

fn Attempt.is_over_at(self, height: Height) -> Bool {
  height <= max(@top.height - lowered_mm, @start.height + wobble_mm)
}

// Says whether the bar came straight back up from a hard landing. If such a lift is reported, it's
// marked `is_bounced`.
pub fn Attempt.follows_hard_landing(self) -> Bool {
  @descent?.hard_landing() is some(landing) and landing.time_to(@start) < pause_time
}

// Says whether the hard landing alone explains the rise, with nobody lifting. That never counts.
pub fn Attempt.is_only_bounce(self) -> Bool {
  @descent is some(fall)
    and @follows_hard_landing()
    and @start.time_to(@top) <= flight_time
    and 3 * @range() <= 2 * fall.distance()
}

pub fn Attempt.is_grinding(self) -> Bool { @longest_stall > 0 or @mean_speed() < grinding_speed }

// Judges a lift that never reached the top, and was given up at `given_up`. To be a partial, it has
// to have risen by `least_range` with no struggle.
pub fn Attempt.short_outcome(self, least_range: Int, given_up: Point) -> Outcome {
  has_struggled = @is_grinding() or @top.time_to(given_up) >= hanging_time

  if has_struggled or @range() < least_range { :failed } else { :partial }
}

// Says that a rise was only a bounce, in the figures that README.md gives. The claims check
// `Attempt.is_only_bounce` against this, so the two share no code.
pub spec fn is_only_bounce_after(fall: Stroke, start: Point, top: Point) -> Bool {
  hard_landing_of(fall) is some(landing)
    and 0 <= start.time - landing.time < 250_000
    and 0 <= top.time - start.time <= 350_000
    and 0 < 3 * (top.height - start.height) <= 2 * (fall.start.height - fall.end.height)
}

pub spec fn Verdict.is_only_bounce(self) -> Bool {
  @attempt.descent is some(fall) and is_only_bounce_after(fall, @attempt.start, @attempt.top)
}

// How the claims see a lift that's under way. Any height above `sag_limit` is only a sag.
pub data Lift { bottom: Height, began_us: Micros, sag_limit: Height }

pub spec fn Lift.through(self, height: Height) -> Lift {
  Lift { ..self, sag_limit: max(@sag_limit, height - 100) }
}

pub spec fn Attempt.is_of(self, lift: Lift) -> Bool {
  @start.height == lift.bottom and lift.sag_limit >= max(lift.bottom + 20, @top.height - 100)
}

// Says that the bar landed gently, or had been down for a quarter of a second by `time`.
pub spec fn is_settled(descent: Stroke?, time: Int) -> Bool {
  fall = descent else return true
  landing = hard_landing_of(fall) else return true
  time - landing.time >= 250_000
}

spec fn hard_landing_of(fall: Stroke) -> Point? {
  if fall.arrival_speed >= 600 { fall.end } else { fall.earlier_hard_landing }
}
