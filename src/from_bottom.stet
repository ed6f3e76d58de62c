// Finds the attempts in an exercise that begins by lifting. These are all of a deadlift's rules,
// and press.stet builds an overhead press's from the same steps.

import ./attempt { Attempt, Lift, Outcome, Verdict, getting_set_time, is_settled }
import ./cord { Distance, Point }
import ./day_range { covers }
import ./stroke { Stroke }

// Rolling the bar, bracing or pulling out the slack raises it by less than this.
const least_attempt_mm = 50

// Until the day's range is known, a lift is taken to be full if it's at least this long.
const least_first_lift_mm = 200

type Stage =
  | ready(Stroke?)  // The bar is down, and this is the stroke that brought it there.
  | rising(Attempt)
  | counted(Attempt)  // This lift has been reported, and hasn't been lowered yet.

pub type FromBottom {
  stage: Stage = :ready(none),
  // The latest strokes, if they're too low to be an attempt.
  pub readonly low_rise: Attempt? = none,
}

pub fn FromBottom.new() -> FromBottom { FromBottom {} }

// Takes a deadlift's next stroke, and returns the attempt that it ends, if any.
pub fn FromBottom.judge(edit self, stroke: Stroke, range: Distance?) -> Verdict? {
  if not stroke.is_upward() { return verdict_on(try @lower(stroke), stroke.start, range) }
  @lift(stroke, may_inch: true)
  @count(Verdict { attempt: try @full_lift(range), outcome: :full })
}

// Ends the deadlift that's open, if any, because the bar has been left where it is.
pub fn FromBottom.abandon(edit self, now: Point, range: Distance?) -> Verdict? {
  @count(try verdict_on(try @leave(), now, range))
}

// ---- The steps ----

// Begins or continues an attempt. With `may_inch`, rises that are each too small add up to one.
pub fn FromBottom.lift(edit self, lift: Stroke, may_inch: Bool) {
  low_rise = @low_rise.take()
  match edit @stage {
    :ready(descent) if lift.distance() >= least_attempt_mm => {
      @stage = :rising(Attempt.new(descent, lift))
    }
    :ready(descent) if may_inch => {
      rise = inched(low_rise, descent, lift)
      if rise.range() >= least_attempt_mm { @stage = :rising(rise) } else { @low_rise = rise }
    }
    :ready(_) => {}
    :rising(attempt) => {
      attempt.note_gap(lift)
      attempt.resume(lift)
    }
    :counted(attempt) => attempt.resume(lift)
  }
}

// Joins a small stroke to the low rise before it, unless that was only the lifter getting set.
fn inched(take low_rise: Attempt?, descent: Stroke?, lift: Stroke) -> Attempt {
  var rise = low_rise else return Attempt.new(descent, lift)
  if rise.top.time_to(lift.start) >= getting_set_time { return Attempt.new(descent, lift) }
  rise.note_gap(lift)
  rise.extend(lift)
  rise
}

// Returns the open attempt if it's already full. Short of the day's range, or with none to go by, a
// stop may be only a stall.
pub fn FromBottom.full_lift(self, range: Distance?) -> read Attempt? {
  :rising(attempt) = @stage else return none
  if covers(attempt.range(), try range) and not attempt.is_only_bounce() { attempt } else { none }
}

// Follows the bar down, and returns the open attempt if this is more than a sag and so ends it.
pub fn FromBottom.lower(edit self, lowering: Stroke) -> Attempt? {
  @low_rise = none
  if edit @stage is :rising(attempt) { attempt.note_gap(lowering) }
  is_sag = match @stage {
    :rising(attempt) => not attempt.is_ended_by(lowering) and not attempt.is_spent_bounce(lowering)
    :counted(attempt) => not attempt.is_ended_by(lowering)
    :ready(_) => false
  }

  if is_sag { return none }
  :rising(ended) = replace(edit @stage, :ready(lowering)) else return none
  ended
}

// Ends the open attempt and returns it, for a bar that has been left where it is.
pub fn FromBottom.leave(edit self) -> Attempt? {
  :rising(attempt) = copy @stage else return none
  @stage = :ready(none)
  attempt
}

// Judges a rise that has gone as high as it will. Returns none if it wasn't an attempt at all.
pub fn verdict_on(take attempt: Attempt, given_up: Point, range: Distance?) -> Verdict? {
  if attempt.is_only_bounce() { return none }
  outcome: Outcome = match range {
    some(goal) if covers(attempt.range(), goal) => :full
    some(goal) => attempt.short_outcome(goal / 2, given_up)
    none => if attempt.range() >= least_first_lift_mm { :full } else { :failed }
  }

  Verdict { attempt, outcome }
}

// Passes on the verdict on a lift that's still up, so that it isn't reported again.
pub fn FromBottom.count(edit self, take verdict: Verdict) -> Verdict {
  @stage = :counted(verdict.attempt)
  verdict
}

// Starts afresh, because what the bar has done so far was no part of a lift.
pub fn FromBottom.forget(edit self) { self = FromBottom {} }

// Opens an attempt after all, for a rise that had been forgotten.
pub fn FromBottom.reopen(edit self, take attempt: Attempt) { @stage = :rising(attempt) }

// Returns the rise that's waiting to be judged, if any.
pub fn FromBottom.open_attempt(self) -> read Attempt? {
  if @stage is :rising(attempt) { attempt } else { none }
}

// Returns the stroke that brought the bar down, if it's still there.
pub fn FromBottom.descent(self) -> Stroke? {
  if @stage is :ready(descent) { descent } else { none }
}

pub fn FromBottom.is_counted(self) -> Bool { @stage is :counted(_) }

// ---- What the claims see ----

pub spec fn FromBottom.awaits_lowering(self) -> Bool { @stage is :counted(_) }

pub spec fn FromBottom.has_nothing_open(self) -> Bool { @stage is :ready(_) }

pub spec fn FromBottom.rising(self) -> Attempt? {
  if @stage is :rising(attempt) { attempt } else { none }
}

pub spec fn FromBottom.has_nothing_over(self, height: Int) -> Bool {
  not (@stage is :rising(attempt) and attempt.top.height > height)
}

pub spec fn FromBottom.has_landed(self, fall: Stroke) -> Bool {
  @stage == :ready(fall) and @low_rise is none
}

pub spec fn FromBottom.is_ready_for(self, lift: Lift) -> Bool {
  @stage is :ready(descent) and is_settled(descent, lift.began_us)
}

pub spec fn FromBottom.is_following(self, lift: Lift) -> Bool {
  @stage is :rising(attempt)
    and attempt.is_of(lift)
    and is_settled(attempt.descent, attempt.start.time)
}

pub spec fn FromBottom.has_counted(self, lift: Lift) -> Bool {
  @stage is :counted(attempt) and attempt.is_of(lift)
}
