// Finds the attempts in an exercise that begins by lifting, such as a deadlift or a press.

import ./attempt { Attempt, Lift, Outcome, Verdict, getting_set_time, is_settled }
import ./cord { Distance, Point }
import ./day_range { covers }
import ./press_rack { PressRack, is_racking, may_be_racking }
import ./stroke { Stroke }

// Rolling the bar, bracing or pulling out the slack raises it by less than this.
const least_attempt_mm = 50

// Until the day's range is known, a lift is taken to be full if it's at least this long.
const least_first_lift_mm = 200

type Stage =
  | ready(Stroke?)  // The bar is down, and this is the stroke that brought it there.
  | rising(Attempt)
  | counted(Attempt)  // This lift has been reported, and hasn't been lowered yet.

pub type FromBottom {
  rack: PressRack?,
  stage: Stage = :ready(none),
  // The latest strokes, if they're too low to be an attempt.
  pub readonly low_rise: Attempt? = none,
}
  claim if @stage is :counted(_) and @rack is some(rack) { not rack.has_doubt() }

pub fn FromBottom.new(rack: PressRack?) -> FromBottom { FromBottom { rack } }

// Takes the next stroke, and returns the attempt that it ends, if any.
pub fn FromBottom.judge(edit self, stroke: Stroke, range: Distance?) -> Verdict? {
  if edit @stage is :rising(attempt) { attempt.note_gap(stroke) }
  if edit @rack is some(rack) { rack.follow_doubtful(stroke) }
  low_rise = @low_rise.take()
  if stroke.is_upward() { return @lift(low_rise, stroke, range) }
  if edit @rack is some(rack) and rack.reclaim_press(stroke) is some(press) {
    @stage = :rising(press)
  }

  verdict = @lower(stroke, range)
  if edit @rack is some(rack) { rack.note_lowered(stroke) }
  verdict
}

// Ends the attempt that's open, if any, because the bar has been left where it is.
pub fn FromBottom.abandon(edit self, now: Point, range: Distance?) -> Verdict? {
  :rising(attempt) = copy @stage else return none
  @stage = :ready(none)
  @given_up(attempt, now, range)
}

fn FromBottom.lift(edit self, take low_rise: Attempt?, lift: Stroke, range: Distance?) -> Verdict? {
  if edit @stage is :counted(attempt) {
    attempt.resume(lift)
    return none
  }

  if edit @rack is some(rack) {
    if @stage is :rising(rise) and rack.was_getting_set(rise, lift) { @stage = :ready(none) }
    is_attempt_open = @stage is :rising(_)
    if not is_attempt_open { rack.note_rested(lift.start) }
    if rack.is_unracking(lift, is_attempt_open) {
      rack.note_unracked(if @stage is :ready(descent) { descent } else { none }, lift)
      @stage = :ready(none)
      return none
    }
  }

  match edit @stage {
    :ready(descent) if lift.distance() >= least_attempt_mm => {
      @stage = :rising(Attempt.new(descent, lift))
    }
    // Before the first press, small rises are the last of the unracking.
    :ready(descent) if (@rack?.is_pressed() else true) => {
      rise = inched(low_rise, descent, lift)
      if rise.range() >= least_attempt_mm { @stage = :rising(rise) } else { @low_rise = rise }
    }
    :rising(attempt) => attempt.resume(lift)
    :ready(_) | :counted(_) => {}
  }

  // Short of the day's range, or with none to go by, a stop may be only a stall.
  :rising(attempt) = @stage else return none
  if not covers(attempt.range(), try range) or attempt.is_only_bounce() { return none }

  // If it may be only handling at the rack, its lowering will tell.
  if @rack is some(rack) and (rack.is_in_doubt(attempt) or may_be_racking(attempt)) { return none }
  @count(attempt, :full)
}

// Joins a small stroke to the low rise before it, unless that was only the lifter getting set.
fn inched(take low_rise: Attempt?, descent: Stroke?, lift: Stroke) -> Attempt {
  var rise = low_rise else return Attempt.new(descent, lift)
  if rise.top.time_to(lift.start) >= getting_set_time { return Attempt.new(descent, lift) }
  rise.note_gap(lift)
  rise.extend(lift)
  rise
}

fn FromBottom.lower(edit self, lowering: Stroke, range: Distance?) -> Verdict? {
  verdict: Verdict? = match @stage {
    :rising(attempt) if attempt.is_spent_bounce(lowering) => none
    :rising(attempt) | :counted(attempt) if not attempt.is_ended_by(lowering) => return none
    :rising(attempt) if @rack is some(rack) and rack.was_unracking(attempt, lowering) => none
    :rising(attempt) if @rack is not none and is_racking(attempt, lowering) => none
    :rising(attempt) => @given_up(attempt, lowering.start, range)
    :counted(_) | :ready(_) => none
  }

  @stage = :ready(lowering)
  verdict
}

// Judges a rise that has gone as high as it will. Returns none if it wasn't an attempt at all.
fn FromBottom.given_up(edit self, attempt: Attempt, at: Point, range: Distance?) -> Verdict? {
  if attempt.is_only_bounce() { return none }
  outcome: Outcome = match range {
    some(goal) if covers(attempt.range(), goal) => :full
    some(goal) => attempt.short_outcome(goal / 2, at)
    none => if attempt.range() >= least_first_lift_mm { :full } else { :failed }
  }

  @count(attempt, outcome)
}

fn FromBottom.count(edit self, attempt: Attempt, outcome: Outcome) -> Verdict? {
  if edit @rack is some(rack) {
    if not rack.is_cleared_by(attempt) { return none }
    rack.note_pressed(attempt)
  }

  @stage = :counted(attempt)
  Verdict { attempt, outcome }
}

pub spec fn FromBottom.is_at_rack(self, reach: Int) -> Bool {
  @rack is some(rack)
    and rack.awaits_first_press(reach)
    and not (@stage is :rising(attempt) and attempt.top.height > reach)
}

pub spec fn FromBottom.awaits_lowering(self) -> Bool { @stage is :counted(_) }

pub spec fn FromBottom.is_of_press(self) -> Bool { @rack is not none }

pub spec fn FromBottom.is_on_hooks(self) -> Bool { @rack is some(rack) and rack.is_on_hooks() }

pub spec fn FromBottom.has_nothing_open(self) -> Bool {
  @stage is :ready(_) and not (@rack is some(rack) and rack.has_doubt())
}

pub spec fn FromBottom.has_landed(self, fall: Stroke) -> Bool {
  @has_nothing_open() and @stage == :ready(fall) and @low_rise is none
}

pub spec fn FromBottom.is_ready_for(self, lift: Lift, top: Int) -> Bool {
  @stage is :ready(descent) and is_settled(descent, lift.began_us) and @is_clear_of_rack(lift, top)
}

pub spec fn FromBottom.is_following(self, lift: Lift) -> Bool {
  @stage is :rising(attempt)
    and attempt.is_of(lift)
    and is_settled(attempt.descent, attempt.start.time)
    and @is_clear_of_rack(lift, attempt.top.height)
}

pub spec fn FromBottom.has_counted(self, lift: Lift) -> Bool {
  @stage is :counted(attempt) and attempt.is_of(lift)
}

spec fn FromBottom.is_clear_of_rack(self, lift: Lift, top: Int) -> Bool {
  rack = @rack else return true
  rack.is_surely_press(lift.bottom, top)
}

pub spec fn FromBottom.awaits_lift(self, is_press: Bool) -> Bool {
  @has_nothing_open()
    and if @rack is some(rack) { is_press and rack.awaits_press() } else { not is_press }
}

pub spec fn FromBottom.has_shoulders_clear_of(self, height: Int) -> Bool {
  @rack is some(rack) and rack.has_shoulders_clear_of(height)
}
