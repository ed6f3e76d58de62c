// Chooses the rules that an exercise's strokes are judged by.

import ./ascent { Ascent }
import ./attempt { Attempt, Lift, Outcome, Verdict }
import ./cord { Distance, Height, Point }
import ./from_bottom { FromBottom }
import ./from_top { FromTop }
import ./press { Press }
import ./stroke { Stroke }

pub type Exercise =
  | squat           // Walked out of a rack, and lowered first.
  | bench_press     // Lifted out of a rack, and lowered first.
  | overhead_press  // Taken from a rack to the shoulders, and lifted first.
  | deadlift        // Or any other lift that starts from rest, such as a row from the floor.

pub type Judge = from_top(FromTop) | press(Press) | deadlift(FromBottom)

// The device stands where the lifting is done, so its cord slants to the rack. Carrying the bar out
// shortens the cord, which looks like a descent of up to this much.
const walkout_mm = 200
const handoff_mm = 80

pub fn Judge.new(exercise: Exercise) -> Judge {
  match exercise {
    :squat => :from_top(FromTop.new(walkout_mm))
    :bench_press => :from_top(FromTop.new(handoff_mm))
    :overhead_press => :press(Press.new())
    :deadlift => :deadlift(FromBottom.new())
  }
}

// Takes the next stroke, and returns the attempt that it ends, if any.
pub fn Judge.judge(edit self, stroke: Stroke, range: Distance?) -> Verdict? {
  claim if result is some(verdict) { not verdict.is_only_bounce() }
  claim if result is some(verdict) and self is :from_top(_) { verdict.attempt.start.height < -30 }
  claim if result is some(verdict) {
    fits_range(verdict.outcome, verdict.attempt.range(), range, self is :from_top(_))
  }

  claim if result is some(verdict) and (old self).descent_top() is some(top) {
    verdict.outcome is :failed or not is_miss(verdict.attempt, top, range)
  }

  claim every exercise: Exercise {
    if (old self).is_at_rack(exercise) and is_within_reach(exercise, stroke.end.height) {
      result is none and @is_at_rack(exercise)
    }
  }

  claim every lift: Lift {
    if lift.bottom + 20 <= lift.sag_limit < stroke.end.height
        and stroke.start.height >= lift.bottom {
      @has_followed(old self, lift, stroke, result)
    }
  }

  match edit self {
    :from_top(rules) => rules.judge(stroke, range)
    :press(rules) => rules.judge(stroke, range)
    :deadlift(rules) => rules.judge(stroke, range)
  }
}

// Ends the attempt that's open, if any, because the bar has been left where it is.
pub fn Judge.abandon(edit self, now: Point, range: Distance?) -> Verdict? {
  claim if result is some(verdict) { not verdict.is_only_bounce() }
  claim if result is some(verdict) and self is :from_top(_) { verdict.attempt.start.height < -30 }
  claim if result is some(verdict) {
    fits_range(verdict.outcome, verdict.attempt.range(), range, self is :from_top(_))
  }

  claim if result is some(verdict) and (old self).descent_top() is some(top) {
    verdict.outcome is :failed or not is_miss(verdict.attempt, top, range)
  }

  match edit self {
    :from_top(rules) => rules.abandon(now, range)
    :press(rules) => rules.abandon(now, range)
    :deadlift(rules) => rules.abandon(now, range)
  }
}

// Says whether unracking, walking out or racking the bar could take it to this height.
pub spec fn is_within_reach(exercise: Exercise, height: Int) -> Bool {
  match exercise {
    :squat => height >= -200
    :bench_press => height >= -80
    :overhead_press => height <= 200
    :deadlift => false
  }
}

// Says that nothing in the set has looked like an attempt.
pub spec fn Judge.is_at_rack(self, exercise: Exercise) -> Bool {
  match (exercise, self) {
    (:squat, :from_top(rules)) => rules.is_at_rack(200)
    (:bench_press, :from_top(rules)) => rules.is_at_rack(80)
    (:overhead_press, :press(rules)) => rules.is_at_rack(200)
    else => false
  }
}

pub spec fn Judge.awaits_lowering(self) -> Bool {
  match self {
    :from_top(rules) => rules.awaits_lowering()
    :press(rules) => rules.lifts.awaits_lowering()
    :deadlift(rules) => rules.awaits_lowering()
  }
}

pub spec fn Judge.is_on_hooks(self) -> Bool { self is :press(rules) and rules.rack.is_on_hooks() }

// Says that this is a deadlift's or a press's judge, and that no rise so far can yet be reported.
pub spec fn Judge.has_nothing_open(self) -> Bool {
  match self {
    :from_top(_) => false
    :press(rules) => rules.has_nothing_open()
    :deadlift(rules) => rules.has_nothing_open()
  }
}

// Says that this is a deadlift's or a press's judge, and that the bar is down after `fall`.
pub spec fn Judge.has_landed(self, fall: Stroke) -> Bool {
  match self {
    :from_top(_) => false
    :press(rules) => rules.has_nothing_open() and rules.lifts.has_landed(fall)
    :deadlift(rules) => rules.has_landed(fall)
  }
}

// A lift is full just if it covers 90% of the day's range. One that was lowered first also has to
// get back to the top.
pub spec fn fits_range(outcome: Outcome, rise: Int, range: Distance?, lowers_first: Bool) -> Bool {
  goal = range else return true
  if outcome is :full { 10 * rise >= 9 * goal } else { 10 * rise < 9 * goal or lowers_first }
}

// Says that a lift stalled or was slow, and got neither 85% of the way up nor 90% of the day's
// range.
spec fn is_miss(attempt: Attempt, top: Int, range: Distance?) -> Bool {
  rise = attempt.range()
  (attempt.longest_stall > 0 or attempt.mean_speed() < 250)
    and 100 * rise < 85 * (top - attempt.start.height)
    and not (range is some(goal) and 10 * rise >= 9 * goal)
}

// Says that the bar is down, and that a rise to `top` would begin this lift.
pub spec fn Judge.is_ready_for(self, lift: Lift, top: Int) -> Bool {
  top >= lift.bottom + 50 and match self {
    :from_top(rules) => rules.is_ready_for(lift)
    :press(rules) => rules.is_ready_for(lift, top)
    :deadlift(rules) => rules.is_ready_for(lift)
  }
}

pub spec fn Judge.is_following(self, lift: Lift) -> Bool {
  match self {
    :from_top(rules) => rules.is_following(lift)
    :press(rules) => rules.is_following(lift)
    :deadlift(rules) => rules.is_following(lift)
  }
}

pub spec fn Judge.has_counted(self, lift: Lift) -> Bool {
  match self {
    :from_top(rules) => rules.has_counted(lift)
    :press(rules) => rules.lifts.has_counted(lift)
    :deadlift(rules) => rules.has_counted(lift)
  }
}

// Says that a stroke of this lift has left it open or reported it, and never a second time.
spec fn Judge.has_followed(
  self,
  before: Judge,
  lift: Lift,
  stroke: Stroke,
  returned: Verdict?,
) -> Bool {
  after = lift.through(stroke.end.height)
  is_first_stroke = before.is_ready_for(lift, stroke.end.height)
    and stroke.start.height == lift.bottom
    and stroke.start.time >= lift.began_us

  if before.has_counted(lift) { return returned is none and @has_counted(after) }
  if not is_first_stroke and not before.is_following(lift) { return true }
  verdict = returned else return @is_following(after)
  @has_counted(after)
    and verdict.attempt.start.height == lift.bottom
    and verdict.outcome is not :failed
}

// Says that the bar is where a repetition of this exercise begins, with nothing left to report.
pub spec fn Judge.awaits_clean_lift(self, exercise: Exercise) -> Bool {
  match self {
    :from_top(rules) => exercise is :squat | :bench_press and rules.awaits_descent()
    :press(rules) =>
      exercise is :overhead_press and rules.has_nothing_open() and rules.rack.awaits_press()
    :deadlift(rules) => exercise is :deadlift and rules.has_nothing_open()
  }
}

pub spec fn Judge.lockout(self) -> Height? {
  if self is :from_top(rules) { rules.lockout() } else { none }
}

// Where a squat's or a bench press's lift has to get back to.
pub spec fn Judge.descent_top(self) -> Height? {
  if self is :from_top(rules) { rules.descent_top } else { none }
}

// The stroke that brought a squat or a bench press to the bottom, while the bar is there.
pub spec fn Judge.descent(self) -> Stroke? {
  if self is :from_top(rules) { rules.descent() } else { none }
}

// The squat or bench press that's on its way up.
pub spec fn Judge.rising(self) -> Ascent? {
  if self is :from_top(rules) { rules.rising() } else { none }
}

pub spec fn Judge.awaits_rescue(self, bottom: Int) -> Bool {
  self is :from_top(rules) and rules.awaits_rescue(bottom)
}

pub spec fn Judge.is_in_rescue_at(self, height: Int) -> Bool {
  self is :from_top(rules) and rules.is_in_rescue_at(height)
}

pub spec fn Judge.low_rise_from(self) -> Height? {
  match self {
    :from_top(_) => none
    :press(rules) => rules.lifts.low_rise?.start.height
    :deadlift(rules) => rules.low_rise?.start.height
  }
}

pub spec fn Judge.has_shoulders_clear_of(self, height: Int) -> Bool {
  self is :press(rules) and rules.rack.has_shoulders_clear_of(height)
}
