// The terms in which the claims describe a judge, whichever exercise it's for. None of them is
// built. Each judge's own file ends with the terms that need its private fields.

part of judge

// ---- Verdicts ----

// A lift is full just if it covers 90% of the day's range. One that was lowered first also has to
// get back to the top.
pub spec fn fits_range(outcome: Outcome, rise: Int, range: Distance?, lowers_first: Bool) -> Bool {
  goal = range else return true
  if outcome is :full { 10 * rise >= 9 * goal } else { 10 * rise < 9 * goal or lowers_first }
}

// Says that a lift stalled or was slow, and got neither 85% of the way up nor 90% of the day's
// range.
spec fn is_miss(attempt: Attempt, top: Int, range: Distance?) -> Bool {
  rise = attempt.range()
  (attempt.longest_stall > 0 or attempt.mean_speed() < 250)
    and 100 * rise < 85 * (top - attempt.start.height)
    and not (range is some(goal) and 10 * rise >= 9 * goal)
}

// ---- Unracking (rule 1) ----

// Says whether unracking, walking out or racking the bar could take it to this height.
pub spec fn is_within_reach(exercise: Exercise, height: Int) -> Bool {
  match exercise {
    :squat => height >= -200
    :bench_press => height >= -80
    :overhead_press => height <= 200
    :deadlift => false
  }
}

// Says that nothing in the set has looked like an attempt.
pub spec fn Judge.is_at_rack(self, exercise: Exercise) -> Bool {
  match (exercise, self) {
    (:squat, :from_top(rules)) => rules.is_at_rack(200)
    (:bench_press, :from_top(rules)) => rules.is_at_rack(80)
    (:overhead_press, :press(rules)) => rules.is_at_rack(200)
    else => false
  }
}

// Says that this is a press's judge, and that it takes the bar to be on the hooks.
pub spec fn Judge.is_on_hooks(self) -> Bool { self is :press(rules) and rules.rack.is_on_hooks() }

// Says that a press has shown where the shoulders are, and that they're 35 mm or more from here.
pub spec fn Judge.has_shoulders_clear_of(self, height: Int) -> Bool {
  self is :press(rules) and rules.rack.has_shoulders_clear_of(height)
}

// Says that this is a deadlift's or a press's judge, and that no rise so far can yet be reported.
pub spec fn Judge.has_nothing_open(self) -> Bool {
  match self {
    :from_top(_) => false
    :press(rules) => rules.has_nothing_open()
    :deadlift(rules) => rules.has_nothing_open()
  }
}

// ---- A lift that stalls (rule 2) ----

// Says that nothing more can be reported until the bar has been lowered.
pub spec fn Judge.awaits_lowering(self) -> Bool {
  match self {
    :from_top(rules) => rules.awaits_lowering()
    :press(rules) => rules.lifts.awaits_lowering()
    :deadlift(rules) => rules.awaits_lowering()
  }
}

// Says that the bar is down, and that a rise to `top` would begin this lift.
pub spec fn Judge.is_ready_for(self, lift: Lift, top: Int) -> Bool {
  top >= lift.bottom + 50 and match self {
    :from_top(rules) => rules.is_ready_for(lift)
    :press(rules) => rules.is_ready_for(lift, top)
    :deadlift(rules) => rules.is_ready_for(lift)
  }
}

// Says that this lift has begun, and hasn't been reported.
pub spec fn Judge.is_following(self, lift: Lift) -> Bool {
  match self {
    :from_top(rules) => rules.is_following(lift)
    :press(rules) => rules.is_following(lift)
    :deadlift(rules) => rules.is_following(lift)
  }
}

// Says that this lift has been reported, and hasn't been lowered yet.
pub spec fn Judge.has_counted(self, lift: Lift) -> Bool {
  match self {
    :from_top(rules) => rules.has_counted(lift)
    :press(rules) => rules.lifts.has_counted(lift)
    :deadlift(rules) => rules.has_counted(lift)
  }
}

// Says that a stroke of this lift has left it open or reported it, and never a second time.
spec fn Judge.has_followed(
  self,
  before: Judge,
  lift: Lift,
  stroke: Stroke,
  returned: Verdict?,
) -> Bool {
  after = lift.through(stroke.end.height)
  is_first_stroke = before.is_ready_for(lift, stroke.end.height)
    and stroke.start.height == lift.bottom
    and stroke.start.time >= lift.began_us

  if before.has_counted(lift) { return returned is none and @has_counted(after) }
  if not is_first_stroke and not before.is_following(lift) { return true }
  verdict = returned else return @is_following(after)
  @has_counted(after)
    and verdict.attempt.start.height == lift.bottom
    and verdict.outcome is not :failed
}

// ---- Bounces (rules 4 and 17) ----

// Says that this is a deadlift's or a press's judge, and that the bar is down after `fall`.
pub spec fn Judge.has_landed(self, fall: Stroke) -> Bool {
  match self {
    :from_top(_) => false
    :press(rules) => rules.has_nothing_open() and rules.lifts.has_landed(fall)
    :deadlift(rules) => rules.has_landed(fall)
  }
}

// ---- Clean lifts (rules 7 and 9) ----

// Says that the bar is where a repetition of this exercise begins, with nothing left to report.
pub spec fn Judge.awaits_clean_lift(self, exercise: Exercise) -> Bool {
  match self {
    :from_top(rules) => exercise is :squat | :bench_press and rules.awaits_descent()
    :press(rules) =>
      exercise is :overhead_press and rules.has_nothing_open() and rules.rack.awaits_press()
    :deadlift(rules) => exercise is :deadlift and rules.has_nothing_open()
  }
}

// Where the set's last full or partial squat or bench press ended.
pub spec fn Judge.lockout(self) -> Height? {
  if self is :from_top(rules) { rules.lockout() } else { none }
}

// Where a deadlift's or a press's latest rises began, if they're too low to be an attempt.
pub spec fn Judge.low_rise_from(self) -> Height? {
  match self {
    :from_top(_) => none
    :press(rules) => rules.lifts.low_rise?.start.height
    :deadlift(rules) => rules.low_rise?.start.height
  }
}

// ---- Misses and rescues (rules 8 and 16) ----

// Where a squat's or a bench press's lift has to get back to.
pub spec fn Judge.descent_top(self) -> Height? {
  if self is :from_top(rules) { rules.descent_top } else { none }
}

// The stroke that brought a squat or a bench press to the bottom, while the bar is there.
pub spec fn Judge.descent(self) -> Stroke? {
  if self is :from_top(rules) { rules.descent() } else { none }
}

// The squat or bench press that's on its way up.
pub spec fn Judge.rising(self) -> Ascent? {
  if self is :from_top(rules) { rules.rising() } else { none }
}

// Says that a squat or bench press from this bottom has failed, and that the bar isn't back up.
pub spec fn Judge.awaits_rescue(self, bottom: Int) -> Bool {
  self is :from_top(rules) and rules.awaits_rescue(bottom)
}

// Says that a failed lift's bar may sink to this height, and still be on its way back up.
pub spec fn Judge.is_in_rescue_at(self, height: Int) -> Bool {
  self is :from_top(rules) and rules.is_in_rescue_at(height)
}
