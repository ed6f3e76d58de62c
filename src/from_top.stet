// Finds the attempts in an exercise that's taken from a rack and lowered first, such as a squat.
// A rise counts only if it begins well below the hooks, which unracking never does.

import ./ascent { Ascent }
import ./attempt { Attempt, Lift, Verdict, lowered_mm, wobble_mm }
import ./cord { Distance, Height, Point, hooks_mm }
import ./day_range { covers }
import ./stroke { Stroke }

// A smaller rise that sinks back is never a partial. It has failed if it stuck, and otherwise the
// bar was only settling at the bottom, and the attempt goes on.
const small_rise_mm = 100

type Stage =
  | up            // The bar is in the rack, or held at the top.
  | down(Stroke)  // This stroke brought it to the bottom.
  | rising(Ascent)
  | lost(Failure)    // An attempt has failed, and nothing counts until the bar is back up.
  | rescued(Height)  // The rescue has got this high, and may still sag.

// Where a failed attempt began, and how high it got.
type Failure { bottom: Height, reached: Height }

fn Failure.new(attempt: Attempt) -> Failure {
  Failure { bottom: attempt.start.height, reached: attempt.top.height }
}

// Where a full or partial lift's descent began, and where its rise ended. The lockout is the lower
// if she stopped short, or if the descent was straight from the rack.
type CompletedLift { descent_top: Height, lockout: Height }

pub type FromTop {
  rack_reach: Distance,  // How far below the hooks the bar may seem to go as it's carried out.
  pub readonly descent_top: Height = 0,  // Where this descent began, which the lift has to regain.
  last_lift: CompletedLift? = none,
  stage: Stage = :up,
} where rack_reach >= hooks_mm
  claim if @stage is :rising(ascent) { ascent.attempt.start.height < -hooks_mm }

pub fn FromTop.new(rack_reach: Distance) -> FromTop {
  require rack_reach >= hooks_mm

  FromTop { rack_reach }
}

// Takes the next stroke, and returns the attempt that it ends, if any.
pub fn FromTop.judge(edit self, stroke: Stroke, range: Distance?) -> Verdict? {
  if edit @stage is :rising(ascent) {
    ascent.attempt.note_gap(stroke)
    ascent.note_sinking(stroke)
  }

  if stroke.is_upward() { @lift(stroke, range) } else { @lower(stroke, range) }
}

// Ends the attempt that's open, if any, because the bar has been left where it is.
pub fn FromTop.abandon(edit self, now: Point, range: Distance?) -> Verdict? {
  attempt = match @stage {
    :rising(ascent) if ascent.attempt.is_only_bounce() => without_rise(ascent.attempt)
    :rising(ascent) => ascent.attempt
    :down(descent) if descent.end.height < -@rack_reach => pinned(descent)
    :down(_) | :up | :lost(_) | :rescued(_) => return none
  }

  if @is_complete_when_left(attempt, now, range) { return @complete(attempt, range) }
  @stage = :lost(Failure.new(attempt))
  Verdict { attempt, outcome: :failed }
}

// An attempt in which the bar never left the bottom.
fn pinned(descent: Stroke) -> Attempt {
  bottom = descent.end
  Attempt { descent, start: bottom, top: bottom, peak_speed: 0, has_gap: descent.has_gap() }
}

// An attempt in which the bar left the bottom only by bouncing, which was no effort of hers.
fn without_rise(attempt: Attempt) -> Attempt {
  bottom = attempt.start
  Attempt {
    descent: attempt.descent,
    start: bottom,
    top: bottom,
    peak_speed: 0,
    has_gap: attempt.has_gap,
  }
}

fn FromTop.lift(edit self, rise: Stroke, range: Distance?) -> Verdict? {
  lift = if @runs_into_racking(rise, range) { rise.up_to(@descent_top) } else { rise }
  match edit @stage {
    :down(_) if rise.start.height >= -hooks_mm => @stage = :up  // It crept back up to the rack.
    :down(descent) if rise.distance() >= wobble_mm => {
      @stage = :rising(Ascent { attempt: Attempt.new(descent, lift) })
    }
    :rising(ascent) => ascent.attempt.resume(lift)
    :lost(failure) if @is_back_up_after(failure, rise.end.height, range) => {
      @stage = if range is none { :up } else { :rescued(rise.end.height) }
    }
    :rescued(highest) => @stage = :rescued(max(highest, rise.end.height))
    :up | :down(_) | :lost(_) => {}
  }

  :rising(Ascent { attempt, .. }) = @stage else return none
  if @is_complete_when_stopped(attempt, range) { @complete(attempt, range) } else { none }
}

// Says that a full descent has been lifted so far past its top that the rest was the way to the
// hooks. If the descent was shallow, or there's no range to go by, it may have stopped at that top.
fn FromTop.runs_into_racking(self, rise: Stroke, range: Distance?) -> Bool {
  goal = range else return false
  bottom = if @stage is :rising(ascent) { ascent.attempt.start } else { rise.start }
  depth = (@descent_top - bottom.height).abs()
  if not rise.start.height < @descent_top < rise.end.height or not covers(depth, goal) {
    return false
  }

  // If the last lift wasn't locked out, this one may rise as far as that should have.
  owed = ((@last_lift?.descent_top else @descent_top) - bottom.height).abs()
  not covers(max(max(depth, owed), goal), bottom.distance_to(rise.end))
}

fn FromTop.lower(edit self, lowering: Stroke, range: Distance?) -> Verdict? {
  match @stage {
    :up => @leave_top(lowering, range)
    :rescued(highest) if lowering.end.height <= highest - lowered_mm => {
      @stage = :up
      @leave_top(lowering, range)
    }
    :down(descent) if lowering.end.height <= descent.end.height - wobble_mm => {
      @stage = :down(joined_after_stop(descent, lowering))
    }
    :rising(ascent) if ascent.attempt.is_ended_by(lowering) => {
      return @turn_back(ascent, lowering, range)
    }
    :down(_) | :rising(_) | :lost(_) | :rescued(_) => {}
  }

  none
}

// Says whether the bar is low enough for an attempt. Once a lift has shown where the lifter holds
// it, a shallower one can be told from carrying it out of the rack.
fn FromTop.is_deep(self, height: Height) -> Bool {
  match @last_lift?.lockout {
    some(lockout) => height < min(-hooks_mm, lockout - lowered_mm)
    none => height < -@rack_reach
  }
}

fn FromTop.leave_top(edit self, lowering: Stroke, range: Distance?) {
  if @last_lift?.lockout is some(lockout) and is_shallow(lowering.distance(), range) {
    // If it's from below lockout, it's the rest of a descent that stopped on the way.
    @descent_top = max(lowering.start.height, lockout)
  } else if lowering.distance() >= lowered_mm {
    @descent_top = lowering.start.height
  }

  if @is_deep(lowering.end.height) { @stage = :down(lowering) }
}

// Judges a rise that was lowered again before it reached the top.
fn FromTop.turn_back(edit self, ascent: Ascent, lowering: Stroke, range: Distance?) -> Verdict? {
  attempt = ascent.attempt
  if @is_complete_when_lowered(attempt) {
    verdict = @complete(attempt, range)
    @leave_top(lowering, range)
    return verdict
  }

  if (attempt.range() < small_rise_mm and not ascent.has_stuck()) or attempt.is_only_bounce() {
    @stage =
      :down(attempt.descent.map(first => joined_after_settling(first, lowering)) else lowering)
    return none
  }

  least_partial = max(@depth(attempt) * 3 / 4, small_rise_mm)
  outcome = attempt.short_outcome(least_partial, lowering.start)
  @stage = if outcome is :failed { :lost(Failure.new(attempt)) } else { :down(lowering) }
  Verdict { attempt, outcome }
}

// A descent that stopped and then went on down. The stop wasn't the bottom, so a hard landing or a
// gap before it says nothing about where the lift begins, and only the start is kept of that part.
fn joined_after_stop(first: Stroke, rest: Stroke) -> Stroke {
  Stroke { ..rest, start: first.start }
}

// A descent that reached the bottom, where the bar rose a little and sank again. The lift may still
// come straight from the first part's hard landing, and a gap in either part may hide the bottom.
fn joined_after_settling(first: Stroke, rest: Stroke) -> Stroke {
  Stroke {
    ..first,
    end: rest.end,
    arrival_speed: rest.arrival_speed,
    earlier_hard_landing: first.hard_landing(),
    gap_from: first.gap_from else rest.gap_from,
  }
}

fn FromTop.complete(edit self, attempt: Attempt, range: Distance?) -> Verdict {
  lockout = min(attempt.top.height, @descent_top)  // The lift may have run on into racking the bar.
  @last_lift = CompletedLift { descent_top: @descent_top, lockout }
  @stage = :up
  Verdict { attempt, outcome: if is_shallow(attempt.range(), range) { :partial } else { :full } }
}

// ---- Whether the bar is up ----
//
// That's asked when a rise stops, when it's lowered, when it's left, and during a rescue. A rise
// that stops may yet go on, so it has to be higher to be complete than one that's over.

// A descent straight from the rack begins above lockout, and then only the day's range shows that
// the lift is complete.
fn FromTop.is_complete_when_stopped(self, attempt: Attempt, range: Distance?) -> Bool {
  if attempt.is_only_bounce() { return false }
  if covers(attempt.range(), @depth(attempt)) { return true }
  range is some(goal)
    and covers(attempt.range(), goal)
    and @is_at_lockout_height(attempt.top.height)
}

fn FromTop.is_complete_when_lowered(self, attempt: Attempt) -> Bool {
  @is_too_high_to_fail(attempt) and not attempt.is_only_bounce()
}

// Getting to the hooks doesn't save a struggle that fell short of the day's range.
fn FromTop.is_complete_when_left(self, attempt: Attempt, at: Point, range: Distance?) -> Bool {
  is_miss = attempt.is_grinding() and (range is none or is_shallow(attempt.range(), range))
  @is_too_high_to_fail(attempt) or (@is_at_hooks_or_top(at.height) and not is_miss)
}

// If lockout is below the hooks and the descent began above it, the bar may never again be at the
// hooks or the top. Then only the day's range can tell a rescue from a second try.
fn FromTop.is_back_up_after(self, failure: Failure, height: Height, range: Distance?) -> Bool {
  if @is_at_hooks_or_top(height) { return true }
  if not @is_at_lockout_height(height) or height < failure.reached - wobble_mm { return false }
  goal = range else return true
  height >= failure.bottom and covers(height - failure.bottom, goal)
}

// ---- The measures that those go by ----

// This is more lenient than `covers`, since a descent straight from the rack begins above lockout.
fn FromTop.is_too_high_to_fail(self, attempt: Attempt) -> Bool {
  100 * attempt.range() >= 85 * @depth(attempt)
}

// Says whether the bar is back at the hooks or the descent's top, whichever is lower.
fn FromTop.is_at_hooks_or_top(self, height: Height) -> Bool {
  height >= min(0, @descent_top) - hooks_mm
}

// Until a lift has shown where the lifter holds the bar, that's anywhere within reach of the rack.
fn FromTop.is_at_lockout_height(self, height: Height) -> Bool {
  height >= if @last_lift is some(last) { last.lockout - wobble_mm } else { -@rack_reach }
}

fn FromTop.depth(self, attempt: Attempt) -> Distance { (@descent_top - attempt.start.height).abs() }

fn is_shallow(depth: Distance, range: Distance?) -> Bool {
  range is some(goal) and not covers(depth, goal)
}

// ---- What the claims see ----

pub spec fn FromTop.lockout(self) -> Height? { @last_lift?.lockout }

pub spec fn FromTop.is_at_rack(self, reach: Int) -> Bool {
  @rack_reach == reach and @stage is :up and @last_lift is none
}

pub spec fn FromTop.awaits_lowering(self) -> Bool { @stage is :up | :lost(_) | :rescued(_) }

pub spec fn FromTop.descent(self) -> Stroke? {
  if @stage is :down(descent) { descent } else { none }
}

pub spec fn FromTop.rising(self) -> Ascent? {
  if @stage is :rising(ascent) { ascent } else { none }
}

pub spec fn FromTop.awaits_rescue(self, bottom: Int) -> Bool {
  @stage is :lost(failure) and failure.bottom == bottom
}

// Says that a failed lift's bar may sink to this height, and still be on its way back up.
pub spec fn FromTop.is_in_rescue_at(self, height: Int) -> Bool {
  @stage is :lost(_) or (@stage is :rescued(highest) and height > highest - 100)
}

pub spec fn FromTop.is_ready_for(self, lift: Lift) -> Bool {
  @stage is :down(_) and lift.bottom < -30
}

pub spec fn FromTop.is_following(self, lift: Lift) -> Bool {
  @stage is :rising(ascent) and ascent.attempt.is_of(lift)
}

pub spec fn FromTop.has_counted(self, lift: Lift) -> Bool {
  @stage is :up and @last_lift?.lockout is some(lockout) and lift.sag_limit >= lockout - 100
}

pub spec fn FromTop.awaits_descent(self) -> Bool {
  @stage is :up and @rack_reach <= 200 and (@last_lift?.lockout else 0) >= -100
}
