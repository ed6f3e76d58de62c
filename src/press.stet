// Finds the attempts in an overhead press. A rise is followed just as a deadlift is, but it's
// reported only if the rack's rules say that it wasn't unracking or racking.
//
// Each stroke goes through three steps, in this order:
// 1. The rack learns what the stroke shows of the past: a rest on the hooks, or that an earlier
//    rise was something else.
// 2. The stroke is judged, from where the bar and the shoulders were known to be before it.
// 3. The rack notes what it turned out to be: an unracking, a press, and where the bar came down.

import ./attempt { Lift, Verdict }
import ./cord { Distance, Point }
import ./from_bottom { FromBottom, verdict_on }
import ./press_rack { PressRack }
import ./stroke { Stroke }

pub type Press { pub readonly lifts: FromBottom, pub readonly rack: PressRack }
  claim if @lifts.awaits_lowering() { not @rack.has_possible_press() }

pub fn Press.new() -> Press { Press { lifts: FromBottom.new(), rack: PressRack.new() } }

// Takes the next stroke, and returns the attempt that it ends, if any.
pub fn Press.judge(edit self, stroke: Stroke, range: Distance?) -> Verdict? {
  @rack.follow_possible_press(stroke)
  if stroke.is_upward() { @lift(stroke, range) } else { @lower(stroke, range) }
}

// Ends the attempt that's open, if any, because the bar has been left where it is.
pub fn Press.abandon(edit self, now: Point, range: Distance?) -> Verdict? {
  rise = try @lifts.leave()
  if not @rack.is_press(rise) { return none }
  @count(try verdict_on(rise, now, range))
}

fn Press.lift(edit self, lift: Stroke, range: Distance?) -> Verdict? {
  // Until a reported press is lowered, any rise is only more of it.
  if not @lifts.is_counted() {
    // These come first, since each can make this rise an unracking.
    if @lifts.open_attempt() is some(rise) and @rack.was_getting_set(rise, lift) { @lifts.forget() }
    is_attempt_open = @lifts.open_attempt() is not none
    if not is_attempt_open { @rack.note_rested(lift.start) }

    if @rack.is_unracking(lift, is_attempt_open) {
      @rack.note_unracked(@lifts.descent(), lift)
      @lifts.forget()
      return none
    }
  }

  // Before the first press, small rises are the last of the unracking.
  @lifts.lift(lift, may_inch: @rack.is_pressed())
  attempt = try @lifts.full_lift(range)
  if @rack.needs_lowering(attempt) or not @rack.is_press(attempt) { return none }
  @count(Verdict { attempt, outcome: :full })
}

fn Press.lower(edit self, lowering: Stroke, range: Distance?) -> Verdict? {
  if @rack.reclaim_press(lowering) is some(press) { @lifts.reopen(press) }

  var verdict: Verdict? = none
  if @lifts.lower(lowering) is some(rise) and @rack.is_press(rise, lowering.end.height) {
    verdict = verdict_on(rise, lowering.start, range)
  }

  // The press is noted first, since the shoulders are found by where a press comes down.
  if verdict is some(found) { @rack.note_pressed(found.attempt) }
  @rack.note_lowered(lowering)
  verdict
}

fn Press.count(edit self, take verdict: Verdict) -> Verdict {
  @rack.note_pressed(verdict.attempt)
  @lifts.count(verdict)
}

// ---- What the claims see ----

pub spec fn Press.is_at_rack(self, reach: Int) -> Bool {
  @rack.awaits_first_press(reach) and @lifts.has_nothing_over(reach)
}

pub spec fn Press.has_nothing_open(self) -> Bool {
  @lifts.has_nothing_open() and not @rack.has_possible_press()
}

pub spec fn Press.is_ready_for(self, lift: Lift, top: Int) -> Bool {
  @lifts.is_ready_for(lift) and @rack.is_surely_press(lift.bottom, top)
}

pub spec fn Press.is_following(self, lift: Lift) -> Bool {
  @lifts.is_following(lift)
    and @lifts.rising() is some(attempt)
    and @rack.is_surely_press(lift.bottom, attempt.top.height)
}
