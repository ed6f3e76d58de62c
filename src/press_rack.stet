// Tells an overhead press from handling the bar at the rack, since both of them begin with a rise.
// press.stet gives the order in which these rules apply.

import ./attempt { Attempt, getting_set_time, wobble_mm }
import ./cord { Height, Point, hooks_mm, millisecond }
import ./stroke { Stroke, noise_mm }

// Up to this height, a stop on the way from the hooks is a stage of unracking, and not a stall.
const usual_unrack_mm = 180

// A bar that's lifted by less than this is still inside the hooks.
const lip_mm = 50

// How far a press has to get above where the bar is carried. Until the first, that's only a guess.
const first_clearance_mm = 200
const clearance_mm = 100

// Racking the bar doesn't take it this far above the hooks.
const above_racking_mm = 200

// A bar that stops this far above where its press began isn't yet back at the shoulders.
const above_shoulders_mm = 200

// A movement of more than this, above the hooks, is between the shoulders and overhead.
const overhead_mm = 300

// A lifter brings the bar back to her shoulders to within less than this.
const drift_mm = 35

// A bar that spends less time than this at the height of the hooks may be only in a dip.
const racking_time = 750 * millisecond

type Bar =
  | on_hooks
  | nudged    // It has been lifted, but not over the hooks' lip.
  | shifted   // It was nudged, and then either rolled on the hooks or sank to low shoulders.
  | unracked  // It hasn't been pressed since.
  | pressed

pub type PressRack {
  bar: Bar = :on_hooks,
  carried: Height = 0,           // How high the bar goes when it's only being carried.
  pressed_from: Height? = none,  // Where the latest press began.
  shoulders: Height? = none,     // Where a press has been lowered to.
  landed: Point? = none,         // Where and when the bar last came down.

  // A rise of a shifted bar that was taken for the unracking, and may yet prove to be a press.
  possible_press: Attempt? = none,
}

pub fn PressRack.new() -> PressRack { PressRack {} }

// ---- What a stroke shows of the past ----

pub fn PressRack.follow_possible_press(edit self, stroke: Stroke) {
  edit rise = @possible_press else return
  rise.note_gap(stroke)
  if stroke.is_upward() { rise.resume(stroke) }
}

// Returns the possible press if this lowering shows that it was one, by coming from overhead to
// where it began, and not to the bar's own place on the hooks.
pub fn PressRack.reclaim_press(edit self, lowering: Stroke) -> Attempt? {
  rise = try @possible_press
  if not rise.is_ended_by(lowering) and not rise.is_spent_bounce(lowering) { return none }
  @possible_press = none

  bottom = lowering.end.height
  is_back = (bottom - rise.start.height).abs() < drift_mm and not is_in_place(bottom)
  if not is_back or rise.range() <= overhead_mm { return none }

  // `note_unracked` took this rise's top for the height of carrying, and no press could clear that.
  // The real lift-off was the nudge before it, which stayed under the lip.
  @carried = lip_mm
  rise
}

// Says whether a low rise was only the lifter getting set for `lift`, and not its first part.
pub fn PressRack.was_getting_set(self, rise: Attempt, lift: Stroke) -> Bool {
  not @is_press(rise) and rise.top.time_to(lift.start) >= getting_set_time
}

// The bar is back on the hooks if it has rested at their height, and the shoulders are elsewhere.
pub fn PressRack.note_rested(edit self, until: Point) {
  landed = @landed else return
  is_on_hooks =
    is_at_hooks(landed.height) and is_at_hooks(until.height) and @is_off_shoulders(until.height)

  if is_on_hooks and landed.time_to(until) >= racking_time { @bar = :on_hooks }
}

// ---- Judging a rise ----

// The first rise from the hooks is the unracking, however high it goes. So are the low ones that
// follow it, unless they continue an attempt.
pub fn PressRack.is_unracking(self, lift: Stroke, is_attempt_open: Bool) -> Bool {
  if lift.distance() < wobble_mm or lift.start.height < -hooks_mm { return false }
  if not is_attempt_open and @is_racked_at(lift.start.height) { return true }

  if is_at_hooks(lift.start.height) {
    lift.end.height <= max(usual_unrack_mm, (@shoulders else @carried) + wobble_mm)
  } else {
    @bar is not :pressed and not is_attempt_open and lift.end.height <= usual_unrack_mm
  }
}

// Says that the bar has been pressed since it last left the hooks.
pub fn PressRack.is_pressed(self) -> Bool { @bar is :pressed }

// Says that a rise may be only handling at the rack, and that its lowering will tell.
pub fn PressRack.needs_lowering(self, rise: Attempt) -> Bool {
  @may_be_unracking(rise) or may_be_racking(rise)
}

// Says whether a rise is a press, by how high it went and by where it was lowered to, if it was.
pub fn PressRack.is_press(self, rise: Attempt, lowered_to: Height? = none) -> Bool {
  if is_press_from_below(rise) { return true }
  if lowered_to is some(bottom) and (@was_unracking(rise, bottom) or was_racking(rise, bottom)) {
    return false
  }

  @clears_carrying(rise)
}

// A long rise from below the hooks isn't unracking, and if it clears them by this much it isn't
// racking either. So it doesn't matter how the bar was lifted off.
fn is_press_from_below(rise: Attempt) -> Bool {
  rise.start.height < -hooks_mm
    and rise.top.height > above_racking_mm
    and rise.range() > overhead_mm
}

// Says whether a rise began from a rest that could be in the hooks, or on shoulders that low.
fn PressRack.may_be_unracking(self, rise: Attempt) -> Bool {
  is_dip = rise.descent is some(dip) and dip.end.time_to(rise.start) < racking_time
  @shoulders is none and (is_at_hooks(rise.start.height) or @bar is :nudged) and not is_dip
}

// A press comes back to where it began, and an unracking comes down only as far as the shoulders.
// One that stopped on the way up may have had a press in it, so that's left to count.
fn PressRack.was_unracking(self, rise: Attempt, lowered_to: Height) -> Bool {
  @may_be_unracking(rise) and rise.longest_stall == 0 and lowered_to >= rise.start.height + drift_mm
}

// Putting the bar back may take it as high as a stage of unracking, and then down to the hooks.
fn may_be_racking(rise: Attempt) -> Bool { rise.top.height <= usual_unrack_mm }

fn was_racking(rise: Attempt, lowered_to: Height) -> Bool {
  may_be_racking(rise) and is_at_hooks(lowered_to)
}

// Says whether a rise went higher than carrying the bar could explain.
fn PressRack.clears_carrying(self, rise: Attempt) -> Bool {
  is_guess = @pressed_from is none or @may_be_unracking(rise)
  clearance = if is_guess { first_clearance_mm } else { clearance_mm }
  if rise.top.height > @carried + clearance { return true }

  // However high the bar was carried, a long rise is a press, unless it may be from the hooks.
  may_be_from_hooks = @shoulders is none and is_at_hooks(rise.start.height)
  not may_be_from_hooks and rise.top.height > max(rise.start.height, 0) + overhead_mm
}

// ---- Noting what a stroke turned out to be ----

pub fn PressRack.note_unracked(edit self, descent: Stroke?, lift: Stroke) {
  if @bar is :shifted and lift.end.height > usual_unrack_mm {
    @possible_press = Attempt.new(descent, lift)
  }

  was_racked = @bar is :on_hooks | :shifted
  @carried = if was_racked { max(lift.end.height, 0) } else { max(lift.end.height, @carried) }
  @bar = if was_racked and lift.end.height < lip_mm { :nudged } else { :unracked }
}

pub fn PressRack.note_pressed(edit self, attempt: Attempt) {
  if @pressed_from is none { @carried = max(@carried, attempt.start.height) }
  @pressed_from = attempt.start.height
  @bar = :pressed
  @possible_press = none
}

pub fn PressRack.note_lowered(edit self, lowering: Stroke) {
  bottom = lowering.end.height
  if @bar is :nudged | :shifted and is_at_hooks(bottom) {
    @bar = if @shoulders is none and not is_in_place(bottom) { :shifted } else { :on_hooks }
  }

  // The bar may roll on the hooks, which doesn't cut its rest short.
  if not (is_at_hooks(lowering.start.height) and is_at_hooks(bottom)) { @landed = lowering.end }
  if @shoulders is none and @is_return_to_shoulders(bottom) { @shoulders = bottom }

  // The unracking went overhead. Racking the bar will still take it as high as a usual one.
  if not is_at_hooks(bottom) and @carried > max(bottom, 0) + overhead_mm {
    @carried = max(bottom, usual_unrack_mm - clearance_mm)
  }
}

// ---- Where the bar is ----

fn PressRack.is_racked_at(self, height: Height) -> Bool {
  match @bar {
    :on_hooks | :shifted => is_at_hooks(height)
    :nudged => @is_off_shoulders(@carried)
    :unracked | :pressed => false
  }
}

fn PressRack.is_off_shoulders(self, height: Height) -> Bool {
  @shoulders is some(shoulders) and (height - shoulders).abs() >= drift_mm
}

// A press may also stop on its way down, or be lowered straight into the hooks.
fn PressRack.is_return_to_shoulders(self, bottom: Height) -> Bool {
  from = @pressed_from else return false
  bottom < from + above_shoulders_mm and (is_at_hooks(from) or not is_at_hooks(bottom))
}

fn is_at_hooks(height: Height) -> Bool { height.abs() <= hooks_mm }

// Says whether the bar is just where it was when the set began, as far as the noise lets that be
// told.
fn is_in_place(height: Height) -> Bool { height.abs() < noise_mm }

// ---- What the claims see ----

pub spec fn PressRack.awaits_first_press(self, reach: Int) -> Bool {
  @pressed_from is none
    and @carried >= 0
    and not (@possible_press is some(rise) and rise.top.height > reach)
}

pub spec fn PressRack.is_on_hooks(self) -> Bool { @bar is :on_hooks }

pub spec fn PressRack.has_possible_press(self) -> Bool { @possible_press is not none }

// Says that the bar has been unracked, and that this rise is too high to be any more of that.
pub spec fn PressRack.is_surely_press(self, bottom: Int, top: Int) -> Bool {
  @bar is :unracked | :pressed
    and @possible_press is none
    and bottom > 30
    and top > max(180, @carried + if @pressed_from is none { 200 } else { 100 })
}

pub spec fn PressRack.awaits_press(self) -> Bool {
  if @pressed_from is none { @bar is not :pressed and @shoulders is none } else { @bar is :pressed }
}

pub spec fn PressRack.has_shoulders_clear_of(self, height: Int) -> Bool {
  @shoulders is some(shoulders) and (height - shoulders).abs() >= 35
}
