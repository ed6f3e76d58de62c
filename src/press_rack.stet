// Tells an overhead press from handling the bar at the rack, since both of them begin with a rise.

import ./attempt { Attempt, wobble_mm }
import ./cord { Height, hooks_mm, second }
import ./stroke { Stroke }

// Up to this height, a stop on the way from the hooks is a stage of unracking, and not a stall.
const usual_unrack_mm = 180

// A bar that's lifted by less than this is still inside the hooks.
const lip_mm = 50

// How far a press has to get above where the bar is carried. Until the first, that's only a guess.
const first_clearance_mm = 200
const clearance_mm = 100

const getting_set_time = 2 * second

type Bar =
  | on_hooks
  | nudged    // It has been lifted, but not over the hooks' lip.
  | unracked  // It hasn't been pressed since.
  | pressed

pub type PressRack {
  bar: Bar = :on_hooks,
  carried: Height = 0,  // How high the bar goes when it's only being carried.
  has_pressed: Bool = false,
}

pub fn PressRack.new() -> PressRack { PressRack {} }

// The first rise from the hooks is the unracking, however high it goes. So are the low ones that
// follow it, unless they continue an attempt.
pub fn PressRack.is_unracking(self, lift: Stroke, is_attempt_open: Bool) -> Bool {
  if lift.distance() < wobble_mm or lift.start.height < -hooks_mm { return false }
  if not is_at_hooks(lift.start.height) {
    return @bar is not :pressed and not is_attempt_open and lift.end.height <= usual_unrack_mm
  }

  (@bar is :on_hooks and not is_attempt_open) or lift.end.height <= usual_unrack_mm
}

pub fn PressRack.note_unracked(edit self, lift: Stroke) {
  @carried = max(@carried, lift.end.height)
  @bar = if @bar is :on_hooks and lift.end.height < lip_mm { :nudged } else { :unracked }
}

pub fn PressRack.note_pressed(edit self, attempt: Attempt) {
  if not @has_pressed { @carried = max(@carried, attempt.start.height) }
  @has_pressed = true
  @bar = :pressed
}

pub fn PressRack.note_lowered(edit self, lowering: Stroke) {
  bottom = lowering.end.height
  if @bar is :nudged and is_at_hooks(bottom) { @bar = :on_hooks }
}

pub fn PressRack.is_cleared_by(self, attempt: Attempt) -> Bool {
  clearance = if @has_pressed { clearance_mm } else { first_clearance_mm }
  attempt.top.height > @carried + clearance
}

// Says whether a low rise was only the lifter getting set for `lift`, and not its first part.
pub fn PressRack.was_getting_set(self, rise: Attempt, lift: Stroke) -> Bool {
  not @is_cleared_by(rise) and rise.top.time_to(lift.start) >= getting_set_time
}

fn is_at_hooks(height: Height) -> Bool { height.abs() <= hooks_mm }

pub spec fn PressRack.awaits_first_press(self) -> Bool { not @has_pressed and @carried >= 0 }
