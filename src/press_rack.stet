// Tells an overhead press from handling the bar at the rack, since both of them begin with a rise.

import ./attempt { Attempt, wobble_mm }
import ./cord { Height, hooks_mm, second }
import ./stroke { Stroke }

const usual_unrack_mm = 150

// How far above the shoulders a press has to get. Until the first, their height is only a guess.
const first_clearance_mm = 200
const clearance_mm = 100

const getting_set_time = 2 * second

pub type PressRack {
  shoulders: Height? = none,  // The height that the bar is carried at, once it's been unracked.
  has_pressed: Bool = false,
}

pub fn PressRack.new() -> PressRack { PressRack {} }

// A set's first rise from the hooks is the unracking, however high it goes.
pub fn PressRack.is_unracking(self, lift: Stroke) -> Bool {
  lift.start.height.abs() <= hooks_mm
    and lift.distance() >= wobble_mm
    and (@shoulders is none or lift.end.height <= usual_unrack_mm)
}

pub fn PressRack.note_carried(edit self, height: Height) {
  @shoulders = max(@shoulders else 0, height)
}

pub fn PressRack.note_pressed(edit self, attempt: Attempt) {
  if not @has_pressed { @note_carried(attempt.start.height) }
  @has_pressed = true
}

pub fn PressRack.is_cleared_by(self, attempt: Attempt) -> Bool {
  clearance = if @has_pressed { clearance_mm } else { first_clearance_mm }
  attempt.top.height > (@shoulders else 0) + clearance
}

// Says whether a low rise was only the lifter getting set for `lift`, and not its first part.
pub fn PressRack.was_getting_set(self, rise: Attempt, lift: Stroke) -> Bool {
  not @is_cleared_by(rise) and rise.top.time_to(lift.start) >= getting_set_time
}

pub spec fn PressRack.awaits_first_press(self) -> Bool {
  not @has_pressed and (@shoulders else 0) >= 0
}
