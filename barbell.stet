// Turns the readings from a cord on a barbell into repetitions and sets.

import ./src/cord { Cord, Mount, Reading }
import ./src/motion { Motion, Phase }
import ./src/refusal { Refusal }

pub data Setup { mount: Mount = :below }

// Follows one client through the day's sets of one exercise.
pub type Tracker { setup: Setup, set: OpenSet? = none }

type OpenSet { cord: Cord, motion: Motion }

export fn Tracker.new(setup: Setup) -> Tracker { Tracker { setup } }

// Begins a set. The reading has to be of the bar at rest, in the rack or on the floor.
export fn Tracker.begin_set(edit self, at_rest: Reading) fails Refusal {
  if @set is not none { fail :set_under_way }
  zeroed = Cord.new(@setup.mount, at_rest)
  @set = OpenSet { cord: zeroed, motion: Motion.new(zeroed.latest) }
}

// Takes the next reading.
export fn Tracker.push(edit self, reading: Reading) fails Refusal {
  edit set = @set else fail :no_set
  _ = set.motion.follow(set.cord.locate(reading))
}

// Returns what the bar is doing now.
export fn Tracker.phase(self) -> Phase { @set?.motion.phase else :paused }
