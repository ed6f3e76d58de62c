// Keeps the day's sets, and says what the trainer is told about them.

import ./report { Repetition, Summary }

// All that's kept of a set. Everything else is worked out when it's read.
pub data SetLog { reported: List<Repetition> = [] }

// One of the day's sets.
pub data SetReport { summary: Summary }

pub fn SetReport.new(set: SetLog, loss_limit: Int) -> SetReport {
  SetReport { summary: Summary.new(set.reported, loss_limit) }
}
