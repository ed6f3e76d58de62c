// Keeps the day's sets, and says what the trainer is told about them.

import ./report { Repetition, Summary }

// The grams on the bar.
pub type Load = Int where 1000 <= it <= 1_000_000

// All that's kept of a set. The rest is worked out when it's read, so a load can be corrected.
pub data SetLog { load_g: Load? = none, reported: List<Repetition> = [] }

// One of the day's sets.
pub data SetReport {
  load_g: Load?,  // There is none until it's given.
  summary: Summary,
}

pub fn SetReport.new(set: SetLog, loss_limit: Int) -> SetReport {
  SetReport { load_g: set.load_g, summary: Summary.new(set.reported, loss_limit) }
}
