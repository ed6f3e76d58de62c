// Learns the day's range of movement.

import ./cord { Distance }

const kept_count = 9

// The range is the median of the day's longest full lifts. Taking the longest keeps a tired client
// from wearing it down, and taking their median keeps one odd lift from stretching it.
pub type DayRange { longest_first: List<Distance> = [] }

pub fn DayRange.new() -> DayRange { DayRange {} }

pub fn DayRange.learn(edit self, full_lift: Distance) {
  @longest_first.push(full_lift)
  @longest_first.sort_by(range => -range)
  @longest_first.truncate(kept_count)
}

pub fn DayRange.distance(self) -> Distance? { @longest_first.get(@longest_first.size / 2) }

// Says whether a rise is near enough to its goal to count as all of it.
pub fn covers(rise: Distance, goal: Distance) -> Bool { 10 * rise >= 9 * goal }
