// Learns the day's range of movement.

import ./cord { Distance }

const kept_count = 9

// Until that many lifts are kept, each shorter one may lower the median, so the range stops at this
// much of its peak.
const least_percent = 95

// The range is the median of the day's longest full lifts. Taking the longest keeps a tired client
// from wearing it down, and taking their median keeps one odd lift from stretching it.
pub type DayRange {
  longest_first: List<Distance> = [],
  pub readonly peak: Distance = 0,  // The longest that the range has been.
  pub readonly full_lifts: ProofOnly<List<Distance>> = proof_only([]),
}
  claim are_longest_of(@longest_first, @full_lifts)
  claim if median_of(@longest_first) is some(median) { median <= @peak } else { @peak == 0 }

pub fn DayRange.new() -> DayRange {
  claim result.full_lifts.is_empty() and result.peak == 0

  DayRange {}
}

pub fn DayRange.learn(edit self, full_lift: Distance) {
  claim @full_lifts == old @full_lifts + [full_lift]
  claim @peak == max(old @peak, @distance() else 0)

  @full_lifts = proof_only(@full_lifts + [full_lift])
  @longest_first.push(full_lift)
  @longest_first.sort_by(range => -range)
  @longest_first.truncate(kept_count)
  if median_of(@longest_first) is some(median) { @peak = max(@peak, median) }
}

pub fn DayRange.distance(self) -> Distance? {
  claim is_range_of(result, @full_lifts, @peak) by {
    if median_of(@longest_first) is some(median) {
      ranks_in_middle(@longest_first, @full_lifts, median)
    }
  }

  max(try median_of(@longest_first), @peak * least_percent / 100)
}

fn median_of(longest_first: [Distance]) -> Distance? { longest_first.get(longest_first.size / 2) }

// Says whether a rise is near enough to its goal to count as all of it.
pub fn covers(rise: Distance, goal: Distance) -> Bool { 10 * rise >= 9 * goal }

// Says that `range` is the lifts' median, or 95% of `peak` if the median is no more than that.
pub spec fn is_range_of(range: Distance?, lifts: [Distance], peak: Int) -> Bool {
  mm = range else return lifts.is_empty()
  least = peak * 95 / 100
  if mm != least { return mm > least and is_median_of(mm, lifts) }
  not lifts.is_empty() and lifts.count(lift => lift > least) <= min(lifts.size, 9) / 2
}

// Says that this is the median of the nine longest lifts, or the shorter of two middle ones.
spec fn is_median_of(median: Int, lifts: [Distance]) -> Bool {
  lifts.count(lift => lift > median) <= min(lifts.size, 9) / 2 < lifts.count(lift => lift >= median)
}

spec fn are_longest_of(kept: [Distance], lifts: [Distance]) -> Bool {
  kept.size == min(lifts.size, 9)
    and (every i in 0..kept.size {
      every j in i..kept.size { kept[i] >= kept[j] }
    })
    and every mm: Int { reaching(kept, mm) == min(reaching(lifts, mm), 9) }
}

spec fn reaching(lifts: [Distance], mm: Int) -> Int { lifts.count(lift => lift >= mm) }

proof fn ranks_in_middle(kept: [Distance], lifts: [Distance], median: Distance) {
  require are_longest_of(kept, lifts), kept.get(kept.size / 2) == median
  claim is_median_of(median, lifts)

  middle = kept.size / 2
  prove reaching(kept[..middle + 1], median) == middle + 1
  prove reaching(kept[middle..], median + 1) == 0
}
