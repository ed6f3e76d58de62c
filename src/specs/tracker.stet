// The terms in which barbell.stet's claims, and the laws in proved.stet, describe a tracker. None
// of them is built.

part of barbell

// ---- Readings (rule 6) ----

// The latest reading that was taken, if a set is under way.
pub spec fn Tracker.last_reading(self) -> Reading? { @set?.cord.last_reading() }

// Says that a set is under way, and that its heights are measured from this reading.
pub spec fn Tracker.is_zeroed_at(self, mount: Mount, at_rest: Reading) -> Bool {
  @set is some(set) and set.cord.is_zeroed_at(mount, at_rest)
}

// ---- Unracking (rule 1) ----

// Says whether a reading is one that unracking, walking out or racking the bar could make.
pub spec fn is_near_rack(setup: Setup, at_rest: Reading, reading: Reading) -> Bool {
  height = (reading.length_mm - at_rest.length_mm) * if setup.mount is :below { 1 } else { -1 }
  is_within_reach(setup.exercise, height)
}

// Says that a set began with this reading, and nothing in it has looked like an attempt.
pub spec fn Tracker.is_at_rack(self, setup: Setup, at_rest: Reading) -> Bool {
  set = @set else return false
  if not set.cord.is_zeroed_at(setup.mount, at_rest) { return false }
  set.judge.is_at_rack(setup.exercise) and is_within_reach(setup.exercise, set.motion.farthest())
}

// Says that a press's bar is on the hooks, or in its first rise from them.
pub spec fn Tracker.is_on_hooks(self) -> Bool {
  set = @set else return false
  from = if set.motion.phase is :lifting {
    set.motion.origin().height
  } else {
    set.motion.farthest()
  }

  set.judge.is_on_hooks() and from.abs() <= 30
}

// Says that a set of deadlifts or presses has no finished rise that could yet be reported.
pub spec fn Tracker.has_nothing_open(self) -> Bool {
  @set is some(set) and set.judge.has_nothing_open()
}

// ---- A lift that stalls (rule 2) ----

// Says that nothing more can be reported until the bar has been lowered.
pub spec fn Tracker.awaits_lowering(self) -> Bool {
  @set is some(set) and set.judge.awaits_lowering()
}

// Says that this lift is under way, and hasn't been reported.
pub spec fn Tracker.owes_report_of(self, lift: Lift) -> Bool {
  set = @set else return false
  is_first_stroke = set.motion.phase is :lifting
    and set.motion.origin().height == lift.bottom
    and set.motion.origin().time >= lift.began_us
    and set.judge.is_ready_for(lift, set.motion.farthest())

  set.is_in(lift) and (is_first_stroke or set.judge.is_following(lift))
}

// Says that this lift has been reported, and that the bar is still up from it.
pub spec fn Tracker.has_counted(self, lift: Lift) -> Bool {
  @set is some(set) and set.is_in(lift) and set.judge.has_counted(lift)
}

// Says that the bar is in this lift: above its sag limit, and within its ten seconds.
spec fn OpenSet.is_in(self, lift: Lift) -> Bool {
  lift.bottom + 20 <= lift.sag_limit < @motion.farthest() <= lift.sag_limit + 100
    and @motion.origin().height >= lift.bottom
    and @motion.is_within_ten_seconds_of(lift.began_us)
}

// Says that this reading keeps the bar in the lift.
spec fn Tracker.stays_in(self, lift: Lift, reading: Reading) -> Bool {
  @set is some(set)
    and set.cord.height_of(reading) > lift.sag_limit
    and lift.began_us <= reading.time_us < lift.began_us + 10_000_000
}

// Says that a reading of this lift has left it open or reported it, and never a second time.
spec fn Tracker.has_followed(self, before: Tracker, lift: Lift, returned: Repetition?) -> Bool {
  after = lift.through(@set?.cord.latest.height else 0)
  if before.has_counted(lift) { return returned is none and @has_counted(after) }
  if not before.owes_report_of(lift) { return true }
  rep = returned else return @owes_report_of(after)
  @has_counted(after) and rep.bottom_mm == lift.bottom and rep.outcome is not :failed
}

// ---- What has been reported (rules 3 and 11) ----

// The day's sets, including one that's under way.
pub spec fn Tracker.sets(self) -> [SetLog] { @day }

// Says that just these have been reported since the latest set began.
pub spec fn Tracker.has_reported(self, reps: [Repetition]) -> Bool { @reported() == reps }

// How many attempts with this outcome all the day's sets have.
pub spec fn Tracker.day_count(self, outcome: Outcome) -> Int { total_of(outcome, @day) }

// Says that the day has one more set, which is empty and has only a load that's carried.
spec fn Tracker.has_added_set(self, before: Tracker) -> Bool {
  load_g = if @setup.carries_loads { before.day.last()?.load_g } else { none }
  @day == before.day + [SetLog { load_g }]
}

// Says that the latest set gained what a call returned, and that the day is otherwise as it was.
spec fn Tracker.has_logged(self, before: Tracker, returned: Repetition?) -> Bool {
  @day.size == before.day.size
    and @reported() == with_new(before.reported(), returned)
    and @day.last()?.load_g == before.day.last()?.load_g
    and @day.last()?.is_load_given == before.day.last()?.is_load_given
    and every at, log in before.day { at == @day.size - 1 or @day[at] == log }
}

// The repetitions, followed by the one that a call returned, if any.
spec fn with_new(reported: [Repetition], returned: Repetition?) -> [Repetition] {
  if returned is some(rep) { reported + [rep] } else { reported }
}

// ---- Loads (rules 12 to 15) ----

// Says that the setup asked for loads to be carried.
pub spec fn Tracker.carries_loads(self) -> Bool { @setup.carries_loads }

// The latest load that `give_load` took for this set, if any.
pub spec fn Tracker.load_given_to(self, number: Int) -> Load? {
  set = try @day.get(number - 1)
  if set.is_load_given { set.load_g } else { none }
}

// Says that one set was given this load, that the sets which carry its load have it too, and that
// nothing else has changed.
spec fn Tracker.has_loaded(self, before: Tracker, number: Int, load_g: Int) -> Bool {
  identical(@set, before.set)
    and identical(@range, before.range)
    and @day.size == before.day.size
    and every at, log in before.day {
      @day[at].reported == log.reported
        and @day[at].is_load_given == (log.is_load_given or at == number - 1)
        and @day[at].load_g
          == if before.takes_load_of(number - 1, at) { load_g } else { log.load_g }
    }
}

// Says that a load given to the set at `source` is the load of the one at `at`.
spec fn Tracker.takes_load_of(self, source: Int, at: Int) -> Bool {
  at == source
    or (@setup.carries_loads
      and 0 <= source < at < @day.size
      and every between in source + 1..=at { not @day[between].is_load_given })
}

// Says that two trackers differ in nothing but the day's sets.
pub spec fn Tracker.follows_like(self, other: Tracker) -> Bool {
  @setup == other.setup and identical(@set, other.set) and identical(@range, other.range)
}

// ---- The day's range (rule 18) ----

// The longest that the day's range has been, or 0 if there's none yet.
pub spec fn Tracker.longest_range(self) -> Int { @range.peak }

// Says that a repetition was judged by the day's range as it was, and was learned from just if it
// was full. The range's peak is the longest that it has been.
spec fn Tracker.has_ranged(self, before: Tracker, returned: Repetition?) -> Bool {
  if @range.peak != max(before.range.peak, @range.distance() else 0) { return false }
  lifts = before.range.full_lifts
  rep = returned else return @range.full_lifts == lifts
  lowers_first = @setup.exercise is :squat | :bench_press
  fits_range(rep.outcome, rep.range_mm, before.range.distance(), lowers_first)
    and @range.full_lifts == if rep.outcome is :full { lifts + [rep.range_mm] } else { lifts }
}
