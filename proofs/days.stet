// The laws of a day's counts, range and loads. Each is proved of calls such as a C program makes.

part of proved

pub type Call = begin_set(Reading) | push(Reading) | end_set | give_load(Int, Int)

spec fn Call.gives_load_to(self, number: Int) -> Bool {
  self is :give_load(other, _) and other == number
}

// Makes a call, which may be refused, and returns the repetition that it reports.
fn make(edit tracker: Tracker, call: Call) -> Repetition? {
  claim every outcome: Outcome {
    tracker.day_count(outcome)
      == (old tracker).day_count(outcome) + if result?.outcome == outcome { 1 } else { 0 }
  }

  match call {
    :begin_set(at_rest) => tracker.begin_set(at_rest) catch _ {}
    :push(reading) => return tracker.push(reading) catch _ { none }
    :end_set => return tracker.end_set() catch _ { none }
    :give_load(number, load_g) => tracker.give_load(number, load_g) catch _ {}
  }

  none
}

// Rule 11: the day's counts are those of the repetitions that the caller was given, after any
// calls.
pub fn day_matches(setup: Setup, calls: [Call]) -> Bool {
  claim if succeeds { result }

  var tracker = Tracker.new(setup), given = List<Repetition>()
  for call in calls {
    invariant every outcome: Outcome {
      tracker.day_count(outcome) == given.count(rep => rep.outcome == outcome)
    }

    if make(edit tracker, call) is some(rep) { given.push(rep) }
  }

  day = tracker.day_summary()
  day.full == given.count(rep => rep.outcome == :full)
    and day.partial == given.count(rep => rep.outcome == :partial)
    and day.failed == given.count(rep => rep.outcome == :failed)
}

// Rule 12: a load that's given before a call leaves the same report and the same tracker as one
// given after. So no load changes a repetition, and it doesn't matter when a load is given.
pub fn load_can_wait(tracker: Tracker, number: Int, load_g: Int, call: Call) -> ProofOnly<Bool> {
  proved require if call is :give_load(other, _) { other != number }
  claim if succeeds { result }

  var early = copy tracker, late = copy tracker
  early.give_load(number, load_g)
  prove early.sets().size == late.sets().size
  prove early.sets().last()?.reported == late.sets().last()?.reported
  prove every reps: List<Repetition> { early.has_reported(reps) == late.has_reported(reps) }
  prove early.follows_like(late)
  is_same_report = make(edit early, call) == make(edit late, call)
  prove is_same_report by { cases call }
  prove early.follows_like(late) by { cases call }
  prove early.sets().size == late.sets().size by { cases call }
  prove every at, set in early.sets() { set.reported == late.sets()[at].reported } by { cases call }
  prove every at, _ in early.sets() {
    at == number - 1 or early.load_given_to(at + 1) == late.load_given_to(at + 1)
  } by {
    cases call
  }

  prove early.load_given_to(number) == load_g
  late.give_load(number, load_g)
  proof given_loads_decide(early.sets(), late.sets(), tracker.carries_loads())
  proof_only(is_same_report and identical(early, late))
}

// Rule 12: a correction leaves no trace of the wrong load.
pub fn correction_is_whole(
  tracker: Tracker,
  number: Int,
  wrong_g: Int,
  load_g: Int,
) -> ProofOnly<Bool> {
  claim if succeeds { result }

  var corrected = copy tracker, right = copy tracker
  corrected.give_load(number, wrong_g)
  corrected.give_load(number, load_g)
  right.give_load(number, load_g)
  proof_only(identical(corrected, right))
}

// Rule 13: a set that was given a load reads with it, and not as carried, whatever the other sets
// are given.
pub fn keeps_given_load(edit tracker: Tracker, number: Int, load_g: Int, calls: [Call]) -> Bool {
  proved require every call in calls { not call.gives_load_to(number) }
  claim result

  tracker.give_load(number, load_g) catch _ { return true }
  for call in calls {
    invariant tracker.load_given_to(number) == load_g

    _ = make(edit tracker, call)
  }

  set = tracker.read_set(number) catch _ { return false }
  set.load_g == load_g and not set.is_load_carried
}

// Rule 14: giving a set the load that it carries changes nothing in the day's summary, or in any
// set's report but for the mark.
pub fn carried_counts_as_given(tracker: Tracker, number: Int, other: Int) -> Bool {
  claim if succeeds { result }

  load_g = tracker.read_set(number).load_g else return true
  var given = copy tracker
  given.give_load(number, load_g)
  prove every at, set in tracker.sets() { given.sets()[at].load_g == set.load_g }
  proof estimates_alike(given.sets(), tracker.sets())
  before = tracker.read_set(other)
  after = given.read_set(other)
  prove after.summary == before.summary
  prove after.speed_loss_percent == before.speed_loss_percent
  is_same_day = given.day_summary() == tracker.day_summary()
  prove is_same_day
  is_same_day
    and after == SetReport { ..before, is_load_carried: before.is_load_carried and other != number }
}

// Rule 15: with the choice off, a set that's given no load has none, whatever the other sets are
// given.
pub fn carries_only_if_asked(setup: Setup, number: Int, calls: [Call]) -> Bool {
  proved require not setup.carries_loads
  proved require every call in calls { not call.gives_load_to(number) }
  claim if succeeds { result }

  var tracker = Tracker.new(setup)
  for call in calls {
    invariant not tracker.carries_loads() and tracker.load_given_to(number) is none

    _ = make(edit tracker, call)
  }

  set = tracker.read_set(number)
  set.load_g is none and not set.is_load_carried
}

// Rule 18: the day's range never falls below 95% of the longest that the caller has seen, after any
// calls.
pub fn range_keeps_its_floor(setup: Setup, calls: [Call]) -> Bool {
  claim if succeeds { result }

  var tracker = Tracker.new(setup), longest = setup.usual_range_mm else 0
  for call in calls {
    invariant tracker.longest_range() == longest

    _ = make(edit tracker, call)
    range = tracker.range_mm() else 0
    if range < longest * 95 / 100 { return false }
    longest = max(longest, range)
  }

  true
}
