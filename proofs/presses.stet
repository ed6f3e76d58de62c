// The laws of an overhead press. The first is proved of calls, and the rest of strokes.

part of proved

// Rule 1: a press's first rise from the hooks is never reported, however high it goes, and whether
// the bar is then held, lowered or left.
pub fn first_rise_never_counts(setup: Setup, at_rest: Reading, readings: [Reading]) -> Bool {
  proved require setup.exercise is :overhead_press
  claim if succeeds { result }

  var tracker = Tracker.new(setup), has_risen = false
  tracker.begin_set(at_rest)
  for reading in readings {
    invariant tracker.is_zeroed_at(setup.mount, at_rest)
    invariant tracker.has_nothing_open()
    invariant if not has_risen { tracker.phase() is not :lifting }
    invariant if not has_risen or tracker.phase() is :lifting { tracker.is_on_hooks() }

    was_lifting = tracker.phase() is :lifting
    pushed = tracker.push(reading) catch _ { continue }
    if pushed is not none { return false }
    if tracker.phase() is :lifting and not was_lifting {
      if has_risen { return true }
      has_risen = true
    }

    // A bar that sinks out of the hooks before it rises isn't rising from them.
    if not has_risen and (reading.length_mm - at_rest.length_mm).abs() > 30 { return true }
  }

  tracker.end_set() is none
}

// Rule 1: once the shoulders are known, a bar that rests on the hooks is unracked afresh, to any
// height.
pub fn later_unracking_never_counts(
  edit judge: Judge,
  range: Distance?,
  racking: Stroke,
  rise: Stroke,
) -> Bool {
  proved require judge.has_nothing_open() and judge.has_shoulders_clear_of(rise.start.height)
  proved require racking.start.height > 30 and racking.end.height.abs() <= 30
  proved require rise.start.time - racking.end.time >= 750_000
  proved require rise.start.height.abs() <= 30 and rise.is_upward()
  claim result and judge.has_nothing_open()

  judge.judge(racking, range) is none and judge.judge(rise, range) is none
}

// Rule 1: lifting a press's bar to README.md's limit and lowering it to the hooks is never
// reported.
pub fn racking_never_counts(
  edit judge: Judge,
  range: Distance?,
  rise: Stroke,
  lowering: Stroke,
) -> Bool {
  proved require judge is :press(_) and judge.has_nothing_open()
  proved require rise.start.height < rise.end.height <= 180
  proved require not lowering.is_upward() and lowering.end.height.abs() <= 30
  claim result

  judge.judge(rise, range) is none and judge.judge(lowering, range) is none
}

// Rule 7: a long rise from below the hooks is reported once, whatever came before and wherever it's
// lowered.
pub fn counts_press_from_below(edit judge: Judge, range: Distance?, press: Cycle) -> Bool {
  spec from = press.first.start.height
  spec turn = press.first.end.height

  proved require judge is :press(_) | :deadlift(_) and judge.has_nothing_open()
  proved require from < -30 and turn > 200 and turn - from > 300
  proved require press.first.end.time - press.first.start.time > 350_000
  proved require press.second.start.height == turn and press.second.end.height <= turn - 100
  claim result and judge.has_nothing_open()

  early = judge.judge(press.first, range)
  late = judge.judge(press.second, range)
  if early is not none and late is not none { return false }
  attempt = (early else late)?.attempt else return false
  attempt.start == press.first.start and attempt.top == press.first.end
}
