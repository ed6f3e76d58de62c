// The law of a set that has nothing but clean lifts, in any exercise. It's proved of strokes.

part of proved

// A lowering and then a lift, for a squat or a bench press, and otherwise the reverse.
pub data Cycle { first: Stroke, second: Stroke }

// Rules 1, 7 and 9: however the bar left the rack, each clean lift afterward is reported once, and
// is measured alone. One that runs on into racking may be measured only as far as where its descent
// began.
pub fn counts_each_lift(
  exercise: Exercise,
  range: Distance?,
  floor: Height,
  handling: [Stroke],
  cycles: [Cycle],
) -> Bool {
  proved require every at, stroke in handling { is_handling(exercise, floor, at, stroke) }
  proved require exercise is not :overhead_press or not handling.is_empty()
  proved require every cycle in cycles { is_clean(exercise, cycle) }
  proved require every at in 1..cycles.size { is_whole_descent(cycles[at - 1], cycles[at], range) }
  claim result

  var judge = Judge.new(exercise)
  for at, stroke in handling {
    invariant judge.awaits_clean_lift(exercise)
    invariant exercise is :deadlift or judge.is_at_rack(exercise)
    invariant at > 0 or exercise is not :overhead_press or judge.is_on_hooks()
    invariant if judge.low_rise_from() is some(from) { floor <= from < floor + 50 }

    if judge.judge(stroke, range) is not none { return false }
  }

  for at, cycle in cycles {
    invariant judge.awaits_clean_lift(exercise)
    invariant if judge.lockout() is some(lockout) {
      at > 0 and lockout <= cycles[at - 1].second.end.height
    }

    early = judge.judge(cycle.first, range)

    // A clean descent sets the top, so a lift that's cut there still covers it.
    prove if judge.descent_top() is some(top) { early is none and top == cycle.first.start.height }
    late = judge.judge(cycle.second, range)
    if early is not none and late is not none { return false }
    attempt = (early else late)?.attempt else return false
    lift = if cycle.first.is_upward() { cycle.first } else { cycle.second }
    if attempt.start != lift.start or attempt.longest_stall > 0 { return false }
    is_cut_at_top = runs_on(cycle) and attempt.top.height == cycle.first.start.height
    if attempt.top != lift.end and not is_cut_at_top { return false }
  }

  true
}

// Says that a squat or bench press rises by over a ninth beyond its descent, as into racking.
fn runs_on(cycle: Cycle) -> Bool {
  not cycle.first.is_upward() and 9 * cycle.second.distance() > 10 * cycle.first.distance()
}

// A press's first rise may go to any height, and its later ones to README.md's limit of 18 cm.
spec fn is_handling(exercise: Exercise, floor: Int, at: Int, stroke: Stroke) -> Bool {
  (from, to) = (stroke.start.height, stroke.end.height)
  match exercise {
    :squat | :bench_press => is_within_reach(exercise, to)
    :overhead_press if at == 0 => from.abs() <= 30 and to > from
    :overhead_press => to < from or (from >= -30 and to <= 180)
    :deadlift => to <= from or (from >= floor and to < floor + 50)
  }
}

// A clean lift is one stroke, which takes longer than a bounce could.
spec fn is_clean(exercise: Exercise, cycle: Cycle) -> Bool {
  Cycle { first, second } = cycle
  (from, turn, to) = (first.start.height, first.end.height, second.end.height)
  lift = if exercise is :squat | :bench_press { second } else { first }
  if second.start.height != turn or lift.end.time - lift.start.time <= 350_000 { return false }

  match exercise {
    :squat | :bench_press => from - turn >= 100
      and turn < -200
      and min(from, to) >= -100
      and 10 * (to - turn) >= 9 * (from - turn)
    :overhead_press => min(from, to) > 30 and turn - from > 300 and (to - from).abs() < 35
    :deadlift => turn - from >= 50 and to - from <= 20
  }
}

// A short lowering from below where the last lift ended may be only the rest of a descent.
spec fn is_whole_descent(last: Cycle, cycle: Cycle, range: Distance?) -> Bool {
  (from, turn) = (cycle.first.start.height, cycle.first.end.height)
  turn > from or from >= last.second.end.height or 10 * (from - turn) >= 9 * (range else 0)
}
