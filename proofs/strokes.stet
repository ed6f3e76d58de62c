// The rules that are proved of a run of strokes, as the judge is given them.

part of proved

pub data Bounce { rise: Stroke, fall: Stroke }

// Rules 4 and 17: once a deadlift or a press has been dropped, none of its bounces counts, whatever
// came before. Nor does any leave a trace, so `times_lift_alone` goes on from there.
pub fn bounces_never_count(
  edit judge: Judge,
  range: Distance?,
  lift: Stroke,
  drop: Stroke,
  bounces: [Bounce],
) -> Bool {
  proved require judge is :press(_) | :deadlift(_)
  proved require lift.is_upward()
    and drop.end.height <= min(lift.end.height - 120, drop.start.height)
  proved require every at, bounce in bounces { follows(bounce, fall_before(at, drop, bounces)) }
  claim result and judge.has_landed(fall_before(bounces.size, drop, bounces))

  _ = judge.judge(lift, range)
  _ = judge.judge(drop, range)
  for at, bounce in bounces {
    invariant judge.has_landed(fall_before(at, drop, bounces))

    if judge.judge(bounce.rise, range) is not none { return false }
    if judge.judge(bounce.fall, range) is not none { return false }
  }

  judge.abandon(drop.end, range) is none
}

spec fn fall_before(at: Int, drop: Stroke, bounces: [Bounce]) -> Stroke {
  bounces.get(at - 1)?.fall else drop
}

// The last bounces are too gentle to be recognized, but they're also too low to be attempts.
spec fn follows(bounce: Bounce, landing: Stroke) -> Bool {
  Bounce { rise, fall } = bounce
  is_back = fall.end.height <= rise.start.height + 20
    or 2 * fall.end.height < rise.start.height + rise.end.height

  (is_only_bounce_after(landing, rise.start, rise.end)
      or 0 < rise.end.height - rise.start.height < 50)
    and is_back
    and not fall.is_upward()
}

// Rule 17: once the bar has landed, whatever is reported of the next lift is measured from its
// stroke alone.
pub fn times_lift_alone(edit judge: Judge, range: Distance?, landing: Stroke, next: Cycle) -> Bool {
  proved require judge.has_landed(landing)
    and next.first.is_upward()
    and not next.second.is_upward()
  claim result

  early = judge.judge(next.first, range)
  late = judge.judge(next.second, range)
  attempt = (early else late)?.attempt else return true
  attempt.start == next.first.start and attempt.top == next.first.end and attempt.longest_stall == 0
}

// A lowering and then a lift, for a squat or a bench press, and otherwise the reverse.
pub data Cycle { first: Stroke, second: Stroke }

// Rules 1, 7 and 9: however the bar left the rack, each clean lift afterward is reported once, and
// is measured alone. One that runs on into racking may be measured only as far as where its descent
// began.
pub fn counts_each_lift(
  exercise: Exercise,
  range: Distance?,
  floor: Height,
  handling: [Stroke],
  cycles: [Cycle],
) -> Bool {
  proved require every at, stroke in handling { is_handling(exercise, floor, at, stroke) }
  proved require exercise is not :overhead_press or not handling.is_empty()
  proved require every cycle in cycles { is_clean(exercise, cycle) }
  proved require every at in 1..cycles.size { is_whole_descent(cycles[at - 1], cycles[at], range) }
  claim result

  var judge = Judge.new(exercise)
  for at, stroke in handling {
    invariant judge.awaits_clean_lift(exercise)
    invariant exercise is :deadlift or judge.is_at_rack(exercise)
    invariant at > 0 or exercise is not :overhead_press or judge.is_on_hooks()
    invariant if judge.low_rise_from() is some(from) { floor <= from < floor + 50 }

    if judge.judge(stroke, range) is not none { return false }
  }

  for at, cycle in cycles {
    invariant judge.awaits_clean_lift(exercise)
    invariant if judge.lockout() is some(lockout) {
      at > 0 and lockout <= cycles[at - 1].second.end.height
    }

    early = judge.judge(cycle.first, range)

    // A clean descent sets the top, so a lift that's cut there still covers it.
    prove if judge.descent_top() is some(top) { early is none and top == cycle.first.start.height }
    late = judge.judge(cycle.second, range)
    if early is not none and late is not none { return false }
    attempt = (early else late)?.attempt else return false
    lift = if cycle.first.is_upward() { cycle.first } else { cycle.second }
    if attempt.start != lift.start or attempt.longest_stall > 0 { return false }
    is_cut_at_top = runs_on(cycle) and attempt.top.height == cycle.first.start.height
    if attempt.top != lift.end and not is_cut_at_top { return false }
  }

  true
}

// Says that a squat or bench press rises by over a ninth beyond its descent, as into racking.
fn runs_on(cycle: Cycle) -> Bool {
  not cycle.first.is_upward() and 9 * cycle.second.distance() > 10 * cycle.first.distance()
}

// A press's first rise may go to any height, and its later ones to README.md's limit of 18 cm.
spec fn is_handling(exercise: Exercise, floor: Int, at: Int, stroke: Stroke) -> Bool {
  (from, to) = (stroke.start.height, stroke.end.height)
  match exercise {
    :squat | :bench_press => is_within_reach(exercise, to)
    :overhead_press if at == 0 => from.abs() <= 30 and to > from
    :overhead_press => to < from or (from >= -30 and to <= 180)
    :deadlift => to <= from or (from >= floor and to < floor + 50)
  }
}

// A clean lift is one stroke, which takes longer than a bounce could.
spec fn is_clean(exercise: Exercise, cycle: Cycle) -> Bool {
  Cycle { first, second } = cycle
  (from, turn, to) = (first.start.height, first.end.height, second.end.height)
  lift = if exercise is :squat | :bench_press { second } else { first }
  if second.start.height != turn or lift.end.time - lift.start.time <= 350_000 { return false }

  match exercise {
    :squat | :bench_press => from - turn >= 100
      and turn < -200
      and min(from, to) >= -100
      and 10 * (to - turn) >= 9 * (from - turn)
    :overhead_press => min(from, to) > 30 and turn - from > 300 and (to - from).abs() < 35
    :deadlift => turn - from >= 50 and to - from <= 20
  }
}

// A short lowering from below where the last lift ended may be only the rest of a descent.
spec fn is_whole_descent(last: Cycle, cycle: Cycle, range: Distance?) -> Bool {
  (from, turn) = (cycle.first.start.height, cycle.first.end.height)
  turn > from or from >= last.second.end.height or 10 * (from - turn) >= 9 * (range else 0)
}

// Rule 7: a long rise from below the hooks is reported once, whatever came before and wherever it's
// lowered.
pub fn counts_press_from_below(edit judge: Judge, range: Distance?, press: Cycle) -> Bool {
  spec from = press.first.start.height
  spec turn = press.first.end.height

  proved require judge is :press(_) | :deadlift(_) and judge.has_nothing_open()
  proved require from < -30 and turn > 200 and turn - from > 300
  proved require press.first.end.time - press.first.start.time > 350_000
  proved require press.second.start.height == turn and press.second.end.height <= turn - 100
  claim result and judge.has_nothing_open()

  early = judge.judge(press.first, range)
  late = judge.judge(press.second, range)
  if early is not none and late is not none { return false }
  attempt = (early else late)?.attempt else return false
  attempt.start == press.first.start and attempt.top == press.first.end
}

// A lift that goes on through any `efforts`, gets no higher than `highest`, and then sinks back.
pub data Miss { rise: Stroke, efforts: List<Stroke>, sinking: Stroke, highest: Height }

// Rule 16: a squat or bench press that sticks and sinks back is reported as failed, however it
// struggles on the way. `rescue_never_counts` goes on from there.
pub fn reports_miss(edit judge: Judge, range: Distance?, top: Height, miss: Miss) -> Bool {
  proved require judge.descent_top() == top and judge.descent() is not none
  proved require is_settled(judge.descent(), miss.rise.start.time)
    or miss.rise.end.time - miss.rise.start.time > 350_000
  proved require miss.is_short_of(top, range) and miss.is_stuck_below(top)
  proved require every effort in miss.efforts { miss.goes_on_through(effort) }
  proved require miss.is_ended_by_sinking() and miss.sinks_late(miss.sinking)
  claim result

  if judge.judge(miss.rise, range) is not none { return false }
  for effort in miss.efforts {
    invariant judge.descent_top() == top
      and judge.rising() is some(ascent)
      and miss.is_seen_as(ascent)

    if judge.judge(effort, range) is not none { return false }
  }

  Verdict { attempt, outcome } = judge.judge(miss.sinking, range) else return false
  outcome is :failed and attempt.start == miss.rise.start
}

// Says that it rose 50 mm at once, but under 85% of the way up and under 90% of the day's range.
spec fn Miss.is_short_of(self, top: Int, range: Distance?) -> Bool {
  bottom = @rise.start.height
  bottom < -30
    and bottom + 50 <= @rise.end.height <= @highest
    and 100 * (@highest - bottom) < 85 * (top - bottom)
    and not (range is some(goal) and 10 * (@highest - bottom) >= 9 * goal)
}

// A lift that gets three quarters of the way up, and turns straight back, may be a partial.
spec fn Miss.is_stuck_below(self, top: Int) -> Bool {
  bottom = @rise.start.height
  hung_from = @sinking.start.time - 400_000
  @highest - bottom < (top - bottom) * 3 / 4
    or (@rise.end.time <= hung_from
      and every effort in @efforts { not effort.is_upward() or effort.end.time <= hung_from })
}

// Says that a later stroke is a further rise, a wobble or a sag.
spec fn Miss.goes_on_through(self, effort: Stroke) -> Bool {
  to = effort.end.height
  effort.end.time >= @rise.end.time
    and max(@rise.start.height + 20, @highest - 100) < to <= @highest
    and (effort.is_upward() or to >= @highest - 20 or @sinks_late(effort))
}

spec fn Miss.is_ended_by_sinking(self) -> Bool {
  @sinking.end.height <= max(@rise.start.height + 20, @rise.end.height - 100)
}

// Says that a lowering began 0.75 s or more after the rise, even if 10 mm of it went unseen.
spec fn Miss.sinks_late(self, lowering: Stroke) -> Bool {
  Stroke { start, end, .. } = lowering
  fall = start.height - end.height
  fall >= 10
    and end.time >= start.time
    and start.time - (end.time - start.time) / fall * 10 >= @rise.start.time + 750_000
}

spec fn Miss.is_seen_as(self, ascent: Ascent) -> Bool {
  open = ascent.attempt
  open.start == @rise.start
    and @rise.end.height <= open.top.height <= @highest
    and (open.top == @rise.end
      or @efforts.any(effort => effort.is_upward() and effort.end == open.top))
    and open.top.time >= @rise.end.time
    and (is_settled(open.descent, @rise.start.time) or @rise.end.time - @rise.start.time > 350_000)
    and not (ascent.sank_us is some(time) and time < open.start.time + 750_000)
}

// The bar makes a stroke, or is left where it is.
pub type Event = moved(Stroke) | left(Point)

// Rule 8: when the day's range is known, bringing the bar up after a failed squat or bench press
// isn't a repetition, however many tries came between, and however it stalls and sags. Returns none
// if `failure` doesn't end a failed lift from `bottom`.
pub fn rescue_never_counts(
  edit judge: Judge,
  range: Distance,
  top: Height,
  bottom: Height,
  failure: Event,
  tries: [Event],
  rescue: [Stroke],
) -> Bool? {
  proved require judge.descent_top() == top
  proved require every event in tries { falls_short(event, top, bottom, range) }
  proved require every at, stroke in rescue {
    every earlier in rescue[..at] { stroke.end.height > earlier.end.height - 100 }
  }

  claim result != false

  Verdict { attempt, outcome } = try verdict_on(edit judge, failure, range)
  if outcome is not :failed or attempt.start.height != bottom { return none }

  for event in tries {
    invariant judge.descent_top() == top and judge.awaits_rescue(bottom)

    if verdict_on(edit judge, event, range) is not none { return false }
  }

  for at, stroke in rescue {
    invariant every later in rescue[at..] { judge.is_in_rescue_at(later.end.height) }

    if judge.judge(stroke, range) is not none { return false }
  }

  true
}

fn verdict_on(edit judge: Judge, event: Event, range: Distance) -> Verdict? {
  match event {
    :moved(stroke) => judge.judge(stroke, range)
    :left(now) => judge.abandon(now, range)
  }
}

// Says that a rise ends over 30 mm below both the top and the hooks, and under 90% of the day's
// range above the failed lift's bottom. The bar may be lowered or left anywhere.
spec fn falls_short(event: Event, top: Int, bottom: Int, range: Int) -> Bool {
  :moved(stroke) = event else return true
  to = stroke.end.height
  not stroke.is_upward() or (to < top - 30 and to < -30 and 10 * (to - bottom) < 9 * range)
}

// Rule 1: lifting a press's bar to README.md's limit and lowering it to the hooks is never
// reported.
pub fn racking_never_counts(
  edit judge: Judge,
  range: Distance?,
  rise: Stroke,
  lowering: Stroke,
) -> Bool {
  proved require judge is :press(_) and judge.has_nothing_open()
  proved require rise.start.height < rise.end.height <= 180
  proved require not lowering.is_upward() and lowering.end.height.abs() <= 30
  claim result

  judge.judge(rise, range) is none and judge.judge(lowering, range) is none
}

// Rule 1: once the shoulders are known, a bar that rests on the hooks is unracked afresh, to any
// height.
pub fn later_unracking_never_counts(
  edit judge: Judge,
  range: Distance?,
  racking: Stroke,
  rise: Stroke,
) -> Bool {
  proved require judge.has_nothing_open() and judge.has_shoulders_clear_of(rise.start.height)
  proved require racking.start.height > 30 and racking.end.height.abs() <= 30
  proved require rise.start.time - racking.end.time >= 750_000
  proved require rise.start.height.abs() <= 30 and rise.is_upward()
  claim result and judge.has_nothing_open()

  judge.judge(racking, range) is none and judge.judge(rise, range) is none
}
