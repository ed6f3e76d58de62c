// The laws of a squat or bench press that fails. Each is proved of strokes.

part of proved

// A lift that goes on through any `efforts`, gets no higher than `highest`, and then sinks back.
pub data Miss { rise: Stroke, efforts: List<Stroke>, sinking: Stroke, highest: Height }

// Rule 16: a squat or bench press that sticks and sinks back is reported as failed, however it
// struggles on the way. `rescue_never_counts` goes on from there.
pub fn reports_miss(edit judge: Judge, range: Distance?, top: Height, miss: Miss) -> Bool {
  proved require judge.descent_top() == top and judge.descent() is not none
  proved require is_settled(judge.descent(), miss.rise.start.time)
    or miss.rise.end.time - miss.rise.start.time > 350_000
  proved require miss.is_short_of(top, range) and miss.is_stuck_below(top)
  proved require every effort in miss.efforts { miss.goes_on_through(effort) }
  proved require miss.is_ended_by_sinking() and miss.sinks_late(miss.sinking)
  claim result

  if judge.judge(miss.rise, range) is not none { return false }
  for effort in miss.efforts {
    invariant judge.descent_top() == top
      and judge.rising() is some(ascent)
      and miss.is_seen_as(ascent)

    if judge.judge(effort, range) is not none { return false }
  }

  Verdict { attempt, outcome } = judge.judge(miss.sinking, range) else return false
  outcome is :failed and attempt.start == miss.rise.start
}

// Says that it rose 50 mm at once, but under 85% of the way up and under 90% of the day's range.
spec fn Miss.is_short_of(self, top: Int, range: Distance?) -> Bool {
  bottom = @rise.start.height
  bottom < -30
    and bottom + 50 <= @rise.end.height <= @highest
    and 100 * (@highest - bottom) < 85 * (top - bottom)
    and not (range is some(goal) and 10 * (@highest - bottom) >= 9 * goal)
}

// A lift that gets three quarters of the way up, and turns straight back, may be a partial.
spec fn Miss.is_stuck_below(self, top: Int) -> Bool {
  bottom = @rise.start.height
  hung_from = @sinking.start.time - 400_000
  @highest - bottom < (top - bottom) * 3 / 4
    or (@rise.end.time <= hung_from
      and every effort in @efforts { not effort.is_upward() or effort.end.time <= hung_from })
}

// Says that a later stroke is a further rise, a wobble or a sag.
spec fn Miss.goes_on_through(self, effort: Stroke) -> Bool {
  to = effort.end.height
  effort.end.time >= @rise.end.time
    and max(@rise.start.height + 20, @highest - 100) < to <= @highest
    and (effort.is_upward() or to >= @highest - 20 or @sinks_late(effort))
}

// Says that the last lowering is more than a sag.
spec fn Miss.is_ended_by_sinking(self) -> Bool {
  @sinking.end.height <= max(@rise.start.height + 20, @rise.end.height - 100)
}

// Says that a lowering began 0.75 s or more after the rise, even if 10 mm of it went unseen.
spec fn Miss.sinks_late(self, lowering: Stroke) -> Bool {
  Stroke { start, end, .. } = lowering
  fall = start.height - end.height
  fall >= 10
    and end.time >= start.time
    and start.time - (end.time - start.time) / fall * 10 >= @rise.start.time + 750_000
}

// Says that the judge has followed this miss so far, and hasn't seen it sink too soon.
spec fn Miss.is_seen_as(self, ascent: Ascent) -> Bool {
  open = ascent.attempt
  open.start == @rise.start
    and @rise.end.height <= open.top.height <= @highest
    and (open.top == @rise.end
      or @efforts.any(effort => effort.is_upward() and effort.end == open.top))
    and open.top.time >= @rise.end.time
    and (is_settled(open.descent, @rise.start.time) or @rise.end.time - @rise.start.time > 350_000)
    and not (ascent.sank_us is some(time) and time < open.start.time + 750_000)
}

// The bar makes a stroke, or is left where it is.
pub type Event = moved(Stroke) | left(Point)

// Rule 8: when the day's range is known, bringing the bar up after a failed squat or bench press
// isn't a repetition, however many tries came between, and however it stalls and sags. Returns none
// if `failure` doesn't end a failed lift from `bottom`.
pub fn rescue_never_counts(
  edit judge: Judge,
  range: Distance,
  top: Height,
  bottom: Height,
  failure: Event,
  tries: [Event],
  rescue: [Stroke],
) -> Bool? {
  proved require judge.descent_top() == top
  proved require every event in tries { falls_short(event, top, bottom, range) }
  proved require every at, stroke in rescue {
    every earlier in rescue[..at] { stroke.end.height > earlier.end.height - 100 }
  }

  claim result != false

  Verdict { attempt, outcome } = try verdict_on(edit judge, failure, range)
  if outcome is not :failed or attempt.start.height != bottom { return none }

  for event in tries {
    invariant judge.descent_top() == top and judge.awaits_rescue(bottom)

    if verdict_on(edit judge, event, range) is not none { return false }
  }

  for at, stroke in rescue {
    invariant every later in rescue[at..] { judge.is_in_rescue_at(later.end.height) }

    if judge.judge(stroke, range) is not none { return false }
  }

  true
}

fn verdict_on(edit judge: Judge, event: Event, range: Distance) -> Verdict? {
  match event {
    :moved(stroke) => judge.judge(stroke, range)
    :left(now) => judge.abandon(now, range)
  }
}

// Says that a rise ends over 30 mm below both the top and the hooks, and under 90% of the day's
// range above the failed lift's bottom. The bar may be lowered or left anywhere.
spec fn falls_short(event: Event, top: Int, bottom: Int, range: Int) -> Bool {
  :moved(stroke) = event else return true
  to = stroke.end.height
  not stroke.is_upward() or (to < top - 30 and to < -30 and 10 * (to - bottom) < 9 * range)
}
