// The laws of a deadlift or an overhead press that's dropped. Each is proved of strokes.

part of proved

pub data Bounce { rise: Stroke, fall: Stroke }

// Rules 4 and 17: once a deadlift or a press has been dropped, none of its bounces counts, whatever
// came before. Nor does any leave a trace, so `times_lift_alone` goes on from there.
pub fn bounces_never_count(
  edit judge: Judge,
  range: Distance?,
  lift: Stroke,
  drop: Stroke,
  bounces: [Bounce],
) -> Bool {
  proved require judge is :press(_) | :deadlift(_)
  proved require lift.is_upward()
    and drop.end.height <= min(lift.end.height - 120, drop.start.height)
  proved require every at, bounce in bounces { follows(bounce, fall_before(at, drop, bounces)) }
  claim result and judge.has_landed(fall_before(bounces.size, drop, bounces))

  _ = judge.judge(lift, range)
  _ = judge.judge(drop, range)
  for at, bounce in bounces {
    invariant judge.has_landed(fall_before(at, drop, bounces))

    if judge.judge(bounce.rise, range) is not none { return false }
    if judge.judge(bounce.fall, range) is not none { return false }
  }

  judge.abandon(drop.end, range) is none
}

// The fall that the bounce at this position came from.
spec fn fall_before(at: Int, drop: Stroke, bounces: [Bounce]) -> Stroke {
  bounces.get(at - 1)?.fall else drop
}

// The last bounces are too gentle to be recognized, but they're also too low to be attempts.
spec fn follows(bounce: Bounce, landing: Stroke) -> Bool {
  Bounce { rise, fall } = bounce
  is_back = fall.end.height <= rise.start.height + 20
    or 2 * fall.end.height < rise.start.height + rise.end.height

  (is_only_bounce_after(landing, rise.start, rise.end)
      or 0 < rise.end.height - rise.start.height < 50)
    and is_back
    and not fall.is_upward()
}

// Rule 17: once the bar has landed, whatever is reported of the next lift is measured from its
// stroke alone.
pub fn times_lift_alone(edit judge: Judge, range: Distance?, landing: Stroke, next: Cycle) -> Bool {
  proved require judge.has_landed(landing)
    and next.first.is_upward()
    and not next.second.is_upward()
  claim result

  early = judge.judge(next.first, range)
  late = judge.judge(next.second, range)
  attempt = (early else late)?.attempt else return true
  attempt.start == next.first.start and attempt.top == next.first.end and attempt.longest_stall == 0
}
