// Chooses the rules that an exercise's strokes are judged by.

part specs/judge

import ./ascent { Ascent }
import ./attempt { Attempt, Lift, Outcome, Verdict }
import ./cord { Distance, Height, Point }
import ./from_bottom { FromBottom }
import ./from_top { FromTop }
import ./press { Press }
import ./stroke { Stroke }

pub type Exercise =
  | squat           // Walked out of a rack, and lowered first.
  | bench_press     // Lifted out of a rack, and lowered first.
  | overhead_press  // Taken from a rack to the shoulders, and lifted first.
  | deadlift        // Or any other lift that starts from rest, such as a row from the floor.

pub type Judge = from_top(FromTop) | press(Press) | deadlift(FromBottom)

// The device stands where the lifting is done, so its cord slants to the rack. Carrying the bar out
// shortens the cord, which looks like a descent of up to this much.
const walkout_mm = 200
const handoff_mm = 80

pub fn Judge.new(exercise: Exercise) -> Judge {
  match exercise {
    :squat => :from_top(FromTop.new(walkout_mm))
    :bench_press => :from_top(FromTop.new(handoff_mm))
    :overhead_press => :press(Press.new())
    :deadlift => :deadlift(FromBottom.new())
  }
}

// Takes the next stroke, and returns the attempt that it ends, if any.
pub fn Judge.judge(edit self, stroke: Stroke, range: Distance?) -> Verdict? {
  claim if result is some(verdict) { not verdict.is_only_bounce() }
  claim if result is some(verdict) and self is :from_top(_) { verdict.attempt.start.height < -30 }
  claim if result is some(verdict) {
    fits_range(verdict.outcome, verdict.attempt.range(), range, self is :from_top(_))
  }

  claim if result is some(verdict) and (old self).descent_top() is some(top) {
    verdict.outcome is :failed or not is_miss(verdict.attempt, top, range)
  }

  claim every exercise: Exercise {
    if (old self).is_at_rack(exercise) and is_within_reach(exercise, stroke.end.height) {
      result is none and @is_at_rack(exercise)
    }
  }

  claim every lift: Lift {
    if lift.bottom + 20 <= lift.sag_limit < stroke.end.height
        and stroke.start.height >= lift.bottom {
      @has_followed(old self, lift, stroke, result)
    }
  }

  match edit self {
    :from_top(rules) => rules.judge(stroke, range)
    :press(rules) => rules.judge(stroke, range)
    :deadlift(rules) => rules.judge(stroke, range)
  }
}

// Ends the attempt that's open, if any, because the bar has been left where it is.
pub fn Judge.abandon(edit self, now: Point, range: Distance?) -> Verdict? {
  claim if result is some(verdict) { not verdict.is_only_bounce() }
  claim if result is some(verdict) and self is :from_top(_) { verdict.attempt.start.height < -30 }
  claim if result is some(verdict) {
    fits_range(verdict.outcome, verdict.attempt.range(), range, self is :from_top(_))
  }

  claim if result is some(verdict) and (old self).descent_top() is some(top) {
    verdict.outcome is :failed or not is_miss(verdict.attempt, top, range)
  }

  match edit self {
    :from_top(rules) => rules.abandon(now, range)
    :press(rules) => rules.abandon(now, range)
    :deadlift(rules) => rules.abandon(now, range)
  }
}
