// Chooses the rules that an exercise's strokes are judged by.

import ./attempt { Outcome, Verdict }
import ./cord { Distance, Point }
import ./from_bottom { FromBottom }
import ./from_top { FromTop }
import ./press_rack { PressRack }
import ./stroke { Stroke }

pub type Exercise =
  | squat           // Walked out of a rack, and lowered first.
  | bench_press     // Lifted out of a rack, and lowered first.
  | overhead_press  // Taken from a rack to the shoulders, and lifted first.
  | deadlift        // Or any other lift that starts from rest, such as a row from the floor.

pub type Judge = from_top(FromTop) | from_bottom(FromBottom)

// The device stands where the lifting is done, so its cord slants to the rack. Carrying the bar out
// shortens the cord, which looks like a descent of up to this much.
const walkout_mm = 200
const handoff_mm = 80

pub fn Judge.new(exercise: Exercise) -> Judge {
  match exercise {
    :squat => :from_top(FromTop.new(walkout_mm))
    :bench_press => :from_top(FromTop.new(handoff_mm))
    :overhead_press => :from_bottom(FromBottom.new(PressRack.new()))
    :deadlift => :from_bottom(FromBottom.new(none))
  }
}

// Takes the next stroke, and returns the attempt that it ends, if any.
pub fn Judge.judge(edit self, stroke: Stroke, range: Distance?) -> Verdict? {
  claim if result is some(verdict) { not verdict.is_of_bounce() }
  claim if result is some(verdict) {
    fits_range(verdict.outcome, verdict.attempt.range(), range, self is :from_top(_))
  }

  match edit self {
    :from_top(rules) => rules.judge(stroke, range)
    :from_bottom(rules) => rules.judge(stroke, range)
  }
}

// Ends the attempt that's open, if any, because the bar has been left where it is.
pub fn Judge.abandon(edit self, now: Point, range: Distance?) -> Verdict? {
  claim if result is some(verdict) { not verdict.is_of_bounce() }
  claim if result is some(verdict) {
    fits_range(verdict.outcome, verdict.attempt.range(), range, self is :from_top(_))
  }

  match edit self {
    :from_top(rules) => rules.abandon(now, range)
    :from_bottom(rules) => rules.abandon(now, range)
  }
}

// Says that this is a deadlift's or a press's judge, and that the bar is down after `fall`.
pub spec fn Judge.has_landed(self, fall: Stroke) -> Bool {
  self is :from_bottom(rules) and rules.has_landed(fall)
}

// A lift is full just if it covers 90% of the day's range. One that was lowered first also has to
// get back to the top.
pub spec fn fits_range(outcome: Outcome, rise: Int, range: Distance?, lowers_first: Bool) -> Bool {
  goal = range else return true
  if outcome is :full { 10 * rise >= 9 * goal } else { 10 * rise < 9 * goal or lowers_first }
}
