// Keeps the day's sets, and says what the trainer is told about them.

import ./cord { Speed }
import ./fatigue { Percent, loss, percent_slower }
import ./report { Repetition, Summary, best_speed }

// The grams on the bar.
pub type Load = Int where 1000 <= it <= 1_000_000

// All that's kept of a set. The rest is worked out when it's read, so a load can be corrected.
pub data SetLog { load_g: Load? = none, reported: List<Repetition> = [] }

fn SetLog.best(self) -> Speed? { best_speed(@reported) }

// One of the day's sets.
pub data SetReport {
  load_g: Load?,  // There is none until it's given.
  summary: Summary,

  // How much slower its best was than the fastest best among the earlier sets of exactly its load.
  // There is none without a load, a best and such an earlier best.
  speed_loss_percent: Percent?,
  is_tired: Bool,  // That loss has reached the setup's limit.
}

// Describes the set that comes after `earlier`.
pub fn SetReport.new(set: SetLog, earlier: [SetLog], loss_limit: Int) -> SetReport {
  claim result.is_rightly_compared(set, earlier, loss_limit)

  lost = set.loss_from(earlier)
  SetReport {
    load_g: set.load_g,
    summary: Summary.new(set.reported, loss_limit),
    speed_loss_percent: lost,
    is_tired: lost is some(percent) and percent >= loss_limit,
  }
}

fn SetLog.loss_from(self, earlier: [SetLog]) -> Percent? {
  fastest = try fastest_at(try @load_g, earlier)
  loss(try @best(), fastest)
}

fn fastest_at(load_g: Load, sets: [SetLog]) -> Speed? {
  sets.filter_map(set => if set.load_g == load_g { set.best() } else { none }).max()
}

// Says that a set's loss is its summary's best's, from the fastest at its load in the earlier sets,
// and that it's marked as tired just when that loss reaches the limit.
pub spec fn SetReport.is_rightly_compared(
  self,
  set: SetLog,
  earlier: [SetLog],
  limit: Int,
) -> Bool {
  has_no_loss = @speed_loss_percent is none and not @is_tired
  load_g = set.load_g else return has_no_loss
  best = @summary.slowdown?.best_speed_mm_s else return has_no_loss
  if not has_best_at(load_g, earlier) { return has_no_loss }

  lost = @speed_loss_percent else return false
  @is_tired == (lost >= limit) and any fastest: Speed {
    is_fastest_at(load_g, fastest, earlier) and lost == percent_slower(best, fastest)
  }
}

spec fn has_best_at(load_g: Int, sets: [SetLog]) -> Bool {
  any set in sets {
    set.load_g == load_g and set.reported.any(rep => rep.is_compared())
  }
}

// Says that of all the repetitions at this load that are compared, the fastest had this speed.
spec fn is_fastest_at(load_g: Int, speed: Int, sets: [SetLog]) -> Bool {
  (any set in sets {
    set.load_g == load_g
      and set.reported.any(rep => rep.is_compared() and rep.mean_speed_mm_s == speed)
  })
    and every set in sets {
      set.load_g != load_g
        or set.reported.all(rep => not rep.is_compared() or rep.mean_speed_mm_s <= speed)
    }
}
