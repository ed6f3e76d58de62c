// Compares a set's later speeds with its best one.

import ./cord { Speed }

pub type Percent = Int where 0 <= it <= 100

// A repetition's number and its mean speed.
pub data Timed { number: Int, speed: Speed }

// How the full repetitions after a set's fastest compare with it.
pub data Slowdown {
  best_number: Int,  // The fastest full repetition, or the first of several that tie.
  best_speed_mm_s: Speed,
  later_count: Int,        // How many full repetitions came after it.
  mean_loss_percent: Int,  // How much slower those were on average, or 0 if there were none.
  last_speed_mm_s: Speed,
  last_loss_percent: Percent,
  tired_from: Int?,  // The number of the first later one whose loss reached the setup's limit.
}

// Returns none if there's nothing to compare.
pub fn slowdown(lifts: [Timed], limit: Int) -> Slowdown? {
  claim (result is none) == lifts.is_empty()
  claim if result is some(found) {
    lifts.has(Timed { number: found.best_number, speed: found.best_speed_mm_s })
      and lifts.all(lift => lift.speed <= found.best_speed_mm_s)
      and found.last_loss_percent == loss(lifts[lifts.size - 1].speed, found.best_speed_mm_s)
  }

  claim if result is some(found) {
    any best_at in 0..lifts.size { found.is_of(lifts, best_at, limit) }
  }

  best_at = try lifts.find_min_by(lift => -lift.speed)
  best = lifts[best_at]
  last = lifts[lifts.size - 1]
  later = lifts[best_at + 1..]
  losses = later.map(lift => loss(lift.speed, best.speed))

  Slowdown {
    best_number: best.number,
    best_speed_mm_s: best.speed,
    later_count: later.size,
    mean_loss_percent: if losses.is_empty() { 0 } else { losses.sum() / losses.size },
    last_speed_mm_s: last.speed,
    last_loss_percent: loss(last.speed, best.speed),
    tired_from: later.first_where(lift => loss(lift.speed, best.speed) >= limit)?.number,
  }
}

// How much slower a speed is than the best. It's rounded down, so a limit is never reached early.
pub fn loss(speed: Speed, best: Speed) -> Percent {
  claim result == percent_slower(speed, best)
  claim if speed >= best { result == 0 }
  claim if speed < best { result * best <= 100 * (best - speed) < (result + 1) * best }

  if speed >= best { 0 } else { (best - speed) * 100 / best }
}

pub spec fn percent_slower(speed: Int, best: Int) -> Int {
  if 0 <= speed < best { 100 * (best - speed) / best } else { 0 }
}

// Says that this is the slowdown of `lifts`, and that the first of their fastest is at `best_at`.
pub spec fn Slowdown.is_of(self, lifts: [Timed], best_at: Int, limit: Int) -> Bool {
  best = lifts.get(best_at) else return false
  later = lifts[best_at + 1..]
  total_loss = later.sum(lift => percent_slower(lift.speed, best.speed))
  first_tired = later.first_where(lift => percent_slower(lift.speed, best.speed) >= limit)

  @best_number == best.number
    and @best_speed_mm_s == best.speed
    and lifts[..best_at].all(lift => lift.speed < best.speed)
    and lifts.all(lift => lift.speed <= best.speed)
    and @later_count == later.size
    and @mean_loss_percent == total_loss / max(later.size, 1)
    and @last_speed_mm_s == lifts[lifts.size - 1].speed
    and @last_loss_percent == percent_slower(@last_speed_mm_s, best.speed)
    and @tired_from == first_tired?.number
}
