// Estimates a client's one-repetition maximum, from how her speed falls as the load rises.

import ./cord { Speed }
import ./day { Load }
import ./judge { Exercise }

const kilogram = 1000

// A set's load and its best speed.
pub data Best { load_g: Load, speed: Speed }

// The mean speed of a lift that she can only just make.
table speed_at_maximum(exercise: Exercise) -> Speed {
  :squat          => 300
  :bench_press    => 170
  :overhead_press => 190
  :deadlift       => 150
}

// Returns grams. `heaviest_g` is the heaviest load that she lifted in full, and `failed` has the
// loads at which an attempt failed.
pub fn estimate(exercise: Exercise, bests: [Best], heaviest_g: Load, failed: [Load]) -> Int? {
  claim if result is some(grams) {
    grams >= heaviest_g and failed.all(load_g => load_g <= heaviest_g or grams < load_g)
  }

  top = try heaviest_under(Int.max_value(), bests)
  middle = try heaviest_under(top.load_g, bests)
  bottom = try heaviest_under(middle.load_g, bests)
  figure = try load_at(speed_at_maximum(exercise), top, middle, bottom)
  if 2 * figure > 3 * top.load_g { return none }

  // What she really did outranks the line.
  Int(max(keep_under_failures(figure, heaviest_g, failed), heaviest_g))
}

// Returns the fastest best at the heaviest load that's under a limit.
fn heaviest_under(limit_g: Int, bests: [Best]) -> Best? {
  bests.filter(best => best.load_g < limit_g).max_by(best => (best.load_g, best.speed))
}

// Returns the grams at which the least-squares line of speed against load reaches `speed`, rounded
// down to a whole kilogram, or none if it doesn't fall. A line that's nearly level may get there
// very far away, on either side.
fn load_at(speed: Speed, a: Best, b: Best, c: Best) -> i128? {
  claim (result is none) == (covariance(a, b, c) >= 0)
  claim if result is some(grams) {
    grams % 1000 == 0
      and is_as_fast(grams, speed, a, b, c)
      and not is_as_fast(grams + 1000, speed, a, b, c)
  }

  // The line goes through the mean of the points, and its slope is -fall / spread. Nothing is
  // divided until the end, so that the rounding is exact.
  fall = fall_between(a, b) + fall_between(a, c) + fall_between(b, c)
  spread = spread_between(a, b) + spread_between(a, c) + spread_between(b, c)
  if fall <= 0 { return none }

  total_load = a.load_g + b.load_g + c.load_g
  spare_speed = a.speed + b.speed + c.speed - 3 * speed
  (total_load * fall + spare_speed * spread).floor_div(3 * kilogram * fall) * kilogram
}

fn fall_between(a: Best, b: Best) -> i128 { (a.load_g - b.load_g) * (b.speed - a.speed) }

fn spread_between(a: Best, b: Best) -> i128 { (a.load_g - b.load_g) * (a.load_g - b.load_g) }

fn keep_under_failures(figure: i128, heaviest_g: Load, failed: [Load]) -> i128 {
  too_heavy = failed.filter(load_g => load_g > heaviest_g).min() else return figure
  if figure >= too_heavy { (too_heavy - 1) / kilogram * kilogram } else { figure }
}

// Says that at this load, the least-squares line is at `speed` or above it. That line is the mean
// speed plus covariance / variance for each gram over the mean load.
spec fn is_as_fast(grams: Int, speed: Int, a: Best, b: Best, c: Best) -> Bool {
  (a.speed + b.speed + c.speed - 3 * speed) * variance(a, b, c)
      + (3 * grams - a.load_g - b.load_g - c.load_g) * covariance(a, b, c)
    >= 0
}

// Both of these are nine times the usual figure, to keep them whole.
spec fn covariance(a: Best, b: Best, c: Best) -> Int {
  3 * (a.load_g * a.speed + b.load_g * b.speed + c.load_g * c.speed)
    - (a.load_g + b.load_g + c.load_g) * (a.speed + b.speed + c.speed)
}

spec fn variance(a: Best, b: Best, c: Best) -> Int {
  3 * (a.load_g * a.load_g + b.load_g * b.load_g + c.load_g * c.load_g)
    - (a.load_g + b.load_g + c.load_g) * (a.load_g + b.load_g + c.load_g)
}
