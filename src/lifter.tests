// A simulated lifter, whose bar makes the readings that the tests use.

import math { pi }
import random
import ./cord { Point }

pub type Move =
  | to(Int, Int)    // Moves smoothly to a height in mm, over a time in ms.
  | hold(Int)       // Stays still for a time in ms.
  | fall(Int, Int)  // Speeds up all the way to a height, as a dropped bar does.
  | fly(Int, Int)   // Leaves at full speed and slows to a stop, as a bouncing bar does.

pub data Device {
  period_ms: Int = 10,
  noise_mm: Int = 0,
  seed: u64 = 0,
  silent_ms: (Int, Int) = (0, 0),  // It gives no readings between these two times.
}

// It gives 100 readings a second with no noise, so a threshold can be tried to the millimeter.
pub const exact = Device {}

// From the slowest device that's supported to a fast one, with and without noise.
pub const devices: List<Device> = [
  exact,
  Device { period_ms: 40 },
  Device { period_ms: 20, noise_mm: 2, seed: 1 },
  Device { period_ms: 2, noise_mm: 2, seed: 2 },
  Device { period_ms: 40, noise_mm: 2, seed: 3 },
]

// Any device that's supported.
pub fn any_device(edit rng: random.Rng) -> Device {
  Device { period_ms: rng.between(2, 40), noise_mm: rng.below(3), seed: rng.next() }
}

// Returns what a device measures of these moves, which begin at height 0 and time 0.
pub fn perform(moves: [Move], device: Device = exact) -> List<Point> {
  var rng = random.new(device.seed), points = List<Point>()
  var from = 0, began = 0, now = device.period_ms
  for move in moves {
    (target, duration) = match move {
      :to(height, ms) | :fall(height, ms) | :fly(height, ms) => (height, ms)
      :hold(ms) => (from, ms)
    }

    while now <= began + duration {
      moved = F64(target - from) * progress(move, F64(now - began) / F64(duration))
      height = from + (moved.round().to_int() else panic("a move is finite"))
      noise = rng.between(-device.noise_mm, device.noise_mm)
      is_silent = device.silent_ms.0 < now < device.silent_ms.1
      if not is_silent {
        points.push(Point { time: now * 1000, height: height + noise })
      }

      now += device.period_ms
    }

    (from, began) = (target, began + duration)
  }

  points
}

fn progress(move: Move, time: F64) -> F64 {
  match move {
    :to(_, _) | :hold(_) => (1.0 - (pi * time).cos()) / 2.0
    :fall(_, _) => time * time
    :fly(_, _) => time * (2.0 - time)
  }
}

pub fn is_near(value: Int, wanted: Int, tolerance: Int) -> Bool {
  (value - wanted).abs() <= tolerance
}
