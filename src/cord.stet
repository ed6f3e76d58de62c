// Checks the device's readings, and turns them into heights of the bar.

import ./refusal { Refusal }

// Ten meters is longer than any measuring cord, so a greater length is the device's error.
export const max_length_mm = 10_000

// This leaves room for any clock that counts microseconds, including one that began in 1970.
export const max_time_us = 1_000_000_000_000_000_000

pub const second = 1_000_000
pub const millisecond = 1000

// A time or a duration, in microseconds.
pub type Micros = Int where 0 <= it <= max_time_us

// Millimeters above the place where the bar rested when the set began.
pub type Height = Int where -max_length_mm <= it <= max_length_mm

// A bar in the rack may be this far from height 0, since it can roll on the hooks.
pub const hooks_mm = 30

// Millimeters between two heights.
pub type Distance = Int where 0 <= it <= 2 * max_length_mm

// Millimeters a second.
pub type Speed = Int where 0 <= it <= 2 * max_length_mm * second

type Length = Int where 0 <= it <= max_length_mm

// How much cord was out, and when.
pub data Reading { time_us: Int, length_mm: Int }

// Where the device is. Lifting pulls cord out of one that's below the bar.
pub type Mount = below | above

pub data Point { time: Micros, height: Height }

pub fn Point.distance_to(self, other: Point) -> Distance { (other.height - @height).abs() }

pub fn Point.time_to(self, other: Point) -> Micros { (other.time - @time).abs() }

// The mean speed between two points. No movement takes less than one tick of the clock.
pub fn speed(from: Point, to: Point) -> Speed {
  from.distance_to(to) * second / max(from.time_to(to), 1)
}

// A bar that's dropped from overhead lands at about 7 m/s.
const max_speed = 10_000

// From one reading to the next, a bar's mean speed may gain a sudden jolt and what 3 g would add.
const jolt_speed = 1000
const speed_gain_per_millisecond = 15

// A coarse or noisy device may step this far between readings, however close together they are.
const max_jitter_mm = 20

// A time that's further ahead is the device's error. If it were taken, the good readings after it
// would all be out of order.
const max_silence = 60 * second

pub type Cord {
  mount: Mount,
  rest_length: Length,
  pub readonly latest: Point,

  // The speeds into the last two readings. One alone may span a bounce, and so be near zero.
  recent_speeds: (Speed, Speed) = (0, 0),
}

// Begins with a reading of the bar at rest, which becomes height 0.
pub fn Cord.new(mount: Mount, at_rest: Reading) -> Cord fails Refusal {
  (time, rest_length) = in_range(at_rest)
  Cord { mount, rest_length, latest: Point { time, height: 0 } }
}

pub fn Cord.locate(edit self, reading: Reading) -> Point fails Refusal {
  // A sound reading is never refused, if the bar has moved at up to 1 m/s for up to 60 s.
  claim if old @latest.time < reading.time_us <= max_time_us and 0 <= reading.length_mm <= 10_000 {
    moved = (@height_of(reading) - old @latest.height).abs()
    if 1000 * moved <= reading.time_us - old @latest.time <= 60_000_000 { succeeds }
  }

  claim if succeeds {
    result.time == reading.time_us
      and result.time > old @latest.time
      and result.height == @height_of(reading)
      and 0 <= reading.length_mm <= 10_000
  }

  (time, length) = in_range(reading)
  if time <= @latest.time { fail :out_of_order }
  if time - @latest.time > max_silence { fail :too_late }

  height = match @mount {
    :below => length - @rest_length
    :above => @rest_length - length
  }

  point = Point { time, height }
  if not @could_reach(point) { fail :too_fast }

  @recent_speeds = (@recent_speeds.1, speed(@latest, point))
  @latest = point
  point
}

fn Cord.could_reach(self, point: Point) -> Bool {
  elapsed_ms = @latest.time_to(point) / millisecond
  if elapsed_ms >= 2000 { return true }  // That's time enough to get anywhere.

  gain = jolt_speed + elapsed_ms * speed_gain_per_millisecond
  fastest = min(max(@recent_speeds.0, @recent_speeds.1) + gain, max_speed)
  @latest.distance_to(point) <= max_jitter_mm + elapsed_ms * fastest / 1000
}

pub spec fn Cord.height_of(self, reading: Reading) -> Int {
  (reading.length_mm - @rest_length) * if @mount is :below { 1 } else { -1 }
}

pub spec fn Cord.is_zeroed_at(self, mount: Mount, at_rest: Reading) -> Bool {
  @mount == mount and @rest_length == at_rest.length_mm
}

pub spec fn Cord.last_reading(self) -> Reading {
  length_mm = @rest_length + if @mount is :below { @latest.height } else { -@latest.height }
  Reading { time_us: @latest.time, length_mm }
}

pub spec fn Reading.is_in_range(self) -> Bool {
  0 <= @time_us <= 1_000_000_000_000_000_000 and 0 <= @length_mm <= 10_000
}

// Says that a reading is up to 60 s after the last, and needs no more than 10 m/s, allowing 20 mm.
pub spec fn Reading.could_follow(self, last: Reading) -> Bool {
  @is_in_range()
    and 0 < @time_us - last.time_us <= 60_000_000
    and 100 * ((@length_mm - last.length_mm).abs() - 20) <= @time_us - last.time_us
}

// Says that it's up to 60 s after the last, and needs no more than 1 m/s, allowing 20 mm.
pub spec fn Reading.is_sound_after(self, last: Reading) -> Bool {
  @is_in_range()
    and 0 < @time_us - last.time_us <= 60_000_000
    and 1000 * ((@length_mm - last.length_mm).abs() - 20) <= @time_us - last.time_us
}

fn in_range(reading: Reading) -> (Micros, Length) fails Refusal {
  time = Micros.of(reading.time_us) else fail :out_of_range
  length = Length.of(reading.length_mm) else fail :out_of_range
  (time, length)
}
