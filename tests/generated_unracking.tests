// Generated days of overhead presses, with the bar handled in the ways that README.md allows.

import random
import /barbell { Setup, Tracker }
import /src/lifter { Move, any_device, is_near, perform }
import /src/report { Repetition }
import ./gym { play_set }
import ./moves { presses }

// What has to be reported of a press.
data Press { start_ms: Int, lifting_ms: Int, stall_ms: Int, tolerance_mm: Int }

// Any stage of unracking takes longer than this, so it would show in a press's times.
const tolerance_ms = 250

type Client {
  shoulders: Int,
  range: Int,
  rng: random.Rng,
  moves: List<Move> = [],
  now_ms: Int = 0,
  presses: List<Press> = [],
  lowest_stall: Int = 185,
  unseen_mm: Int = 0,  // How much of her last movement may have been lost in the noise.
}

fn Client.go(edit self, height: Int, least_ms: Int, most_ms: Int) {
  ms = @rng.between(least_ms, most_ms)
  @moves.push(:to(height, ms))
  @now_ms += ms
}

fn Client.wait(edit self, least_ms: Int, most_ms: Int) {
  ms = @rng.between(least_ms, most_ms)
  @moves.push(:hold(ms))
  @now_ms += ms
}

fn Client.nudge(edit self) {
  @go(@rng.between(10, 45), 200, 500)
  @go(0, 200, 500)
  @wait(1, 1500)
}

fn Client.lift_off(edit self) {
  @go(@rng.between(55, @shoulders + @range), 700, 1500)
  @wait(1, 1500)
  @rack()
}

// A small, slow shift is lost in the noise, so a stop is either at the shoulders or clear of them.
fn Client.stop_between(edit self, lowest: Int, highest: Int) {
  height = @rng.between(lowest, highest)
  @go(if is_near(height, @shoulders, 30) { @shoulders } else { height }, 400, 800)
  @wait(1, 2500)
}

fn Client.unrack(edit self) {
  if @rng.chance(0.3) { @nudge() }
  if @shoulders <= 175 and @rng.chance(0.5) {
    for _ in 0..@rng.between(1, 3) { @stop_between(20, 175) }
  } else if @shoulders >= 80 and @rng.chance(0.3) {
    @stop_between(20, 40)
    @stop_between(@shoulders + 110, @shoulders + @range)
  } else if @rng.chance(0.5) {
    @stop_between(@shoulders, @shoulders + @range)
  }

  @go(@shoulders, 400, 800)
  @wait(500, 3000)
}

// Before a set's first press, a bar that's put back can't yet be told from one at the shoulders. So
// if it then stops higher than 180 mm, it has to come down before it's pressed.
fn Client.unrack_after_false_start(edit self) {
  @lift_off()
  if @shoulders > 175 or @rng.chance(0.5) { @stop_between(@shoulders + 110, @shoulders + @range) }
  @go(@shoulders, 400, 800)
  @wait(500, 3000)
}

fn Client.press(edit self, may_stall: Bool = true) {
  start_ms = @now_ms
  var stall_ms = 0
  if may_stall and @rng.chance(0.3) {
    @go(@rng.between(max(@lowest_stall, @shoulders + 60), @shoulders + @range * 7 / 10), 400, 800)
    stall_ms = @rng.between(500, 1700)
    @wait(stall_ms, stall_ms)
  }

  @go(@shoulders + @range, 600, 1200)
  tolerance_mm = 5 + replace(edit @unseen_mm, 0)
  @presses.push(Press { start_ms, lifting_ms: @now_ms - start_ms, stall_ms, tolerance_mm })
  @wait(1, 800)
  @go(@shoulders, 700, 1200)
  @wait(500, 2000)
}

fn Client.rack(edit self) {
  @go(0, 500, 1200)
  @wait(1000, if @rng.chance(0.2) { 12_000 } else { 2000 })
}

// She may lift the bar over the hooks' lip, by as much as README.md allows for taking it out.
fn Client.put_back(edit self) {
  if @shoulders < 50 or (@shoulders < 175 and @rng.chance(0.5)) {
    @go(@rng.between(max(@shoulders, 55), 175), 500, 1200)
    @wait(1, 1500)
  }

  @rack()
}

fn Client.do_set(edit self) {
  @wait(1000, 1000)
  for round in 0..@rng.between(1, 3) {
    if round > 0 and @rng.chance(0.4) { @lift_off() }
    if round == 0 and @rng.chance(0.3) { @unrack_after_false_start() } else { @unrack() }
    for _ in 0..@rng.between(1, 2) { @press() }
    @put_back()
  }
}

fn Client.expect_presses(self, reps: [Repetition]) {
  expect reps.size == @presses.size
  for i, press in @presses {
    expect reps[i].outcome is :full and is_near(reps[i].range_mm, @range, press.tolerance_mm)
    expect is_near(reps[i].start_us / 1000, press.start_ms, tolerance_ms)
    expect is_near(reps[i].lifting_us / 1000, press.lifting_ms, tolerance_ms)
    expect is_near(reps[i].stall_us / 1000, press.stall_ms, tolerance_ms)
  }
}

test "just the presses are reported, each from the shoulders to the top" (seed: u64) {
  var rng = random.new(seed), tracker = Tracker.new(Setup { exercise: :overhead_press })
  device = any_device(edit rng)
  shoulders = rng.between(50, 260)
  range = rng.between(350, 750)

  for _ in 0..2 {
    var client = Client { shoulders, range, rng }
    client.do_set()
    rng = client.rng

    client.expect_presses(play_set(edit tracker, perform(client.moves, device)).reps)
    expect tracker.range_mm() is some(learned) and is_near(learned, range, 5)
  }
}

// She lifts the bar off, and it comes down to her shoulders as she steps back. A lift-off of under
// 35 mm may not be seen. Nor is one of under 50 mm told from a nudge, if it ends where it began.
fn Client.unrack_to_low_shoulders(edit self) {
  if @rng.chance(0.3) { @nudge() }
  least = if is_near(@shoulders, 0, 12) { 55 } else { max(35, @shoulders) }
  height = @rng.between(least, if @rng.chance(0.5) { max(least, 49) } else { 175 })
  if is_near(height, @shoulders, 30) { @unseen_mm = 9 }
  @lowest_stall = max(@lowest_stall, height + 25)
  @go(height, 400, 800)
  @wait(1, 1500)
  @go(@shoulders, 400, 800)
  @wait(500, 3000)
}

test "so they are from shoulders that are near the hooks, or below them" (seed: u64) {
  var rng = random.new(seed), tracker = Tracker.new(Setup { exercise: :overhead_press })
  device = any_device(edit rng)
  shoulders = rng.between(if rng.chance(0.8) { -40 } else { -160 }, 49)
  range = rng.between(500, 750)

  for _ in 0..2 {
    var client = Client { shoulders, range, rng }
    client.wait(1000, 1000)
    client.unrack_to_low_shoulders()
    for _ in 0..client.rng.between(1, 4) { client.press() }
    client.put_back()
    rng = client.rng

    client.expect_presses(play_set(edit tracker, perform(client.moves, device)).reps)
  }
}

test "and from shoulders well below the hooks, however high or low the lift-off was" (seed: u64) {
  var rng = random.new(seed), tracker = Tracker.new(Setup { exercise: :overhead_press })
  device = any_device(edit rng)
  shoulders = rng.between(-250, -40)
  top = max(shoulders + 300, 200) + rng.between(10, 200)

  for _ in 0..2 {
    var client = Client { shoulders, range: top - shoulders, rng }
    client.wait(1000, 1000)
    client.stop_between(20, if client.rng.chance(0.7) { 300 } else { 600 })
    client.go(shoulders, 700, 1500)
    client.wait(500, 3000)
    for _ in 0..client.rng.between(1, 4) { client.press(may_stall: false) }
    client.put_back()
    rng = client.rng

    client.expect_presses(play_set(edit tracker, perform(client.moves, device)).reps)
  }
}
