// Generated days of overhead presses, with the bar handled in the ways that README.md allows.
// The client holds it at her shoulders.

import random
import /barbell { Setup, Tracker }
import /src/lifter { any_device, is_near, perform }
import /src/report { Repetition }
import ./client { Client }
import ./gym { play_set }

// What has to be reported of a press. Up to `unseen_mm` of the movement before it may have been
// lost in the noise.
data Press { start_ms: Int, lifting_ms: Int, stall_ms: Int, unseen_mm: Int }

// Any stage of unracking takes longer than this, so it would show in a press's times.
const tolerance_ms = 250

// A stop that's any lower may be a stage of unracking.
const lowest_stall_mm = 185

fn Client.nudge(edit self) {
  @go(@rng.between(10, 45), 200, 500)
  @go(0, 200, 500)
  @wait(1, 1500)
}

fn Client.lift_off_and_put_back(edit self) {
  @go(@rng.between(55, @held + @range), 700, 1500)
  @wait(1, 1500)
  @lower_to_hooks()
}

// A small, slow shift is lost in the noise, so a stop is either at the shoulders or clear of them.
fn Client.stop_on_way_out(edit self, lowest: Int, highest: Int) {
  height = @rng.between(lowest, highest)
  @go(if is_near(height, @held, 30) { @held } else { height }, 400, 800)
  @wait(1, 2500)
}

fn Client.unrack(edit self) {
  if @rng.chance(0.3) { @nudge() }
  if @held <= 175 and @rng.chance(0.5) {
    for _ in 0..@rng.between(1, 3) { @stop_on_way_out(20, 175) }
  } else if @held >= 80 and @rng.chance(0.3) {
    @stop_on_way_out(20, 40)
    @stop_on_way_out(@held + 110, @held + @range)
  } else if @rng.chance(0.5) {
    @stop_on_way_out(@held, @held + @range)
  }

  @go(@held, 400, 800)
  @wait(500, 3000)
}

// Before a set's first press, a bar that's put back can't yet be told from one at the shoulders. So
// if it then stops higher than 180 mm, it has to come down before it's pressed.
fn Client.unrack_after_false_start(edit self) {
  @lift_off_and_put_back()
  if @held > 175 or @rng.chance(0.5) { @stop_on_way_out(@held + 110, @held + @range) }
  @go(@held, 400, 800)
  @wait(500, 3000)
}

// It may stall at `lowest_stall` or above, if that's given.
fn Client.press(edit self, lowest_stall: Int?, unseen_mm: Int = 0) -> Press {
  start_ms = @now_ms
  var stall_ms = 0
  if lowest_stall is some(lowest) and @rng.chance(0.3) {
    @go(@rng.between(max(lowest, @held + 60), @held + @range * 7 / 10), 400, 800)
    stall_ms = @rng.between(500, 1700)
    @wait(stall_ms, stall_ms)
  }

  @go(@held + @range, 600, 1200)
  press = Press { start_ms, lifting_ms: @now_ms - start_ms, stall_ms, unseen_mm }
  @wait(1, 800)
  @go(@held, 700, 1200)
  @wait(500, 2000)
  press
}

fn Client.lower_to_hooks(edit self) {
  @go(0, 500, 1200)
  @wait(1000, if @rng.chance(0.2) { 12_000 } else { 2000 })
}

// She may lift the bar over the hooks' lip, by as much as README.md allows for taking it out.
fn Client.put_back(edit self) {
  if @held < 50 or (@held < 175 and @rng.chance(0.5)) {
    @go(@rng.between(max(@held, 55), 175), 500, 1200)
    @wait(1, 1500)
  }

  @lower_to_hooks()
}

fn Client.do_presses(edit self) -> List<Press> {
  var planned = List<Press>()
  @wait(1000, 1000)
  for round in 0..@rng.between(1, 3) {
    if round > 0 and @rng.chance(0.4) { @lift_off_and_put_back() }
    if round == 0 and @rng.chance(0.3) { @unrack_after_false_start() } else { @unrack() }
    for _ in 0..@rng.between(1, 2) { planned.push(@press(lowest_stall_mm)) }
    @put_back()
  }

  planned
}

fn expect_presses(reps: [Repetition], planned: [Press], range: Int) {
  expect reps.size == planned.size
  for i, press in planned {
    expect reps[i].outcome is :full and is_near(reps[i].range_mm, range, 5 + press.unseen_mm)
    expect is_near(reps[i].start_us / 1000, press.start_ms, tolerance_ms)
    expect is_near(reps[i].lifting_us / 1000, press.lifting_ms, tolerance_ms)
    expect is_near(reps[i].stall_us / 1000, press.stall_ms, tolerance_ms)
  }
}

test "just the presses are reported, each from the shoulders to the top" (seed: u64) {
  var rng = random.new(seed), tracker = Tracker.new(Setup { exercise: :overhead_press })
  device = any_device(edit rng)
  shoulders = rng.between(50, 260)
  range = rng.between(350, 750)

  for _ in 0..2 {
    var client = Client { exercise: :overhead_press, held: shoulders, range, rng }
    planned = client.do_presses()
    rng = client.rng

    reps = play_set(edit tracker, perform(client.moves, device)).reps
    expect_presses(reps, planned, client.range)
    expect tracker.range_mm() is some(learned) and is_near(learned, range, 5)
  }
}

// She lifts the bar off, and it comes down to her shoulders as she steps back. A lift-off of under
// 35 mm may not be seen. Nor is one of under 50 mm told from a nudge, if it ends where it began.
// Returns the height of the lift-off.
fn Client.unrack_to_low_shoulders(edit self) -> Int {
  if @rng.chance(0.3) { @nudge() }
  least = if is_near(@held, 0, 12) { 55 } else { max(35, @held) }
  height = @rng.between(least, if @rng.chance(0.5) { max(least, 49) } else { 175 })
  @go(height, 400, 800)
  @wait(1, 1500)
  @go(@held, 400, 800)
  @wait(500, 3000)
  height
}

test "just the presses are reported from shoulders that are near the hooks, or below them" (
  seed: u64,
) {
  var rng = random.new(seed), tracker = Tracker.new(Setup { exercise: :overhead_press })
  device = any_device(edit rng)
  shoulders = rng.between(if rng.chance(0.8) { -40 } else { -160 }, 49)
  range = rng.between(500, 750)

  for _ in 0..2 {
    var client = Client { exercise: :overhead_press, held: shoulders, range, rng }
    client.wait(1000, 1000)
    lift_off = client.unrack_to_low_shoulders()
    lowest_stall = max(lowest_stall_mm, lift_off + 25)
    unseen_mm = if is_near(lift_off, shoulders, 30) { 9 } else { 0 }
    var planned: List<Press> = [client.press(lowest_stall, unseen_mm)]
    for _ in 0..client.rng.between(0, 3) { planned.push(client.press(lowest_stall)) }
    client.put_back()
    rng = client.rng

    reps = play_set(edit tracker, perform(client.moves, device)).reps
    expect_presses(reps, planned, client.range)
  }
}

test "just the presses are reported from shoulders well below the hooks, after any lift-off" (
  seed: u64,
) {
  var rng = random.new(seed), tracker = Tracker.new(Setup { exercise: :overhead_press })
  device = any_device(edit rng)
  shoulders = rng.between(-250, -40)
  top = max(shoulders + 300, 200) + rng.between(10, 200)

  for _ in 0..2 {
    var client = Client { exercise: :overhead_press, held: shoulders, range: top - shoulders, rng }
    client.wait(1000, 1000)
    client.stop_on_way_out(20, if client.rng.chance(0.7) { 300 } else { 600 })
    client.go(shoulders, 700, 1500)
    client.wait(500, 3000)
    var planned = List<Press>()
    for _ in 0..client.rng.between(1, 4) { planned.push(client.press(lowest_stall: none)) }
    client.put_back()
    rng = client.rng

    reps = play_set(edit tracker, perform(client.moves, device)).reps
    expect_presses(reps, planned, client.range)
  }
}
