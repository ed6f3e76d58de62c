// However an overhead press's bar leaves the hooks or goes back on them, that never counts, and the
// presses are measured alone.

import /barbell { Setup, Tracker }
import /src/lifter { Device, Move, devices, exact, is_near, perform }
import ./gym { is_clean, play, play_on, play_set }
import ./moves { presses, racked, still, unracked, walked_in, walked_out }

const long_rack = racked + [:hold(4000)]
const take_weight: List<Move> = [:to(40, 400), :hold(600)]
const in_two_stages = take_weight + unracked(120)
const nudge: List<Move> = [:to(30, 300), :to(0, 300), :hold(600)]
const overhead: List<Move> = [:to(580, 1300), :hold(500), :to(80, 1000), :hold(500)]
const out_to_level_shoulders: List<Move> = [:to(90, 500), :to(0, 2000), :hold(3000)]

// ---- Unracking ----

test "unracking a press never counts, however high or often" {
  out_and_back: List<Move> = [:to(each(40, 120, 250, 600), 900), :hold(1000), :to(0, 900)]
  expect play(:overhead_press, out_and_back + out_and_back + walked_out(100)).reps.is_empty()
}

test "unracking is no part of the press that follows, even between repetitions" {
  moves = walked_out(100)
    + presses(2, 100)
    + walked_in(100)
    + walked_out(100)
    + presses(1, 100)
    + walked_in(100)
  expect play(:overhead_press, moves).is_full(3)
}

test "a wait after a two-stage or nudged unracking is no part of a press" {
  first: List<Move> = each([:to(40, 400), :hold(600)], [:to(30, 300), :to(0, 300)])
  moves = first + [:to(100, 400), :hold(2500)] + presses(2, 100) + walked_in(100)
  expect play(:overhead_press, moves).is_full(2)
}

test "an unracking in two stages spoils neither its set nor the next" {
  var tracker = Tracker.new(Setup { exercise: :overhead_press })
  device = each(devices)
  for way_out in [in_two_stages, unracked(120)] {
    points = perform(still + way_out + presses(3, 120) + racked, device)
    expect play_set(edit tracker, points).is_clean(3)
    expect tracker.range_mm() is some(range) and is_near(range, 500, 5)
  }
}

test "an unracking that follows a nudge is no part of a press" {
  expect play(:overhead_press, still + nudge + unracked(170) + presses(3, 170) + racked).is_clean(3)
}

test "a wobble of under 20 mm in the hooks isn't the unracking, and the rise after it is" {
  moves = still + [:to(14, 200), :hold(600)] + unracked(240) + presses(2, 240) + racked
  expect play(:overhead_press, moves).is_clean(2)
}

test "presses count after an unracking that went overhead" {
  expect play(:overhead_press, still + overhead + presses(4, 80) + racked).is_clean(4)
}

test "a push press, a touch-and-go press and a failed one count after an overhead unracking" {
  out: List<Move> = [:to(580, 1300), :to(80, 1000)]
  dip: List<Move> = each([], [:hold(500), :to(-20, 400)])
  failure: List<Move> = [:to(250, 500), :hold(1500), :to(80, 1000)]
  played = play(:overhead_press, still + out + dip + presses(1, 80) + failure + racked)
  expect played.outcomes() == [:full, :failed]
}

test "presses from shoulders below the hooks count after a high lift-off" {
  out = unracked(each(150, 240, 340)) + [:to(-160, 2000), :hold(1000)]
  played = play(:overhead_press, still + out + presses(2, -160) + [:to(150, 2000)] + racked)
  expect played.is_clean(2)
}

test "an unracking that goes overhead doesn't count after a false start" {
  moves = still + unracked(each(60, 120, 240)) + racked + overhead + presses(2, 80) + racked
  expect play(:overhead_press, moves).is_clean(2)
}

test "with the day's range known, a false start and a walk out are still told apart" {
  moves = each(
    unracked(90) + racked + overhead + presses(2, 80),
    out_to_level_shoulders + presses(2, 0, rest_ms: 3500),
  )
  expect play(:overhead_press, still + moves, usual_mm: 500).is_clean(2)
}

test "taking the weight first doesn't make a high unracking count" {
  again = racked + take_weight + each(overhead, unracked(240) + racked + unracked(80))
  moves = still + take_weight + overhead + presses(1, 80) + again + presses(1, 80)
  expect play(:overhead_press, moves).is_clean(2)
}

test "a high unracking doesn't count if it goes on just as a pause hides its first few mm" {
  moves = [Move.hold(1000), :to(40, 588), :hold(179), :to(578, 609), :hold(462), :to(226, 718)]
  device = Device { period_ms: 3, noise_mm: 1, seed: 8956394053817402007 }
  expect play_on(device, :overhead_press, moves).reps.is_empty()
}

// ---- Unracking again, after a press ----

test "a press's bar is back on the hooks after 0.75 s" {
  (rest_ms, count) = each((600, 2), (850, 1))
  moves =
    unracked(100) + presses(1, 100) + [:to(0, 500), :hold(rest_ms), :to(600, 1000), :to(100, 1000)]
  expect play_on(exact, :overhead_press, moves, usual_mm: 500).outcomes().size == count
}

test "unracking again is no part of the next press" {
  shoulders = each(170, 240)
  single = unracked(shoulders) + presses(1, shoulders) + long_rack
  expect play(:overhead_press, still + single + single).is_clean(2)
}

test "easing the bar out again by small steps is no part of the next press" {
  eased: List<Move> = [:to(18, 300), :hold(600), :to(36, 300), :hold(600)]
  again = racked + eased + unracked(120)
  played = play(:overhead_press, still + unracked(120) + presses(1, 120) + again + presses(1, 120))
  expect played.is_clean(2)
}

test "lifting the bar off again and putting it back isn't an attempt" {
  moves = still + unracked(80) + presses(1, 80) + long_rack + unracked(240) + racked
  expect play(:overhead_press, moves).is_clean(1)
}

test "a second lift-off isn't an attempt after a push press, or one lowered into the hooks" {
  pushed = [Move.to(-20, 400)] + presses(1, 100)
  straight_in: List<Move> = [:to(600, 1000), :hold(500)]
  moves = unracked(100) + each(pushed, straight_in) + racked + unracked(240) + racked
  expect play(:overhead_press, still + moves).outcomes() == [:full]
}

test "a second lift-off isn't an attempt when the shoulders are below the hooks" {
  out = unracked(90) + [:to(-160, 2000), :hold(1000)]
  back = [Move.to(90, 2000)] + long_rack
  lift_off = unracked(each(240, 340)) + racked
  moves = still + out + presses(1, -160) + back + lift_off + out + presses(1, -160) + back
  expect play(:overhead_press, moves).is_clean(2)
}

// ---- Shoulders at the height of the hooks, or just off them ----

test "shoulders at the height of the hooks aren't taken for the rack" {
  moves = still + out_to_level_shoulders + presses(3, 0, rest_ms: 3500) + [:to(90, 2000)] + racked
  expect play(:overhead_press, moves).is_clean(3)
}

test "from shoulders at the height of the hooks, a stalled press counts once, and so does the next" {
  stalled = [Move.to(each(120, 250), 500), :hold(1000)] + presses(1, 0, rest_ms: 3500)
  moves = still + out_to_level_shoulders + stalled + presses(2, 0, rest_ms: 3500)
  expect play(:overhead_press, moves).outcomes() == [:full, :full, :full]
}

// She takes the weight, and sinks to just off the hooks. Or the bar has only rolled on them.
fn shift(height: Int) -> List<Move> { [:to(40, 500), :to(height, 600), :hold(1500)] }

test "presses count from shoulders that are just off the hooks, after a low unracking" {
  shoulders = each(22, 15, -15, -25)
  played = play(:overhead_press, still + shift(shoulders) + presses(5, shoulders))
  expect played.is_clean(5) and is_near(played.reps[0].pause_us, 1_500_000, 250_000)
}

test "presses count from shoulders just off the hooks, if she takes the weight twice" {
  again: List<Move> = [:to(46, 300), :to(22, 300), :hold(1500)]
  expect play(:overhead_press, still + shift(22) + again + presses(2, 22)).is_clean(2)
}

test "a first press from shoulders just off the hooks may stall, and sag" {
  (stall, sag) = each((200, 200), (400, 400), (400, 340))
  stalled = [Move.to(stall, 600), :hold(2000), :to(sag, 500)] + presses(1, 22)
  reps = play(:overhead_press, still + shift(22) + stalled + presses(1, 22)).reps
  expect reps.size == 2 and reps[0].outcome is :full and is_near(reps[0].range_mm, 500, 5)
  expect is_near(reps[0].stall_us, 2_500_000, 100_000) and is_clean(reps[1])
}

test "if the bar had only rolled on the hooks, the next rise is still the unracking" {
  (out, shoulders) =
    each((unracked(240), 240), (unracked(260) + [:hold(12_000)], 260), (overhead, 80))
  expect play(:overhead_press, still + shift(22) + out + presses(2, shoulders) + racked).is_clean(2)
}

test "after a nudge, lifting the bar off and putting it back isn't a press" {
  (rolled, height, back) = each((0, 580, 0), (0, 580, 22), (22, 580, 0), (22, 290, 22))
  moves = still + shift(rolled) + unracked(height) + [:to(back, 1000), :hold(1000)]
  expect play(:overhead_press, moves).reps.is_empty()
}

test "a lift-off that's put back isn't a press, once a bar that rolled is back in its place" {
  back: List<Move> = each([:to(0, 300), :hold(1000)], shift(0))
  moves = still + shift(22) + back + unracked(580) + [:to(22, 1000), :hold(1000)]
  expect play(:overhead_press, moves).reps.is_empty()
}

test "a lift-off that's put back isn't a press once the shoulders are known, however it rolls" {
  lift_off = shift(22) + unracked(580) + [:to(22, 1000), :hold(1000)]
  played = play(:overhead_press, still + unracked(120) + presses(1, 120) + racked + lift_off)
  expect played.is_clean(1)
}

fn press_from(shoulders: Int) -> List<Move> {
  [:to(shoulders, 1000), :hold(1500), :to(shoulders + 500, 1000), :hold(500)]
}

test "presses that read just as unracking does aren't reported" {
  (lift_off, shoulders) = each((40, 5), (580, 25))
  press = press_from(shoulders)
  moves = [Move.hold(1000), :to(lift_off, 1000)] + press + press + press + [:to(shoulders, 1000)]
  expect play(:overhead_press, moves).reps.is_empty()
}

// ---- Racking ----

test "walking back along a slanting cord isn't a failed press" {
  shoulders = each(0, -160)
  out: List<Move> = [:to(90, 500), :to(shoulders, 2000), :hold(1000)]
  press: List<Move> = [:to(shoulders + 500, 1000), :to(shoulders, 1000), :hold(500)]
  played = play(:overhead_press, out + press + press + [:to(90, 2000), :to(0, 500)])
  expect played.is_full(2)
}

test "putting the bar back isn't an attempt, even if it goes higher than it did coming out" {
  shoulders = each(60, -160)
  out = unracked(60) + [:to(shoulders, 1500), :hold(1000)]
  played = play(:overhead_press, still + out + presses(2, shoulders) + [:to(175, 1500)] + racked)
  expect played.is_clean(2)
}

test "putting the bar back from low shoulders isn't an attempt, even if it covers the day's range" {
  (lift_off, top) = each((62, 213), (20, 225))
  out = unracked(lift_off) + [:to(-250, 800), :hold(1000)]
  press: List<Move> = [:to(top, 1000), :hold(500), :to(-250, 1000), :hold(500)]
  moves = still + out + press + press + [:to(177, 1100), :hold(1400)] + racked
  expect play(:overhead_press, moves).outcomes() == [:full, :full]
}

test "a press that gets only as high as racking, and comes back to the shoulders, has failed" {
  failure: List<Move> = [:to(175, 1500), :to(60, 700), :hold(1000)]
  played = play(:overhead_press, still + unracked(60) + presses(1, 60) + failure + racked)
  expect played.outcomes() == [:full, :failed]
}
