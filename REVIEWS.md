# Reviews

## 2027-01-08, of 9884d74

Three bugs, all in judging squats and bench presses. None was found in the loads, the carrying or
the estimate's arithmetic.

### What was tried
All of it went through the C library, from the small caller or from callers that aren't committed.

- 20,000 random days of loads that were given, refused, corrected and carried, against a separate
  model of the losses between sets, the volume, the heaviest load and the estimate. All agreed.
- 3,000 sets of good and stalled lifts with known answers, in all four exercises, at 25 to 1,000
  readings a second, with noise and uneven times. Four were wrong, all by question 3 below.
- By hand: failures at several heights, rescues, slow starts, silences, stray times and dropped
  bars.
- 40 million wild readings, with the extremes of 64 bits. Nothing crashed.
- The small caller with mistyped, repeated and overlong `set` lines, and with CRLF. Each mistake got
  a warning. A set of 10,000 lifts took 0.5 s, a day of 1,000 sets 0.1 s, and one of 10,000 sets
  5 s.

### Bugs
Heights are in mm above the hooks, and the device is below. Moves are smooth, and start and end at
rest. "Unracked" is: still for 1 s, to 60 in 0.5 s, still for 1 s. "Racked" is: to 0 in 0.6 s, still
for 1 s. The figures are for 100 readings a second with no noise. The outcomes are the same at 25
and 500 with noise of 2 mm, and with or without the usual range.

**1. A lift that fails in its first 100 mm isn't reported, and its rescue is a full lift.**
- Input: a bench press, with a usual range of 350. Unracked, to -290 in 1.2 s, to -200 in 1 s, stuck
  for 2 s, back to -290 in 1 s, still for 1 s. The spotter takes it to 60 in 1.5 s. Still for 1 s,
  and racked.
- Right: one failed attempt of 90. NOTES.md ends an attempt that sinks back to within 20 mm of its
  start, gives a squat or bench press no least height, and by rule 8 never counts the rescue. It's
  no bounce, and the spotter came after the failure. Stuck at -180, it's rightly one failed of 110.
- Seen: `full 350 mm 0.24 m/s`, and nothing else. A squat that sticks 90 mm up does the same.
- Harm: put that set at 100 kg after good bench presses at 60, 70 and 80 kg (rises of 0.5, 0.7 and
  1 s). The heaviest is then 100 kg and the estimate 106 kg, where they should be 80 and 90. So the
  estimate is over a load that pinned her, against rule 10.

**2. A silence over the top of one squat loses the next, which has all its readings.**
- Input: a squat. Unracked, then five times: to -440 in 1.2 s, to 60 in 1 s, still for 0.3 s.
  Racked. Leave out the readings between 6.8 s and 7.9 s, which are the top of the second lift.
- Right: five attempts, of which the second is marked `has_gap` and the other four are full.
  NOTES.md says that a lift with a gap "counts, but isn't compared". Nobody failed or was rescued,
  and the third lift (8.7 to 9.7 s) is seen whole.
- Seen: four attempts: full, `failed 375 mm readings missing`, full, full. The third lift is in no
  count and not in the volume, and nothing says so. With no pause at the top, 0.7 s of silence is
  enough.

**3. A bench press that's inched off the chest is called partial, and its stalls aren't seen.**
- Input: a bench press. Unracked, to -290 in 1.2 s, to 60 in 1 s, still for 1 s, to -290 in 1.2 s.
  Four times: up 15 in 0.3 s, still for 0.4 s. Then to 60 in 1 s, still for 1 s, and racked.
- Right: the second lift is full, 350 mm, stalled and tired, since it went from her chest to
  lockout. With steps of 25 it's reported so. The rule about slack is for deadlifts alone.
- Seen: `partial 290 mm 0.29 m/s`, with no stall and no sign of fatigue, for a lift that took 3.8 s.
  It's left out of the volume and the heaviest load. A steady creep of 50 mm in 3 s can do the same.

### For the owner to decide
These follow NOTES.md, or nothing rules them out, but each could mislead a trainer. All were seen.

1. **Should a rescue count after a miss near lockout?** In bug 1, let the bar stick at 15 (87% of
   the way). It's a partial, and the rescue is a full lift, with the same 100 kg and 106 kg. Stuck
   at 30, it's two full lifts. If it's lowered to the safeties and left, a failed attempt of 0 is
   added. NOTES.md has the rule of 85%, but README.md's limits on failing don't mention it.
2. **Should a failure with missing readings lower the estimate?** After deadlifts at 100, 120 and
   140 kg, a good one at 150 kg with 1.5 s of silence over its top is failed. The estimate falls
   from 190 to 149 kg, and the day's summary doesn't show that it rests on a guess.
3. **Should a set's first overhead press be seen below 200 mm above the carry?** README.md's limit
   is 18 cm above the hooks, but this reaches higher. From shoulders at 150, a press to 650 that
   stalls at 330 for 2.2 s is a failed attempt of 320, or with no usual range it makes the day's
   range 320. After a lift-off to 130, a press from 80 that fails at 320 isn't reported at all.
4. **Should short, brisk repetitions silence the set?** Three bench presses that turn back at 69%,
   and then a full one, are one failed attempt and nothing else. The last is taken for a rescue.
5. **Should a small rise at the bottom start the clock?** A paused bench press that comes back 25 mm
   out of the chest, waits 1 s and is lifted as fast as ever is 57% slower and tired. So is, by 84%,
   a deadlift 5 s after the bar has rolled enough to draw out 70 mm of cord.
6. **Should a high bounce count?** Rule 4 says never, but a bounce is known only up to 0.35 s, which
   is about 600 mm, and two thirds of the fall. As a deadlift, a lift of 2 m that's dropped and
   bounces to 35% adds a failed attempt.
7. **Should one stray time make a failure?** One that's 12 s ahead, while a squat is paused at the
   bottom, reports a failed attempt that isn't marked `has_gap`. README.md says only that it costs
   the readings until the clock catches up.
