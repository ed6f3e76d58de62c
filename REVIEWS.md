# Reviews

## 2027-01-08, of 9884d74

Three bugs, all in judging squats and bench presses. None was found in the loads, the carrying or
the estimate's arithmetic.

### What was tried
All of it went through the C library, from the small caller or from callers that aren't committed.

- 20,000 random days of loads that were given, refused, corrected and carried, against a separate
  model of the losses between sets, the volume, the heaviest load and the estimate. All agreed.
- 3,000 sets of good and stalled lifts with known answers, in all four exercises, at 25 to 1,000
  readings a second, with noise and uneven times. Four were wrong, all by question 3 below.
- By hand: failures at several heights, rescues, slow starts, silences, stray times and dropped
  bars.
- 40 million wild readings, with the extremes of 64 bits. Nothing crashed.
- The small caller with mistyped, repeated and overlong `set` lines, and with CRLF. Each mistake got
  a warning. A set of 10,000 lifts took 0.5 s, a day of 1,000 sets 0.1 s, and one of 10,000 sets
  5 s.

### Bugs
Heights are in mm above the hooks, and the device is below. Moves are smooth, and start and end at
rest. "Unracked" is: still for 1 s, to 60 in 0.5 s, still for 1 s. "Racked" is: to 0 in 0.6 s, still
for 1 s. The figures are for 100 readings a second with no noise. The outcomes are the same at 25
and 500 with noise of 2 mm, and with or without the usual range.

**1. A lift that fails in its first 100 mm isn't reported, and its rescue is a full lift.**
- Input: a bench press, with a usual range of 350. Unracked, to -290 in 1.2 s, to -200 in 1 s, stuck
  for 2 s, back to -290 in 1 s, still for 1 s. The spotter takes it to 60 in 1.5 s. Still for 1 s,
  and racked.
- Right: one failed attempt of 90. NOTES.md ends an attempt that sinks back to within 20 mm of its
  start, gives a squat or bench press no least height, and by rule 8 never counts the rescue. It's
  no bounce, and the spotter came after the failure. Stuck at -180, it's rightly one failed of 110.
- Seen: `full 350 mm 0.24 m/s`, and nothing else. A squat that sticks 90 mm up does the same.
- Harm: put that set at 100 kg after good bench presses at 60, 70 and 80 kg (rises of 0.5, 0.7 and
  1 s). The heaviest is then 100 kg and the estimate 106 kg, where they should be 80 and 90. So the
  estimate is over a load that pinned her, against rule 10.

**2. A silence over the top of one squat loses the next, which has all its readings.**
- Input: a squat. Unracked, then five times: to -440 in 1.2 s, to 60 in 1 s, still for 0.3 s.
  Racked. Leave out the readings between 6.8 s and 7.9 s, which are the top of the second lift.
- Right: five attempts, of which the second is marked `has_gap` and the other four are full.
  NOTES.md says that a lift with a gap "counts, but isn't compared". Nobody failed or was rescued,
  and the third lift (8.7 to 9.7 s) is seen whole.
- Seen: four attempts: full, `failed 375 mm readings missing`, full, full. The third lift is in no
  count and not in the volume, and nothing says so. With no pause at the top, 0.7 s of silence is
  enough.

**3. A bench press that's inched off the chest is called partial, and its stalls aren't seen.**
- Input: a bench press. Unracked, to -290 in 1.2 s, to 60 in 1 s, still for 1 s, to -290 in 1.2 s.
  Four times: up 15 in 0.3 s, still for 0.4 s. Then to 60 in 1 s, still for 1 s, and racked.
- Right: the second lift is full, 350 mm, stalled and tired, since it went from her chest to
  lockout. With steps of 25 it's reported so. The rule about slack is for deadlifts alone.
- Seen: `partial 290 mm 0.29 m/s`, with no stall and no sign of fatigue, for a lift that took 3.8 s.
  It's left out of the volume and the heaviest load. A steady creep of 50 mm in 3 s can do the same.

### For the owner to decide
These follow NOTES.md, or nothing rules them out, but each could mislead a trainer. All were seen.

1. **Should a rescue count after a miss near lockout?** In bug 1, let the bar stick at 15 (87% of
   the way). It's a partial, and the rescue is a full lift, with the same 100 kg and 106 kg. Stuck
   at 30, it's two full lifts. If it's lowered to the safeties and left, a failed attempt of 0 is
   added. NOTES.md has the rule of 85%, but README.md's limits on failing don't mention it.
2. **Should a failure with missing readings lower the estimate?** After deadlifts at 100, 120 and
   140 kg, a good one at 150 kg with 1.5 s of silence over its top is failed. The estimate falls
   from 190 to 149 kg, and the day's summary doesn't show that it rests on a guess.
3. **Should a set's first overhead press be seen below 200 mm above the carry?** README.md's limit
   is 18 cm above the hooks, but this reaches higher. From shoulders at 150, a press to 650 that
   stalls at 330 for 2.2 s is a failed attempt of 320, or with no usual range it makes the day's
   range 320. After a lift-off to 130, a press from 80 that fails at 320 isn't reported at all.
4. **Should short, brisk repetitions silence the set?** Three bench presses that turn back at 69%,
   and then a full one, are one failed attempt and nothing else. The last is taken for a rescue.
5. **Should a small rise at the bottom start the clock?** A paused bench press that comes back 25 mm
   out of the chest, waits 1 s and is lifted as fast as ever is 57% slower and tired. So is, by 84%,
   a deadlift 5 s after the bar has rolled enough to draw out 70 mm of cord.
6. **Should a high bounce count?** Rule 4 says never, but a bounce is known only up to 0.35 s, which
   is about 600 mm, and two thirds of the fall. As a deadlift, a lift of 2 m that's dropped and
   bounces to 35% adds a failed attempt.
7. **Should one stray time make a failure?** One that's 12 s ahead, while a squat is paused at the
   bottom, reports a failed attempt that isn't marked `has_gap`. README.md says only that it costs
   the readings until the clock catches up.

## 2027-01-08, a second review, of dd5ff1a

Five more bugs: two in overhead presses, and one each in bench presses, deadlifts and the day's
range. The code is as it was at the first review, so its bugs and questions stand.

### What was tried
This one looked at presses, dropped bars, the day's range and threads, and left the loads alone. All
of it went through the C library, from the small caller or from callers that aren't committed.

- 12,000 random sets with known answers, with double stalls, slow lowerings, long rests and
  re-racking. Every deadlift was right. 11 of 6,003 sets of squats and bench presses were wrong, and
  the ten that were read had run on into racking, within README.md's limit. 2,400 of the sets were
  repeated with the device above the bar and a clock that began in 1970, and none changed.
- 20,000 more sets of presses, from shoulders between 160 mm below the hooks and 170 above. Samples
  of the wrong presses in both runs were read. They gave bugs 1 and 3 and question 1, or were within
  the limits that README.md or NOTES.md gives.
- Silences of 0.4 to 1.5 s, slid through sets of deadlifts, presses and squats. See question 3.
- Eight trackers at once, each handed from thread to thread and freed on another, 200 times over.
  The counts were right, and memory stayed under 4 MB.
- By hand: lowering and pause times, peak speeds, lowerings of up to 20 s, and creeping lifts.

### Bugs
Heights are in mm above the hooks or the floor, and the device is below. Each set begins with 1 s
still. Moves are smooth, and start and end at rest. The figures are for 100 readings a second with
no noise. Unless it says otherwise, the outcomes are the same at 25 and 500 with noise of 2 mm, and
with or without the usual range.

**1. A whole set of clean presses is lost, if the shoulders read well below the hooks.**
- Input: an overhead press, with a cord that slants to the rack. To 100 in 0.5 s, out to the
  shoulders at -140 in 1 s, still for 1 s. Five times: to 290 in 1 s, still for 0.5 s, to -140 in
  1 s, still for 1 s. Then to 100 in 1 s, to 0 in 0.5 s, and still for 2 s.
- Right: five full presses of 430, by rule 7. She did just what README.md tells a client to, and
  none of its limits covers this. NOTES.md's threshold for a first press gives what was seen, but
  rule 7 allows only the limit in README.md.
- Seen: `0 full, 0 partial, 0 failed`, a volume of 0 and no warning, even with a usual range of 430.
  With a lift-off to 80, all five are full.

**2. A bench press that sticks at the height of the hooks is partial or full, and not failed.**
- Input: a bench press from low hooks. To lockout at 150 in 0.6 s, still for 1 s, to -200 in 1.2 s,
  to -100 in 0.7 s, stuck for 1 s, to 20 in 1.5 s, stuck for 2 s. She tips it onto the hooks: to 0
  in 0.3 s, and still for 2 s. The set is ended.
- Right: one failed attempt of 220. It stalled, and got 63% of the way. In NOTES.md a short lift
  that stalled has failed, and the day's first is full only "if it gets back to the top". If it
  sinks to her chest instead, it's rightly failed.
- Seen: with a usual range of 350, `partial 220 mm 0.07 m/s stalled for 1.1 s`. With no range it's
  full, so it's the day's heaviest and sets the day's range to 220.
- Harm: put that set at 85 kg, after good lifts at 60, 70 and 80 kg (rises of 0.5, 0.7 and 1 s). The
  estimate is 90 kg where it should be 84, over a load that she missed, against rule 10.
- The test "a squat that's back at the hooks hasn't failed" expects a partial in a like case, but
  neither README.md nor NOTES.md has such a rule.

**3. From shoulders at the height of the hooks, any press that stalls low is misjudged.**
- Input: an overhead press. To 80 in 0.5 s, to the shoulders at 0 in 0.6 s, still for 1 s. Four
  times: to 500 in 1 s, still for 0.5 s, to 0 in 1 s, still for 1 s. But the third begins with: to
  160 in 0.6 s, stuck for 0.6 s. Then to 80 in 0.5 s, to 0 in 0.5 s, and still for 2 s.
- Right: four full presses, of which the third is stalled and tired, as it is from shoulders at -50
  or 60. README.md's limit on a low stall is for the first press after unracking, or for one within
  2 cm above the lift-off. This is neither, and she kept to its advice for such shoulders.
- Seen: the third is `failed 340 mm 0.34 m/s`, with no stall, though she locked it out. The set
  shows no fatigue, and at 40 kg its volume is 120 kg and not 160. Shoulders at -20 or 20 do the
  same.

**4. A dropped bar's bounce is counted as the start of the next deadlift.**
- Input: a deadlift. To 600 in 1 s, still for 0.5 s. It's dropped, and moves as under gravity: to 0
  in 0.35 s, up to 80 in 0.13 s, and down in 0.11 s to rest at 25, having hopped aside. Still for
  3 s, to 600 in 1 s, still for 0.5 s, and to 0 in 1 s.
- Right: a second lift of 575 in 1 s, with no stall or fatigue. By NOTES.md that rise is "only a
  bounce", and by rule 4 it never counts. If the bar rests at 15, the answer is right.
- Seen: `full 600 mm 0.14 m/s 76% slower tired stalled for 3.1 s bounced`, so a fresh client is
  shown as tired from her second lift. A bar that sinks 25 mm into a mat, bounces to 50 and rests at
  0 does the same. It's so at 500 readings a second too, but both were right at 25.

**5. The day's range gives way to shorter lifts, so cutting depth goes unseen.**
- Input: a squat, with a usual range of 500. To 60 in 0.5 s, and still for 1 s. Then squats that are
  455, 415, 415, 380, 380, 380, 380 and 345 deep, each down in 1.2 s, up in 1 s and still for 1 s.
- Right: all but the first are partial, being under 90% of 500. README.md says "The range doesn't
  give way to shorter lifts by itself, so you can see when a client cuts her depth", and so does
  NOTES.md. The 345 alone is partial.
- Seen: eight full lifts, the last at 69% of her range, and `range_mm` is 380. The same happens with
  no usual range, after a first squat of 500. This does follow the proved rule about the median, so
  the two rules disagree until the day has nine full lifts.

### For the owner to decide
These follow NOTES.md, or nothing rules them out, but each could mislead a trainer. All were seen.

1. **Should a later press that sticks two thirds of the way up be lost?** After a lift-off to 150
   and one good press from -100 to 400, a second that fails at 230 isn't reported. If it's stuck
   there for 2.2 s and is then locked out, it's a failed attempt of 170. The first review's question
   3 is only about a set's first press, and README.md's limit is 18 cm.
2. **Should a lift with missing readings set the day's range?** With no usual range, let 1.6 s of
   silence hide the top of the day's first 600 mm deadlift. It's full at 262, and that's the range.
   After one more good lift, a miss at 300 with all its readings is full too, with no mark.
3. **Should a silence over the lift-off cost a whole set?** In bug 3's set without the stall, leave
   out the readings between 1.05 and 2.05 s. None of the four presses is reported, though each has
   all its readings, and nothing says so.
4. **Should catching a press on bent knees count toward the next?** From shoulders at 100, let the
   bar come down to 40 and back to 100, and be pressed to 600 after 1 s. Each press but the first is
   then stalled, 53% slower and tired, and the day's range grows from 500 to 560. After a wait of
   2.2 s all is well. It's like the first review's question 5, but it also changes the range.

## Since those reviews
The first review's bug 1 is fixed, and so are the second's 1, 2, 4 and 5. The owner settled the
other bugs and the questions as the program answered then. README.md and NOTES.md give those rules.
