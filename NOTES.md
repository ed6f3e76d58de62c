# Notes

## Rules that must always hold
1. Taking the bar off the rack never counts as a repetition, and nor does putting it back. Within
   the limit that README.md gives, it's no part of one either, or of the day's range. A squat or
   bench press has to go back on hooks no more than 30 mm below where the set began.
2. A lift that stalls and then continues counts once.
3. The full, partial and failed attempts in a summary exactly match those already reported.
4. A dropped bar's bounces never count as attempts.
5. In a repetition's loss and a set's summary, later speeds are compared with the set's fastest full
   repetition, and with nothing else.
6. An impossible reading is refused and changes nothing, so the set goes on as if it had never been
   pushed. It never crashes the trainer's program.
7. However the bar left the rack, clean presses from the shoulders afterward are each reported once,
   within the limit that README.md gives.
8. When the day's range is known, bringing the bar up after a failed squat or bench press isn't a
   repetition, however many tries came between. A try is a rise that ends over 30 mm below both the
   top and the hooks, and under 90% of that range above the failed lift's bottom.
9. A lift that runs on into racking counts once.
10. An estimate is never under the heaviest load that she lifted in full, and never reaches a
    heavier one at which she failed.
11. The day's counts exactly match the attempts already reported in all its sets.
12. Loads change no repetition and no set's summary. A corrected load gives the same answers as if
    it had been given from the start, in the sets that carry it too.
13. A load that the trainer gave a set is never replaced by a carried one.
14. A set counts the same whether its load was carried or given.
15. Unless the trainer asks for loads to be carried, a set has only the load that she gave it.
16. A squat or bench press that sticks and sinks back, as README.md defines it, is reported as
    failed. When the day's range is known, its rescue isn't a repetition.
17. A dropped deadlift's or press's bounce that falls over half way back never makes her next lift
    look slower.
18. The day's range never falls below 95% of the longest that it has been on this tracker, rounded
    down. The usual range counts as its first value.

## Other rules
- A report is never revised.
- Where a press reads just as unracking does, rule 1 wins over rule 7, and it isn't reported. The
  exception is a bar that was nudged 10 to 30 mm from its place, as below.
- Where a real rescue reads as a try, rule 8 wins, and nothing counts until the bar has been back to
  the hooks.
- A wrong length that the bar could have made is believed.
- A deadlift's stall under 50 mm, with one long pull after it, is the slack coming out.
- The trainer doesn't give the height of lockout. It's guessed until a set's first squat or bench
  press shows it.
- A lift that turns back before the top is partial if it got half way (three quarters for a squat or
  bench press), never stalled, averaged 0.25 m/s and hung for under 0.4 s, even if its rise took
  over 0.75 s. Otherwise it failed, even if it was held on purpose.
- A squat or bench press has begun to sink with the lowering that takes it over 20 mm down, unless
  it rises again. So a small rise that sags within 0.75 s hasn't stuck, however long it then hangs.
- After a failed squat or bench press, nothing counts until the bar is back up, so an unaided second
  try from the bottom is missed. A spotter's help that comes before a failure is reported can't be
  seen, and that lift counts.
- Without `usual_range_mm`, the day's first lift is full if it gets back to the top, or for a
  deadlift or press if it rises 200 mm. If it's over a ninth longer than the rest, none of those is
  full until a new tracker is made.
- The bar is moving once it has gone 10 mm, and has paused when 5 mm takes it 0.25 s.
- Of two middle lifts, the median is the shorter. A full lift covers 90% of the day's range.
- A lift is reported when it stops or turns at 90% of the way to the top or more, so a stall above
  that isn't measured. A shorter one, or a deadlift or press with no range to go by, is reported
  once it's lowered.
- A squat's or bench press's top is where its descent began. If the bar stopped on the way down, and
  the rest didn't cover the day's range, it's the set's last lockout. Before there is one, a stop
  within 200 mm of the hooks (80 mm for a bench press) is the end of the walkout, and so is the top.
- One whose descent covered the day's range may run on into racking, and is then measured only as
  far as its top. That's if it rises by over a ninth more than each of these: its descent, the day's
  range, and the way to the last lift's top.
- A squat or bench press that got 85% of the way back up hasn't failed. For a shorter one that's
  left, "at the hooks" is no more than 30 mm below them or the top, whichever is lower.
- Since it may have been lowered straight from the rack, it's also back up once it covers the day's
  range and may be at lockout. That's no more than 20 mm below the set's last lockout, or before
  there is one, 200 mm below the hooks for a squat and 80 mm for a bench press.
- A failed lift's bar is back up once it's no more than 30 mm below the top or the hooks. It also is
  if it may be at lockout, is no more than 20 mm below where it failed, and is 90% of the day's
  range above that lift's bottom. With no range to go by, the first two of those are enough.
- When the day's range is known, a bar that's back up may sag by under 100 mm, and it's still the
  rescue.
- A stalled bar may sag by under 100 mm, and it's still the same attempt, unless that takes it back
  to within 20 mm of its start. A deadlift or press that has been reported is over by the same rule.
- A bar that's still for 10 s ends its attempt, as ending the set does. A squat or bench press
  that's left at the bottom has failed, with a range and speed of 0.
- A set's first squat has to go over 200 mm below the hooks, and its first bench press over 80 mm.
  Later ones need 30 mm, and 100 mm below lockout. So put the device where walking out reads as a
  descent of less than the first figure.
- A set's first overhead press has to get 200 mm above where the bar was carried, and later ones 100
  mm. But 300 mm above both its start and the hooks is enough, unless it may be from the hooks. So
  is README.md's long rise from below them, which counts even if it then fails. A lower rise that's
  followed by a wait of 2 s was only the lifter getting set.
- A press's rise to no more than 180 mm above the hooks, that's then lowered to within 30 mm of
  them, was racking the bar. So one that low is reported only once it's lowered or left.
- An unracking that's lowered by over 300 mm, to the shoulders, doesn't count as carrying the bar.
- A press's bar is back on the hooks once it has been lowered to within 30 mm of them and rested for
  0.75 s, if that's 35 mm or more from the shoulders. Those are where the set's first press was
  lowered to.
- If it's lifted off by under 50 mm, it's still in the hooks, unless the shoulders may be there.
- If it then comes down 10 to 30 mm from its place before the set's first press, its next rise is
  the unracking, unless that's over 300 mm and is lowered to within 35 mm of its start, and not to
  that place. Then it was a press, and is reported as it's lowered.
- Until the shoulders are known, a later rise from a rest in the hooks is reported only once it's
  lowered. If it never stalled, and comes to a stop 35 mm or more above its start, it was unracking.
- A deadlift that rises under 50 mm isn't an attempt. Smaller rises add up to one, if they're under
  2 s apart and the bar doesn't come down between them, and so do a press's once the bar has been
  pressed. Until they do, one pull of 50 mm or more begins the lift afresh.
- A squat's or bench press's rises of under 20 mm don't begin a lift. One that's inched or crept up
  is measured from where it first rises that far at once, and so may be partial, with no stall.
- A low rise that doesn't come back down starts the lift's clock, if it's 20 mm for a squat or
  bench press, or 50 mm for a deadlift or press. The wait after it is then a stall.
- A lift is bounced if it begins within 0.25 s of the bar landing at 0.6 m/s or more. If it also
  ends within 0.35 s and two thirds of the fall, it's only a bounce.
- A lowering that stops or bounces is timed only from there, unless a squat or bench press was
  already deep enough to count.
- Mean speed includes stalls. Losses are rounded down, and lifts before the best aren't fatigue.
- A lift has a gap if readings stopped for 0.3 s while the bar was moving, or it had moved by the
  time they came back, anywhere from the lowering before it until it's reported or lowered. It
  counts, but isn't compared.
- A lift with a gap is judged by what was seen. If it's full it may set the day's range, and if it's
  failed it may lower the estimate, or have the next squat or bench press taken for its rescue.
- A silence that hides a press's lift-off may lose the set's presses.
- A reading is too fast if, allowing 20 mm, it needs over 10 m/s, or a gain of more than 1 m/s and 3
  g on the bar's recent speed. A wrong length that persists is believed once the bar could have got
  there.
- A full repetition with a gap counts in the volume and for the heaviest load, but gives no best.
- A load can be corrected, but not taken away.
- Only a failed attempt lowers an estimate, and a partial one doesn't.
- The limit of one and a half times is tested before a failure lowers the figure. An estimate may be
  over 1,000 kg.
- In the small caller, a set whose load is wrong still begins, as if its line gave none. A `set`
  line with no good reading after it begins none, so its load isn't carried.
