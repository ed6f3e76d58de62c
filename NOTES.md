# Notes

README.md explains the words that are used here.

## Rules that must always hold
1. Taking the bar off the rack never counts as a repetition, and nor does putting it back. Within
   the limit that README.md gives, it's no part of one either, or of the day's range. A squat or
   bench press has to go back on hooks no more than 30 mm below where the set began.
2. A lift that stalls and then continues counts once.
3. The full, partial and failed attempts in a summary exactly match those already reported.
4. A dropped bar's bounces never count as attempts.
5. In a repetition's loss and a set's summary, later speeds are compared with the set's fastest full
   repetition, and with nothing else.
6. An impossible reading is refused and changes nothing, so the set goes on as if it had never been
   pushed. It never crashes the trainer's program.
7. However the bar left the rack, clean presses from the shoulders afterward are each reported once,
   within the limit that README.md gives.
8. When the day's range is known, bringing the bar up after a failed squat or bench press isn't a
   repetition, however many tries came between. A try is a rise that ends over 30 mm below both the
   top and the hooks, and under 90% of that range above the failed lift's bottom.
9. A lift that runs on into racking counts once.
10. An estimate is never under the heaviest load that she lifted in full, and never reaches a
    heavier one at which she failed.
11. The day's counts exactly match the attempts already reported in all its sets.
12. Loads change no repetition and no set's summary. A corrected load gives the same answers as if
    it had been given from the start, in the sets that carry it too.
13. A load that the trainer gave a set is never replaced by a carried one.
14. A set counts the same whether its load was carried or given.
15. Unless the trainer asks for loads to be carried, a set has only the load that she gave it.
16. A squat or bench press that sticks and sinks back, as README.md defines it, is reported as
    failed.
17. A dropped deadlift's or press's bounce that falls over half way back never makes her next lift
    look slower.
18. The day's range never falls below 95% of the longest that it has been on this tracker, rounded
    down. The usual range counts as its first value.

## Other rules

### Every exercise
- A report is never revised.
- The bar is moving once it has gone 10 mm, and has paused when 5 mm takes it 0.25 s.
- A stalled bar may sag by under 100 mm, and it's still the same attempt, unless that takes it back
  to within 20 mm of its start. A deadlift or press that has been reported is over by the same rule.
- A bar that's still for 10 s ends its attempt, as ending the set does.
- A lift is reported when it stops or turns at 90% of the way to the top or more, so a stall above
  that isn't measured. A shorter one, or a deadlift or press with no range to go by, is reported
  once it's lowered.
- A lift that turns back short of the top is partial if it was brisk, hung for under 0.4 s and got
  far enough. That's half way for a deadlift or press, and both three quarters and 100 mm for a
  squat or bench press. Otherwise it failed, even if it was held on purpose.
- Without `usual_range_mm`, the day's first lift is full if it gets back to the top, or for a
  deadlift or press if it rises 200 mm.
- Of two middle lifts, the median is the shorter.
- A lowering that stops or bounces is timed only from there, unless a squat or bench press was
  already deep enough to count.
- Mean speed includes stalls. Losses are rounded down, and lifts before the best aren't fatigue.
- A lift has a gap if readings stopped for 0.3 s while the bar was moving, or it had moved by the
  time they came back, anywhere from the lowering before it until it's reported or lowered. If that
  lowering stopped on the way and then went on down, only its last part is looked at.
- A reading is too fast if, allowing 20 mm, it needs over 10 m/s, or a gain of more than 1 m/s and 3
  g on the bar's recent speed. A wrong length that persists is believed once the bar could have got
  there.

### Squats and bench presses
- After a set's first full or partial lift, a descent is deep enough to count once it's over 30 mm
  below the hooks and 100 mm below lockout.
- If the bar then stops on the way down, and the rest of the descent doesn't cover the day's range,
  the top is the set's last lockout.
- A lift whose descent covered the day's range has run on into racking, and is measured only as far
  as its top, if it rises by over a ninth more than each of these: its descent, the day's range, and
  the way to the last lift's top.
- A lift has begun to sink with the lowering that takes it over 20 mm down, unless it rises again.
  So a small rise that sags within 0.75 s hasn't stuck, however long it then hangs.
- One that's left at the bottom has failed, with a range and speed of 0.
- Two heights say whether the bar is up. It's *at the hooks* when it's no more than 30 mm below them
  or the top, whichever is lower. It *may be at lockout* when it's no more than 20 mm below the
  set's last lockout, or before there is one, when it's near the rack.
  - A lift that covers the day's range is complete once it may be at lockout, since it may have been
    lowered straight from the rack.
  - A failed lift's bar is back up once it's at the hooks. It also is if it may be at lockout, is no
    more than 20 mm below where it failed, and covers any day's range from that lift's bottom. With
    no range to go by, the rescue ends there, and any sag may begin a new lift.

### Overhead presses
- Where a press reads just as unracking does, rule 1 wins over rule 7, and it isn't reported. The
  exception is a bar that was nudged 10 to 30 mm from its place, as below.
- An unracking that's lowered by over 300 mm, to the shoulders, doesn't count as carrying the bar.
- The bar is back on the hooks once it has been lowered to within 30 mm of them and rested for
  0.75 s, if that's 35 mm or more from the shoulders. Those are where the set's first press was
  lowered to.
- A bar that's lifted off by under 50 mm is still in the hooks, unless the shoulders may be there.
  If it then comes down 10 to 30 mm from its place before the set's first press, its next rise is
  the unracking, unless that's over 300 mm and is lowered to within 35 mm of its start, and not to
  that place. Then it was a press, and is reported as it's lowered.
- Until the shoulders are known, a later rise from a rest in the hooks is reported only once it's
  lowered. If it never stalled, and comes to a stop 35 mm or more above its start, it was unracking.

### Deadlifts and overhead presses
- A rise of under 50 mm isn't an attempt. Smaller rises add up to one, if they're under 2 s apart
  and the bar doesn't come down between them, though a press's do so only once the bar has been
  pressed. Until they do, one pull of 50 mm or more begins the lift afresh.

### Loads and the estimate
- A full repetition with a gap counts in the volume and for the heaviest load, but gives no best.
- A load can be corrected, but not taken away.
- The limit of one and a half times is tested before a failure lowers the figure. An estimate may be
  over 1,000 kg.
- In the small caller, a set whose load is wrong still begins, as if its line gave none. A `set`
  line with no good reading after it begins none, so its load isn't carried.
