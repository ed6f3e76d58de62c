# barbell

A trainer clips a measuring cord to a barbell to see when a client's lifts begin to slow. Her C
program reads the device and passes each reading to this library, which tells her about each lift as
it ends: whether it was completed, how far and how fast the bar rose, and whether the client is
tiring. The library also sums up each set and the day, and estimates the most that the client could
lift. It follows squats, bench presses, overhead presses and deadlifts.

## Try it

These commands build the library, a small program that calls it, and a stand-in for the device. The
last one plays a hard set of squats.

```sh
stet release barbell.stet --lib c -o dist/c
cc -O2 -Idist/c hosts/c/trainer.c dist/c/libbarbell.a -o dist/trainer
cc -O2 hosts/c/device.c -lm -o dist/device
dist/device | dist/trainer squat
```
```
 1  full     530 mm  0.63 m/s
 2  full     530 mm  0.67 m/s
 3  full     530 mm  0.58 m/s  13% slower
 4  partial  380 mm  0.51 m/s
 5  full     530 mm  0.47 m/s  30% slower  tired
 6  full     530 mm  0.22 m/s  66% slower  tired  stalled for 0.9 s
 7  failed   200 mm  0.23 m/s
5 full, 1 partial, 1 failed
best: number 2, at 0.67 m/s
later: 36% slower on average, and the last 66%
tired from number 5
```

Each numbered line is one attempt. The client took the bar out of the rack before the first, and
spotters brought it up after the last, and neither of those was counted.

## Words

- The **hooks** are where the bar rests in the rack. Heights are measured from there, or from the
  floor for a deadlift.
- **Unracking** is taking the bar out of the rack, and **racking** is putting it back. Unracking
  begins with the **lift-off**, which raises the bar off the hooks, and ends with the **walkout**,
  which carries it to where she lifts.
- **Lockout** is where she holds the bar between squats or bench presses, with her legs or arms
  straight. A lift's **top** is the height that it has to get back to, where its descent began.
- A **press**, by itself, is an overhead press.
- The **day's range** is how far the bar rises in one of her good lifts. The library learns it, and
  you can start it off with her **usual range**. A rise **covers** it by going 90% of that far.
- An attempt, or repetition, is **full** if she completed it and it covers the day's range,
  **partial** if she chose a shorter one, and **failed** if she couldn't get the bar up. A failed
  lift is also called a **miss**, and a **rescue** is a spotter bringing the bar up after one.
- A lift **stalls** if it stops on the way up and then goes on. It **sags** if it sinks a little
  while it's stalled.
- A set's **best** is its fastest full lift. A later one is **tired** once it's slower than that by
  the **loss limit**, which you choose and is usually 20%.
- A **stroke** is one unbroken movement of the bar, up or down. The library cuts the readings into
  strokes, and judges those.

## What's proved and what's only tested

These are proved, whatever readings the library is given:

- If a set begins in a rack, nothing is reported for as long as the bar stays near it.
- However a lift stalls, it isn't reported twice before the bar starts to come down.
- The counts in a set's summary, and in the day's, are exactly those of the attempts reported.
- The signs of fatigue and the day's total weight are worked out correctly from those reports.
- A set's load changes no report of a lift, and a corrected load leaves no trace of the wrong one.
- The estimate is never under the heaviest load with a full lift, and never reaches a heavier one
  with a failed lift.
- The day's range never falls below 95% of the longest that it has been, rounded down.
- A reading that's out of range, out of order or far too fast is refused and changes nothing, and no
  reading crashes the library.

Some more is proved only of strokes, and only under the conditions that are given below. Each lift
in a set of plain, unbroken lifts counts once. A dropped bar's bounces don't count. A squat or bench
press that sticks and sinks back is failed, and its rescue doesn't count.

**That the reports match what she really did is only tested.** That covers cutting the readings into
strokes, every time, range and speed, most of the choice between full, partial and failed, and the
estimate's figure. Where a proof speaks of a full or failed lift, it means one that was reported so.
The counts, the total weight and the estimate share any mistake in those reports.

All the tests use a simulated lifter. **The thresholds haven't been tried on a real device's
readings.**

The rest of this page has [advice for clients](#advice-for-clients) and
[how to call the library](#calling-it). Then come the limits and the exact proofs, for
[every exercise](#every-exercise), [squats and bench presses](#squats-and-bench-presses),
[overhead presses](#overhead-presses) and [deadlifts](#deadlifts), and
[all that's only tested](#whats-only-tested-in-full).

## Advice for clients

A cord can't see a spotter or an intention, so it helps if she handles the bar in these ways.

For any exercise:

> If you want an estimate of your maximum, make each lift as fast as you can.

For a squat or a bench press:

> Stop at lockout before your first repetition, and take that one down in one movement. Stop at
> lockout again before you rack the bar. Put it back on the hooks that it came from, and don't drop
> it until the set has been ended. If you take it out again, stand in the same place.

For an overhead press:

> Take the bar off the hooks in one movement. If you need more than one, finish them less than
> 18 cm above the hooks. Stop at your shoulders, and then press. To rack the bar, lift it no higher
> than that, lower it in one movement, and leave it there for two seconds. Don't otherwise rest it
> at the height of the hooks.

For an overhead press, if the device reads her shoulders as within 5 cm of the hooks:

> Always lift the bar off by 5 to 18 cm, and lower your first press in one movement.

## Calling it

Make one tracker for each client and exercise, and keep it for the day, since it holds their sets
and learns their range of movement. dist/c/barbell.h describes every call and field.

```c
barbell_Setup setup = {.exercise = barbell_Exercise_squat, .loss_limit_percent = 20};
barbell_TrackerOrRefusal made = barbell_Tracker_new(&setup);
if (made.kind != barbell_TrackerOrRefusal_ok) return 1;
barbell_Tracker *tracker = &made.ok;

// read_device and the show_ functions are yours.
barbell_Reading reading;
if (read_device(&reading) &&
    barbell_Tracker_begin_set(tracker, &reading).kind == barbell_NothingOrRefusal_ok) {
  barbell_NothingOrRefusal given = barbell_Tracker_give_load(tracker, 1, 100000);  // 100 kg.
  if (given.kind == barbell_NothingOrRefusal_failed) show_refusal(given.failed);
  while (read_device(&reading)) show_answer(barbell_Tracker_push(tracker, &reading));
  show_answer(barbell_Tracker_end_set(tracker));  // It may return one last repetition.
  show_summary(barbell_Tracker_summary(tracker));
}

barbell_DaySummary day = barbell_Tracker_day_summary(tracker);
for (int64_t number = 1; number <= day.sets; number++) {
  show_set(barbell_Tracker_read_set(tracker, number).ok);
}

barbell_drop_Tracker(tracker);
```

- **Begin each set with the bar at rest in the rack or on the floor,** since unracking is recognized
  from there. End it before you unclip the cord.
- Push at least 25 readings a second, in microseconds and millimeters, even while the bar is still.
  Noise of 2 mm either way is fine. If a reading is refused, carry on with the next. But if the
  device was really silent for over 60 s, each one is refused as `too_late`, until you end the set
  and begin another.
- `phase`, `range_mm`, `summary`, `read_set` and `day_summary` can be called at any time, for a live
  display.
- Only the tracker has to be freed. Use it from one thread at a time.
- An exercise or a mount that isn't one of the header's constants aborts the program, as running out
  of memory does. That's checked at run time.

### Sets and loads

Sets are numbered from 1 as they begin, empty ones too. `give_load` gives or corrects the load of
any set that has begun, from 1,000 to 1,000,000 g. A wrong number is refused as `bad_set_number`,
and otherwise a wrong load as `bad_load`.

`read_set` returns a set's load and summary. It also has the loss of the set's best speed from the
fastest best among the earlier sets of exactly that load, and is marked tired when that reaches the
loss limit.

`day_summary` has the counts of all the sets, the heaviest load with a full repetition, the estimate
and the volume, which is the total weight of the full repetitions. A set with no load is in the
counts alone, so see `sets_without_load`. `volume_g` is optional only in case it passes 64 bits,
which no real day can.

To give a load only when the plates change, set `.carries_loads = true` in the setup. Each set then
begins with the load of the set just before it, if that has one, even if that set was empty. A
carried load counts wherever a given one does, and `read_set` marks it with `is_load_carried`.
Giving the set a load of its own takes the mark away, even if the figure is the same.

**A load that's given late or corrected also reaches the sets after it,** up to the next one that
was given its own. So if you forgot a change of plates, give the new load to just the first set that
had it.

### A day in the small caller

The small caller is hosts/c/trainer.c, and hosts/c/device.c stands in for the device. For a day of
sets, put a line `set GRAMS` before each one's readings, or just `set` if it has no load yet. A line
`load NUMBER GRAMS` gives or corrects a load later. Each set is printed as it goes, and then the
day. One set with no load is printed as in "Try it".

```sh
(echo set 100000; dist/device; echo set; dist/device; echo load 2 102500) |
  dist/trainer squat | tail -n 7
```
```
the day: 2 sets, 10 full, 2 partial, 2 failed
set 1, 100 kg: 5 full, 1 partial, 1 failed, best 0.67 m/s
set 2, 102.5 kg: 5 full, 1 partial, 1 failed, best 0.67 m/s
volume: 1012.5 kg
sets with an attempt but no load: 0
heaviest: 102.5 kg
estimated maximum: none
```

With `dist/trainer squat carry`, a set that's given no load has that of the set before it, and is
printed as in `set 2, 100 kg (carried)`.

### The estimate

**The estimate needs lifts made as fast as she can.** It comes from how her speed falls as the load
rises, so an easy-paced set makes it wrong.

A least-squares line is fitted to the three heaviest different loads that have a best, each with its
fastest. The estimate is the load at which that reaches 300 mm/s for a squat, 170 for a bench press,
190 for an overhead press or 150 for a deadlift, rounded down to a kilogram. There's none with fewer
than three such loads, if the line doesn't fall, or if it's over one and a half times the heaviest
of the three.

What she really did outranks the line. If the figure reaches a load at which she failed, and that's
heavier than all that she lifted in full, it's lowered to the last whole kilogram under that. It's
then raised to the heaviest load that she lifted in full, if it's under that.

It goes by what was reported, so the limits below apply to it too. A lift that a spotter helped may
be full, and a failure in a set with no load isn't seen.

## Every exercise

The limits here and in the next three sections are cases that a cord can't decide, with the answers
that the library gives. NOTES.md has the finer thresholds.

### The day's range

The range is the median of the day's nine longest full lifts, but **never less than 95% of the
longest that it has been on this tracker,** rounded down. The usual range counts as its first value.
So you can see when a client cuts her depth, though a lift of 86% of that longest may still be full.

But a first lift that's too long sets it too. After one of 570 mm, or a first squat that ran on into
racking, her usual 500 mm lifts are partial or failed all day, and no fatigue is shown.

**If that happens, end the set, read the day's sets and drop the tracker. Then make a new one, with
her real range as `usual_range_mm`.** The new one's day begins with no sets. Giving the range from
the start keeps one long lift from setting it.

### Wrong readings

A reading that's over 60 s later than the last good one is refused, so one stray time doesn't lose
the set. The limits are:

- A wrong time that's less far ahead, or one that begins a set, still costs the readings until the
  clock catches up. If the one that begins a set is over 60 s behind, the set has to be begun again.
- A wrong time that's 10 s or more ahead ends the attempt under way, as 10 s of stillness does. So a
  squat that's paused at the bottom then fails, and isn't marked `has_gap`.
- A wrong length that the bar could have made is believed. At 25 readings a second, one spike of
  70 mm is a failed deadlift. A longer fault can be a very fast full lift, and then later ones look
  tired.

### Missing readings

A lift has a **gap** if the device fell silent as the bar moved. It's marked `has_gap`, and it
counts, but its speed isn't compared with any other. It's judged by what was seen, so:

- If it's full, it may set the day's range. A first deadlift of 600 mm that was seen only to 300
  makes the range 300, and a later miss at that height is then full, with no mark.
- A good lift whose top was hidden may be called failed. That may lower the estimate, and the day's
  summary doesn't show that it rests on a guess.
- After a squat or bench press that's failed in that way, the next one is taken for its rescue. It's
  in no count, and nothing says so.
- A silence that hides a press's lift-off may lose all the set's presses, and nothing says so.

### Bounces and low rises

A **hard landing** is the bar arriving at the bottom at 0.6 m/s or more. A lift that begins within
0.25 s of one is marked `is_bounced`. If the rise also ends within 0.35 s and two thirds of the
fall, it's **only a bounce**, and no attempt. The limits are:

- A higher or longer bounce may count. A deadlift of 2 m that's dropped, and bounces 700 mm, adds a
  failed attempt.
- When a deadlift's or a press's rise is only a bounce, and falls over half way back, it's no part
  of the next lift. One of 50 mm or more that stays higher than that still begins a lift that
  follows within 10 s, which then reads as stalled and slow. So does a squat's or bench press's
  bounce that stays over 20 mm above where it landed, and falls by under 100 mm.
- Any other low rise that doesn't come back down starts the lift's clock too, if it's 20 mm for a
  squat or bench press, or 50 mm for a deadlift or press. The wait after it is then a stall, and the
  lift may be marked tired. A bar that comes 25 mm back out of her chest does that, and so does one
  that rolls far enough on the floor to draw out 70 mm of cord.

### What's proved of any readings

The claims are on the calls in barbell.stet, and proved.stet says where to find each rule's proof.

- **Stalls.** While the phase is lifting or paused, at most one repetition is reported, however
  often and however long the bar stalls.
- **Stalls that sag.** Once the library has seen a lift get under way, it's reported exactly once,
  and from its bottom, if it sags by under 100 mm, stays over 20 mm above its start, and takes under
  10 s. Under way means 50 mm up in one movement, while the library is waiting for a lift. Each
  exercise's section adds its own conditions.
- **Summaries.** The full, partial and failed counts are exactly those of the repetitions returned
  since the set began. So are the stalled and bounced counts.
- **Fatigue.** Only full repetitions that aren't marked `has_gap` are compared. Each one's loss is
  from the fastest of those before it in the set, and it's marked tired just when that reaches the
  limit. A summary's best is the fastest of them all. Its mean loss, last loss and `tired_from` are
  those of the ones after the best.
- **Sets.** Each set that begins gets the next number and no load of its own, and keeps the
  repetitions that were returned during it. Reading it gives their summary and its latest load. A
  number or a load is refused just as "Sets and loads" says.
- **Loads** change no repetition and no set's summary. Once a set has begun, it makes no difference
  when its load is given, or whether a wrong one was given first.
- **Carried loads.** A set that was given a load keeps it until it's given another. With the choice
  on, any other set always has the load of the set just before it, or none if it's the first. With
  it off, it has none. A set is marked as carried just when it has a load and was given none. Giving
  a set the load that it carries changes nothing but that mark, in any set or in the day's summary.
- **Slowing between sets.** A set has a loss just when it has a load, a best and an earlier best at
  that load. It's from the fastest of those, and the set is tired just when it reaches the limit.
- **The day's summary.** Its counts are exactly those of the repetitions returned in all its sets.
  The volume, the number of sets with an attempt but no load, and the heaviest load are exact too.
- **An estimate** is never under the heaviest load that she lifted in full, and never reaches a
  heavier one at which she failed. For any three points, whether their line falls and the kilogram
  at which it reaches a speed are exact. The rest of the estimate is only tested.
- **The day's range** is the median of the nine longest full lifts in all the day's sets, counting
  the usual range as one, or 95% of the longest that it has been, if that's more. So it never falls
  below 95% of anything that `range_mm` has returned. Once it's known, no lift is full without
  covering 90% of it, and any reported deadlift or press that does is full.
- **Refusals.** A reading is refused if it's out of range, out of order, over 60 s later than the
  last good one or needs over 10 m/s, and is otherwise taken during a set if it needs 1 m/s or less.
  Both speeds allow 20 mm. The refusal is `too_late` just for those late ones that are in range. A
  refused call changes nothing, and no reading makes the library panic.

### What's proved of strokes

Cutting the readings into strokes, timing those and passing them on to be judged is only tested.

- **A bounce** is never reported if it begins within 0.25 s of a landing at 0.6 m/s or more, and
  rises for at most 0.35 s and two thirds of the fall.
- **Clean lifts.** In a set of nothing but clean lifts, each is reported once. It's measured from
  its bottom to its end, with no stall and none of the unracking, if that kept to its exercise's
  limits. A clean lift goes up in one stroke of over 0.35 s and down in one, with no other movement
  and no rest of 10 s before the next. Each exercise's section adds its own conditions.

## Squats and bench presses

### Unracking and racking

A cord that slants to the rack makes walking out look like a descent, and walking in like a lift. So
the bar counts as **near the rack** down to 200 mm below the hooks for a squat, and 80 mm for a
bench press. Put the device where the walkout reads as less than that.

You don't give the height of lockout, so it's guessed until a set's first lift shows it. Giving
`usual_range_mm` covers most lapses from the advice for clients. These are left:

- If she goes straight down from the lift-off before the day's range is known, her first lift may be
  called failed, and her second not reported.
- A first lift that covers the day's range, and stops near the rack, is full. So if that range is
  much too short, a failure there is reported as full.
- If she stops near the rack in her first descent, that's taken for the top. A lift that stalls or
  fails there is reported as complete.
- If a lift runs on into racking, that's left out only if it adds over a ninth to a full descent,
  and the day's range is known. Otherwise the lift reads long and slow, and a shallow one may be
  full.
- If a second walkout reads over 100 mm lower than the first, the rest of the set may be lost.
- A set's first lift has to go lower than near the rack, or nothing counts. Walking out toward a
  device that's above the bar reads as a rise, so put such a device over the rack.

**The bar has to go back on hooks no more than 30 mm below where the set began,** or taking it out
again may count. To use lower hooks, end the set and begin another.

### Leaving the bottom

Rises of under 20 mm don't begin a lift. So one that's inched or crept up is measured from where it
first rises that far at once, and may be partial, with no stall and no sign of fatigue.

### Misses

**A lift that rises 50 mm or more and sinks back has failed, if it began to sink 0.75 s or more
after leaving the bottom and wasn't only a bounce.** The limits are:

- A smaller rise, or one under 100 mm that sinks sooner, is taken for settling at the bottom. If a
  spotter then lifts the bar within 10 s, that's a full lift. So is one that she never moved at all.
- It has sunk back once it's 100 mm down, or within 20 mm of the bottom. A spotter who takes it
  before that can't be seen, and the lift counts as one that stalled.
- A pause can hide the first 10 mm of a slow movement. So a rise may be judged either way if it's
  within about that of 50 mm, or within a quarter of a second of 0.75 s. A bar that sinks at under
  30 mm a second may seem to have stuck first.
- A lift that got 85% of the way up hasn't failed. It's partial if it's short of the day's range,
  and otherwise full. Its rescue is another lift, which may be full and so raise the estimate. If
  the bar is instead lowered to the bottom and left there, that adds a failed attempt of 0 mm.
- A **brisk** lift is one that never stalled, and averaged 0.25 m/s or more. One that turns straight
  back from three quarters of the way up is partial, however long its rise took.

The bar is **left** when the set ends, or when it has been still for 10 s. **A lift that's left
under 85% of the way up has failed if it wasn't brisk, even at the hooks.** The limits are:

- One that's left at the hooks hasn't failed if it was brisk, or covers the day's range. With no
  range to go by, a brisk one is full.
- If the bar is taken out again within the 10 s, that reads as the rest of a lift that stalled.

**A bar that's dropped from the top after its last lift is a failed attempt,** since it reads just
as one that she couldn't get up.

### Rescues

After a failed lift, nothing counts until the bar is back up, so a spotter's rescue isn't a
repetition. **A second try falls short, and doesn't bring the bar back up, if it ends over 30 mm
below both the top and the hooks, and under 90% of the day's range above the failed lift's bottom.**
The limits are:

- A second try that she completes unaided is taken for the rescue, and isn't reported.
- Short, brisk repetitions that turn back under three quarters of the way up read as a miss and its
  second tries. So three of those and then a full one are reported as just one failed attempt.
- The rule needs the day's range, so give `usual_range_mm` before a heavy single. With no range to
  go by, a second try that gets about as high as the failure, and near the rack, is taken for the
  rescue. The real rescue is then reported as a full lift.
- A second try that gets higher than the rule says may be taken for the rescue in the same way.
- Once the bar is back up, sinking by 100 mm or more begins a new lift, even in a spotter's hands.
- If she goes straight down from the lift-off, and not to her full depth, a rescue to a lockout over
  30 mm below the hooks reads as a try. So do the lifts after it, until she racks the bar. A shallow
  lift like that may itself be called failed.

### What's proved of any readings

- **Unracking.** Nothing is reported in a set while the bar has stayed near the rack. No lift is
  ever reported as beginning at the hooks or above them.
- **Stalls that sag** count once, as in every exercise, if the lift follows a descent that's deep
  enough to count (see NOTES.md). After a failure, the bar has to have been brought back up first.

### What's proved of strokes

- **Clean lifts** count once, as in every exercise, if each goes over 200 mm below the hooks, and at
  least 90% of the way back up. It has to begin and end no more than 100 mm below them, and a
  shallow one has to begin no lower than the last one ended. One that rises over a ninth beyond its
  descent may be measured only to where that began.
- **Misses.** A squat or bench press that sticks and sinks back is reported as failed, from its
  bottom, however it stalls and sags first. That's if all of these hold:
  - It follows a descent that's deep enough to count, and its first stroke rises 50 mm or more. That
    takes over 0.35 s, or doesn't come straight from a hard landing.
  - It stays under 85% of the way to the top that the library found, and under 90% of the day's
    range. If it gets three quarters of the way, it sinks back 0.4 s or more after its last rise.
  - Its sags end under 100 mm below its highest point and over 20 mm above its bottom. It then sinks
    to within 20 mm of its bottom, or 100 mm below the end of its first stroke.
  - Each lowering to over 20 mm below its highest point begins 0.75 s or more after it left the
    bottom, with as much time to spare as 10 mm of that lowering takes.
- **Short struggles.** If a squat or bench press that stalled or averaged under 0.25 m/s is
  reported, and it's under both 85% of the way to the top that the library found and 90% of any
  day's range, it's failed. That's wherever the bar was left.
- **Rescues.** Once a squat or bench press has been reported as failed, and if the day's range is
  known, no try that falls short is reported, however many there are. Nor is the rescue that follows
  them, if it sags by under 100 mm. Falling short is as in "Rescues" above, from the top that
  the library found.

## Overhead presses

### Unracking and racking

Unracking and pressing both go up, so there's a rule. **Each time the bar leaves the hooks, its
first rise is the unracking, however high it goes. Until the next press, so is any further rise that
stops within 180 mm above the hooks.**

Racking goes up too. So a rise to no more than 180 mm above the hooks is reported only once it's
lowered, or the set ends, or it has been still for 10 s. If it's lowered to within 30 mm of the
hooks, it was racking.

Outside the advice for clients, the cord can't tell these from a press:

- An extra step that ends higher than 180 mm may be taken for a press, or for the start of one.
- A press that fails below 180 mm and comes down to the hooks is taken for racking.
- A press from a second's pause in a dip, at the height of the hooks, may be taken for unracking.
- Until a press has been lowered to her shoulders, a bar that she puts back looks like one that's
  held at the height of the hooks. So her next rise is an extra step, as above. It can still go
  overhead, if it comes down to her shoulders within 10 s.
- Until then, a nudge that leaves the bar 10 to 30 mm from its place may have taken it to low
  shoulders. So if she lifts it overhead and brings it back there, that's a press.

### Presses that stall or fail low

**A set's first press has to get 200 mm above where the bar was carried, which is about the height
of the lift-off, and later ones 100 mm.** But 300 mm above both its start and the hooks is enough,
unless it may be from the hooks. The limits are:

- A press that fails lower than that isn't reported. After a lift-off to 130 mm, a first press that
  fails at 320 is lost.
- A lower rise that's followed by a wait of 2 s was only her getting set. So a press that stalls
  there for that long is measured from the stall. It may be called partial or failed, or if it's the
  day's first, it may make the day's range too short.
- If the first press after unracking stalls below 180 mm, it counts once, but is measured from the
  stall, and so may be called partial or failed.
- If she catches a press on bent knees and stands up by 50 mm or more, that begins her next press,
  unless she then waits for 2 s. It reads as long, stalled and tired, and the day's range grows.

### Shoulders near the hooks or below them

**A rise of over 300 mm, from over 30 mm below the hooks to over 200 mm above them, is a press
however high the lift-off was, and is reported even if it fails.** The limits are:

- From shoulders below the hooks, racking the bar by a rise like that is a press too. A shorter or
  lower press is lost unless it gets as far above the lift-off as any other has to. One that stops
  at the height of the hooks, or waits 2 s before it's that high, may be cut in two.
- From shoulders at the height of the hooks, any press that stalls below 180 mm is measured from the
  stall, and so may be called partial or failed. So is a first one that stalls up to 20 mm above
  where the bar was lifted off to.
- Her presses aren't reported if her shoulders are within 10 mm of the hooks after a lift-off of
  under 50 mm, or within 30 mm after one that went overhead.
- If her shoulders read within 50 mm of the hooks, as they can with a slanting cord, racking may not
  be seen at all. Unless she keeps to the advice for such shoulders, an unracking may count, or her
  presses may not. Moving the device avoids this.

### What's proved of any readings

- **Unracking.** Nothing is reported in a set while the bar has stayed no more than 200 mm above the
  hooks. If a set begins with a rise from the hooks, nothing is reported before the bar rises again,
  however high it went.
- **Stalls that sag** count once, as in every exercise, if the press doesn't come straight from a
  hard landing. It has to be from over 30 mm above the hooks, and get over 180 mm above them. It
  also has to get 100 mm above where the bar was carried, or 200 mm if it's the set's first.

### What's proved of strokes

- **Clean lifts** count once, as in every exercise, if each rises by over 300 mm, from shoulders
  over 30 mm above the hooks, and comes back to them. No rise in the unracking may start below the
  hooks.
- **Presses from below the hooks.** One stroke of over 300 mm and 0.35 s, from over 30 mm below the
  hooks to over 200 above, that's then lowered by 100 mm, is reported once and whole. That's however
  the bar left the rack, so long as no earlier rise is still waiting to be judged.
- **Racking a press.** A rise to no more than 180 mm above the hooks isn't reported as it ends, or
  when its next stroke lowers it to within 30 mm of them, if no earlier rise is waiting to be
  judged.
- **Unracking a press again.** If the bar is lowered straight from the shoulders to the hooks, by
  one stroke from over 30 mm above them, and rests for 0.75 s, its next rise isn't reported, however
  high. The library has to have found the shoulders, 35 mm or more from the bar's place.
- **A dropped bar** has the same proof as a deadlift's, below.

## Deadlifts

### Leaving the floor

A stall under 50 mm, with one long pull after it, is the slack coming out of the bar. The lift is
measured from there, so it may fall short of the day's range. A 420 mm lift that stalls at 45 mm and
is held at the top is reported as failed.

### What's proved of any readings

- **Stalls that sag** count once, as in every exercise, if the lift doesn't come straight from a
  hard landing.

### What's proved of strokes

- **Clean lifts** count once, as in every exercise, if each rises 50 mm or more and is put back
  down. Any handling before the first has to stay lower than that.
- **A dropped bar.** When the bar is dropped by 120 mm or more, no run of rises that are each only a
  bounce is reported, even if it includes gentler ones of under 50 mm, so long as each falls over
  half way back. If the stroke after them is lowered and reported, it's measured from its own start,
  with no stall.

## What's only tested, in full

- That real lifts are found, the phases themselves, and whether any other short lift is partial or
  failed.
- That a good squat or bench press is called full, and that putting the bar back is no part of a
  lift.
- Other presses from shoulders within 30 mm of the hooks or below them, a press's low stall, and a
  lift that's bounced or inched up.
- That a clean lift counts once its set has had anything else in it, such as a stall, a rescue, a
  racking or a second walkout.
- Unracking a press again, if the bar was lifted on its way back to the hooks.
- That a lift's top is found.
- That a lift with missing readings is marked `has_gap`, and which lifts are marked `is_bounced`.
- That a dumped squat or bench press is one failed attempt, however it bounces.
- Times, ranges and speeds, from which the losses and the day's range are worked out. Mean speeds
  are within about 5% for the simulated lifter. A lift that starts and ends more gently reads about
  10% fast.
- Which three points and which speed the estimate uses, when there is none, and how far a failure
  lowers it or a heavier lift raises it. Generated days are compared with a slow model.
- What the small caller prints.
- Which readings between 1 and 10 m/s are refused, and that either mount gives the same answers.
