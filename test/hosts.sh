#!/bin/sh
set -e
# Builds the library, and runs the C programs that call it.

stet build --lib c barbell.stet -o dist/c
for program in tests trainer device; do
  cc -O2 -Wall -Wextra -Werror -Idist/c hosts/c/$program.c dist/c/libbarbell.a -lm -o dist/$program
done

dist/tests
dist/device | dist/trainer squat > dist/shown.txt
diff - dist/shown.txt <<'END'
 1  full     530 mm  0.63 m/s
 2  full     530 mm  0.67 m/s
 3  full     530 mm  0.58 m/s  13% slower
 4  partial  380 mm  0.51 m/s
 5  full     530 mm  0.47 m/s  30% slower  tired
 6  full     530 mm  0.22 m/s  66% slower  tired  stalled for 0.9 s
 7  failed   200 mm  0.23 m/s
5 full, 1 partial, 1 failed
best: number 2, at 0.67 m/s
later: 36% slower on average, and the last 66%
tired from number 5
END

printf '0 1400\n90000000 1400\n' | dist/trainer squat > dist/shown.txt 2> dist/refused.txt
diff - dist/refused.txt <<'END'
refused: over 60 s since the last good reading: if the device was really silent for so long, end the set and begin another
END

# Prints a set of deadlifts. Each argument is a lift's height and its step at each reading, in mm.
deadlifts() {
  awk -v lifts="$*" '
    function move(step, count) { while (count-- > 0) print (ticks += 1) * 10000, 3000 + (mm += step) }
    BEGIN {
      print 0, 3000
      move(0, 100)
      count = split(lifts, words, "[ /]")
      for (i = 1; i < count; i += 2) {
        move(words[i + 1], words[i] / words[i + 1]); move(0, 100)
        move(-3, words[i] / 3); move(0, 100)
      }
    }'
}

{
  echo set 80000; deadlifts 600/8 600/8
  echo set 10000; deadlifts 600/5 600/6
  echo load 2 100000
  echo set 120000; deadlifts 600/5 600/4
  echo set 100000; deadlifts 600/4
  echo set; deadlifts 600/6
  echo set 140500; deadlifts 300/2
} | dist/trainer deadlift > dist/shown.txt
diff - dist/shown.txt <<'END'
set 1, 80 kg
 1  full     600 mm  0.77 m/s
 2  full     600 mm  0.77 m/s
2 full, 0 partial, 0 failed
best: number 1, at 0.77 m/s
later: 0% slower on average, and the last 0%

set 2, 10 kg
 1  full     600 mm  0.48 m/s
 2  full     600 mm  0.58 m/s
2 full, 0 partial, 0 failed
best: number 2, at 0.58 m/s

set 3, 120 kg
 1  full     600 mm  0.48 m/s
 2  full     600 mm  0.39 m/s  19% slower
2 full, 0 partial, 0 failed
best: number 1, at 0.48 m/s
later: 19% slower on average, and the last 19%

set 4, 100 kg
 1  full     600 mm  0.39 m/s
1 full, 0 partial, 0 failed
best: number 1, at 0.39 m/s
33% slower than earlier at this load, tired

set 5, no load
 1  full     600 mm  0.58 m/s
1 full, 0 partial, 0 failed
best: number 1, at 0.58 m/s

set 6, 140.5 kg
 1  failed   300 mm  0.19 m/s
0 full, 0 partial, 1 failed

the day: 6 sets, 8 full, 0 partial, 1 failed
set 1, 80 kg: 2 full, 0 partial, 0 failed, best 0.77 m/s
set 2, 100 kg: 2 full, 0 partial, 0 failed, best 0.58 m/s
set 3, 120 kg: 2 full, 0 partial, 0 failed, best 0.48 m/s
set 4, 100 kg: 1 full, 0 partial, 0 failed, best 0.39 m/s, 33% slower than earlier at this load, tired
set 5, no load: 1 full, 0 partial, 0 failed, best 0.58 m/s
set 6, 140.5 kg: 0 full, 0 partial, 1 failed
volume: 700 kg
sets with an attempt but no load: 1
heaviest: 120 kg
estimated maximum: 140 kg
END

# A set whose load is wrong still begins, with none.
printf 'set 50000\nset 100\n0 3000\nload 2 50000\nset 102.5\n0 3000\n' |
  dist/trainer deadlift > dist/shown.txt 2> dist/refused.txt
diff - dist/refused.txt <<'END'
skipped a set that has no good reading
refused: the load has to be from 1000 to 1000000 grams
refused: no set has that number
skipped a load that isn't a whole number of grams
END
diff - dist/shown.txt <<'END'
0 full, 0 partial, 0 failed

set 2, no load
0 full, 0 partial, 0 failed

the day: 2 sets, 0 full, 0 partial, 0 failed
set 1, no load: 0 full, 0 partial, 0 failed
set 2, no load: 0 full, 0 partial, 0 failed
volume: 0 kg
sets with an attempt but no load: 0
heaviest: none
estimated maximum: none
END

{
  echo set 100000; deadlifts 600/6
  echo set; deadlifts 600/5
} | dist/trainer deadlift carry > dist/shown.txt
diff - dist/shown.txt <<'END'
set 1, 100 kg
 1  full     600 mm  0.58 m/s
1 full, 0 partial, 0 failed
best: number 1, at 0.58 m/s

set 2, 100 kg (carried)
 1  full     600 mm  0.48 m/s
1 full, 0 partial, 0 failed
best: number 1, at 0.48 m/s
16% slower than earlier at this load

the day: 2 sets, 2 full, 0 partial, 0 failed
set 1, 100 kg: 1 full, 0 partial, 0 failed, best 0.58 m/s
set 2, 100 kg (carried): 1 full, 0 partial, 0 failed, best 0.48 m/s, 16% slower than earlier at this load
volume: 200 kg
sets with an attempt but no load: 0
heaviest: 100 kg
estimated maximum: none
END

# A wrong load leaves the carried one, which follows a correction. A skipped set's isn't carried.
printf 'set 50000\n0 3000\nset 70000\nset 999\n0 3000\nset 50000\n0 3000\nload 1 60000\n' |
  dist/trainer deadlift carry > dist/shown.txt 2> dist/refused.txt
diff - dist/refused.txt <<'END'
skipped a set that has no good reading
refused: the load has to be from 1000 to 1000000 grams
END
diff - dist/shown.txt <<'END'
set 1, 50 kg
0 full, 0 partial, 0 failed

set 2, 50 kg (carried)
0 full, 0 partial, 0 failed

set 3, 50 kg
0 full, 0 partial, 0 failed

the day: 3 sets, 0 full, 0 partial, 0 failed
set 1, 60 kg: 0 full, 0 partial, 0 failed
set 2, 60 kg (carried): 0 full, 0 partial, 0 failed
set 3, 50 kg: 0 full, 0 partial, 0 failed
volume: 0 kg
sets with an attempt but no load: 0
heaviest: none
estimated maximum: none
END

for words in 'deadlift sometimes' 'deadlift carry carry' 'carry deadlift' 'curl carry' carry ''; do
  status=0
  dist/trainer $words < /dev/null > dist/shown.txt 2> dist/refused.txt || status=$?
  test $status -eq 2
  test ! -s dist/shown.txt
  echo 'usage: trainer squat|bench|press|deadlift [carry] < readings' | diff - dist/refused.txt
done
