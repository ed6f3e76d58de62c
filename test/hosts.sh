#!/bin/sh
set -e
# Builds the library, and runs the C programs that call it.

stet build --lib c barbell.stet -o dist/c
for program in tests trainer device; do
  cc -O2 -Wall -Wextra -Werror -Idist/c hosts/c/$program.c dist/c/libbarbell.a -lm -o dist/$program
done

dist/tests
dist/device | dist/trainer squat > dist/shown.txt
diff - dist/shown.txt <<'END'
 1  full     530 mm  0.63 m/s
 2  full     530 mm  0.67 m/s
 3  full     530 mm  0.58 m/s  13% slower
 4  partial  380 mm  0.51 m/s
 5  full     530 mm  0.47 m/s  30% slower  tired
 6  full     530 mm  0.22 m/s  66% slower  tired  stalled for 0.9 s
 7  failed   200 mm  0.23 m/s
5 full, 1 partial, 1 failed
best: number 2, at 0.67 m/s
later: 36% slower on average, and the last 66%
tired from number 5
END

printf '0 1400\n90000000 1400\n' | dist/trainer squat > dist/shown.txt 2> dist/refused.txt
diff - dist/refused.txt <<'END'
refused: over 60 s since the last good reading: if the device was really silent for so long, end the set and begin another
END
