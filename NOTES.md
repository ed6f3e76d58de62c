# Notes

## Rules that must always hold
1. Taking the bar off the rack never counts as a repetition, and nor does putting it back.
2. A lift that stalls and then continues counts once.
3. The full, partial and failed attempts in a summary exactly match those already reported.
4. A dropped bar's bounces never count as attempts.
5. Later speeds are compared with the set's fastest full repetition, and with nothing else.
6. A bad reading is refused, changes nothing, and never crashes the trainer's program.
