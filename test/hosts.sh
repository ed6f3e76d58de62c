#!/bin/sh
set -e
# Builds the library, and runs the C programs that call it.

stet build --lib c barbell.stet -o dist/c
cc -O2 -Wall -Wextra -Werror -Idist/c hosts/c/tests.c dist/c/libbarbell.a -lm -o dist/tests
dist/tests
