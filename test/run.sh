#!/bin/sh
# Tries the built program, $PROGRAM, in an empty folder.
set -eu

"$PROGRAM" --help | grep -q usage
test "$("$PROGRAM" 0)" = "The bag held, with 100% of its seal to spare."
