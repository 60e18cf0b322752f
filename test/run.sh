#!/bin/sh
# Tries the built program, $PROGRAM, in an empty folder.
set -eu

"$PROGRAM" --help | grep -q usage
test "$("$PROGRAM" 0)" = "0 m, 1013 hPa"
