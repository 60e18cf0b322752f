#!/bin/sh
# Tries the built program, $PROGRAM, in an empty folder.
set -eu

"$PROGRAM" --help | grep -q usage

"$PROGRAM" 400 1200 5000 -o window.svg 2> verdict
test "$(cat verdict)" = "The bag burst at bend 3 of 3, at 5,000 m."
"$PROGRAM" 400 1200 5000 2> /dev/null | cmp - window.svg
