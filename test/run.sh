#!/bin/sh
# Tries the built program, $PROGRAM, in an empty folder.
set -eu

expect_svg() {
  python3 -c 'import sys, xml.dom.minidom; xml.dom.minidom.parse(sys.argv[1])' "$1"
  if grep -qE 'NaN|Infinity' "$1"; then echo "$1 has a number that isn't finite"; exit 1; fi
}

"$PROGRAM" --help | grep -q usage

"$PROGRAM" 400 1200 5000 -o window.svg 2> verdict
test "$(cat verdict)" = "The bag burst at bend 3 of 3, at 5,000 m."
"$PROGRAM" 400 1200 5000 2> /dev/null | cmp - window.svg
expect_svg window.svg

# The most extreme heights.
"$PROGRAM" --packed-at -100000 -100000 100000 -o up.svg
"$PROGRAM" --packed-at 100000 100000 -100000 -o down.svg
"$PROGRAM" --packed-at -100000 -o lowest.svg
"$PROGRAM" --packed-at 96800 -o highest.svg
expect_svg lowest.svg
expect_svg highest.svg
expect_svg up.svg
expect_svg down.svg

# A grammar that forks eight ways at every step fills the seal, and then stops.
echo 'start -> a 0, a 0, a 0
a 6 -> a 0, a 45, a 90, a 135, a 180, a -135, a -90, a -45' > dense.txt
"$PROGRAM" --grammar-file dense.txt 1000 9000 -o dense.svg
expect_svg dense.svg

# Another name for the grammar file doesn't get it overwritten.
cp dense.txt before.txt
ln -s dense.txt soft.txt
ln dense.txt hard.txt
for link in soft.txt hard.txt; do
  status=0
  "$PROGRAM" --grammar-file dense.txt 100 -o "$link" 2> /dev/null || status=$?
  test "$status" = 2
  cmp dense.txt before.txt
done

# Nor does another name for the road file.
printf '913.4 B&B <Zur Post>\r\n9049 ft "Stelvio  Pass"\r\n' > road.txt
cp road.txt before.txt
ln -s road.txt soft-road.txt
ln road.txt hard-road.txt
for link in soft-road.txt hard-road.txt; do
  status=0
  "$PROGRAM" --road road.txt -o "$link" 2> /dev/null || status=$?
  test "$status" = 2
  cmp road.txt before.txt
done

"$PROGRAM" --road road.txt -o road.svg
expect_svg road.svg

# A log of 100,000 bends takes well under a second, even to choose the most panels. The limit leaves
# room for a slow machine.
awk 'BEGIN { for (i = 0; i < 100000; i++) printf "%.1f\n", i / 40 + 300 * sin(i / 700) }' > log.txt
timeout 10 "$PROGRAM" --road log.txt -o log.svg
expect_svg log.svg
test "$(grep -c "class='panel'" log.svg)" = 8
grep -q '>Bend 1 ' log.svg
grep -q '>Bend 100000 ' log.svg
test "$(wc -c < log.svg)" -lt 2000000
test "$(timeout 10 "$PROGRAM" --road log.txt --panels 10000 --print-road | wc -l)" -eq 10000

# The longest invented road makes most of a gigabyte, so it's counted and not saved.
test "$("$PROGRAM" --bends 10000 | grep -c "class='panel'")" = 10000
