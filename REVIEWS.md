# Reviews

## 2027-01-06, of commit 2652a62
Two bugs, both in how a grammar of your own grows. None in the choice of panels or the road file.

### Bugs
**1. One tree, spelled two ways, bursts at 4,997 m or holds on Everest.** Run
`tmp/main -f g.txt 3000 5500 8849 -o w.svg` with each of these grammars:

| First line         | Second line                    | Verdict                    | Bursts from |
|--------------------|--------------------------------|----------------------------|-------------|
| `start -> a 0`     | `a 60 -> a 25 70%, a -25 70%`  | burst at bend 2, 5,500 m   | 4,997 m     |
| `start -> a 0 50%` | `a 120 -> a 25 70%, a -25 70%` | burst at bend 3, 8,849 m   | 6,929 m     |
| `start -> a 0 25%` | `a 240 -> a 25 70%, a -25 70%` | held, with 26% to spare    | 13,143 m    |

All three should burst at bend 2. Each describes the same tree with a trunk of 60, and at 100,000 m
they draw the very same 87 branches. Rule 8 in NOTES.md says that air goes by a branch's length once
shrunk, however the grammar spells it, and README.md that "240 at 10% takes as much as 24".

A smaller case, on the road `3000`: `start -> a 0` with `a 24 ->` grows ten branches of 24, and
bursts. `start -> a 0 10%` with `a 240 ->` should too, but it holds with 90% to spare. At 4,000 m it
has one branch of 24, and then, where the root starts again, one of 216.

**2. A branch that ends exactly 5 from a slanting one is sometimes not grown.** This is minor. Run
`tmp/main -f g.txt 100000 -o w.svg` with:

    start -> a 37
    a 125 -> b 173
    b 40 ->

In the seal, a runs from (240, 0) to (315, 100), and b should run from there to (295, 65). That's
exactly 5 from a, and NOTES.md says "A gap of exactly 5 is allowed". The window lacks that branch.
With `a 130`, the gap is also exactly 5, and b is grown.

### For the owner to decide
The rules as written allow each of these, but a user could be caught out.
- **A wrong height can still pass without warning.** `2.758 m Stilfser Joch`, as German writes
  thousands, is a bend at 3 m, and the bag holds. README.md doesn't mention that case. `2.7 km Pass`
  is also 3 m. `5000 ft. Pass` bursts the bag at 5,000 m, where `5000 ft Pass` holds. `ft,`, `feet,`,
  `Feet` and `(ft)` are read as names too. The last ticket said to guess no further.
- **With 2 or 3 panels, an end is left out in silence.** `--panels 3 900 2600 2758 1225` drops the
  start, and `--panels 2` both ends. This is the open question in NOTES.md.
- **Splits that open early add up.** With `--seed 18`, a climb to 200 m in steps of 10 leaves 64% of
  the seal to spare. The same road with `--panels 2` leaves 91%.
- **A branch can all but lie along another, or along a side,** despite rule 9. With
  `-g lightning -s 9 9000`, the twig from (360, 94) to (362, 100) is within 1.4 of another branch all
  the way, and lead is at least 2.8 wide. With 120 roots, the first can run from (2, 0) to (6, 240).
- **A save that's killed leaves a large hidden file.** SIGKILL after a second of `--bends 10000` left
  63 MB beside `--out`. Ctrl-C left nothing, and the old file survived both.

### What was tried
- 3,000 random mixes of grammar, road, packing height and `--panels`, read back from the SVG by a
  separate checker: the choice of panels, the sills, kept branches, growth only at new heights, the
  burst, the ruby, and the panes' total area and colors. None failed, panicked or hung.
- About 80 odd road files: units, separators, rounding, the limits, markup and invisible characters
  in names, line endings, UTF-16, files cut short, and two files joined.
- Piping `--print-road` and `--print-grammar` back in, `--out` through a link or onto the input, a
  full disk, and the extreme seeds.
- Rising, flat and noisy logs of 100,000 bends took under 0.3 s, to draw 8 panels or to choose
  10,000. A grammar that forks 360 ways took 3 s.
- In Chromium, a window with a ridge and with Hebrew, Arabic and 40-letter names looked right.

## 2027-01-06, a second look, of commit 11aee3c
One new bug, which is minor. The code is as it was for the review above, so its two are still open.

### Bugs
**3. Some names that run from right to left are jumbled on the sill.** Run
`tmp/main --road r.txt -o w.svg` with these two lines, and open the window in Chromium:

    1500 𞤀𞤣𞤤𞤢𞤥
    1000 בורג'

A sill should give the name as written, as the ticket "Drive a real road" asked, and then the height.
- The first name is in Adlam, the script of Fulani. Its sill should read `NAME · 1,500 m · 844 hPa`,
  as it does for Hebrew. It reads `1,500 · NAME m · 844 hPa`.
- The second is Hebrew, and ends in an apostrophe that belongs to its last letter, so it should be at
  the name's left end. It's drawn at the right end, before the first letter. So is a final `!`.

### For the owner to decide
- **A branch that tears through can jump over one that it would have crossed.** The whole branch
  swings up to the outer edge, and NOTES.md doesn't say which of those two rules comes first. Here,
  c's heading takes it through p at (360, 228), but it's grown over p's tip, to (389, 240), and the
  bag bursts from 8,357 m. With `c 170`, p stops it, and the bag bursts from 7,561 m.

      start -> a 0, p 0
      a 215 -> b 90
      b 90 -> c -5
      c 180 ->
      p 230 ->

- **Short branches lose a small lean, or double it,** though README.md recommends short ones. With
  `a 6 -> a 0`, `start -> a 4` runs dead straight, and `start -> a 5` ends 39 to the right. One branch
  of 240 ends 17 or 21 to the right.
- **The burst's star can all but hide the mark of the summit or an end.** With a road file from
  `seq 400 2510`, only a thin white crescent shows of the last bend's jewel.
- **A grammar file is read more strictly than a road file.** One in UTF-16, or with a Windows-1252
  `°` in a comment, is refused with exit 1 and no line number. README.md doesn't ask for UTF-8.
- **`--print-grammar` doesn't check the grammar.** It copies out a file that says `nonsense`, and
  exits with 0. NOTES.md says that a wrong grammar exits with 2, and excepts only the road file.

### What was tried
- 44 odd grammar files and about 40 odd command lines: encodings, line endings, rules named `start`
  or `wobble`, ways to write a number, and repeated or empty options. None panicked.
- 400 random roads with a panel at every bend gave the same bytes as commit 1a2f368, from before the
  last ticket, as that ticket requires.
- About 152,000 Unicode characters in names, read back from the sills as XML. All were kept, except
  14 direction marks and separators, which are rightly refused, and U+FFFE and U+FFFF, which become
  U+FFFD.
- 2,000 seeds for each starter. The median burst is within 15 m of README.md's table, and 80% to 97%
  of seeds are within 400 m.
- In Chromium, the ruby showed in all of 62 windows drawn 1 m below the burst. The longest dedication
  and names of 40 wide letters fit their strips. A name of 40 `‱` signs didn't.
- `--out` as a named pipe, a private file, a name of 255 characters or the road by way of
  /dev/stdin, and running with standard output or error closed. Nothing was lost.
- Drawing 10,000 panels of a log of 100,000 bends took 11 s. A grammar with 100,000 roots took 0.2 s,
  and one that forks 1,000 ways 8 s.

## Since then
The ticket "Five faults in grammars and names" fixed bugs 1 to 3, and the last two points for the
owner above. It settled which end is kept, and how a branch tears through, as NOTES.md now says.
