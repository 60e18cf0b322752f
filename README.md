# Will the Bag Hold

A bag of potato chips swells as you drive it up a mountain, and it may burst. This command takes a
road, and draws the bag's fate as a tall stained glass window in SVG.

You read the window from the bottom. Each panel is a bend of the road, and shows the car on its
mountain, the bag's crimped seal from close up, and the swelling bag. Splits fork through the seal's
blue glass, and a ruby sliver marks the narrowest stretch that still holds. The rose at the top
shows the bag enthroned if it held, or a golden tree of flying chips if it burst.

## Drawing a window
Build the program with Stet, and give it the height of each bend in meters:

    $ stet build
    $ tmp/main 400 1300 900 2100 2500 -o window.svg
    The bag held, with 6% of its seal to spare.

Then open window.svg in a browser. Without `-o`, the window goes to standard output. Either way, the
verdict is printed on standard error, and `--help` lists every option.

If you give no heights, a seed invents the road. It climbs from where the bag was packed, which is
sea level unless `--packed-at` says otherwise. For a bag from above 96,800 m, you have to give the
heights yourself.

    tmp/main -o window.svg                            # a road that seed 1 invents
    tmp/main --seed 3 --bends 8 -o window.svg         # another, with 8 bends
    tmp/main --packed-at 1600 2400 3700 -o window.svg # a bag that was sealed at 1,600 m

The splits fork by a small grammar, and there are four starters to choose from with `--grammar`. The
usual one is `frost`. A bag from sea level typically bursts at these heights, and most seeds are
within 400 m of them.

| Starter     | Bursts at |
|-------------|-----------|
| `frost`     | 2,650 m   |
| `fern`      | 2,850 m   |
| `lightning` | 2,800 m   |
| `coral`     | 2,400 m   |

## Driving a real road
Put one bend on each line of a file: a height, then perhaps `m` or `ft`, then perhaps a name of up
to 40 characters. Blank lines and lines that start with `#` are skipped. Here's stelvio.txt:

    # Over the Stelvio, from South Tyrol to Lombardy
    913.4 Prato
    1267 m Gomagoi
    1543 Trafoi
    1860
    7178 ft Franzenshöhe
    2480
    9049 ft Stelvio Pass
    2490
    1980
    1225 Bormio

Draw it with `tmp/main --road stelvio.txt -o window.svg`. Names appear on the sills and in the
verdict. A wide light above the title shows the whole road as a ridge, with a jewel at each bend
that has a panel, and a golden star where the bag burst.

A name may be in any script. In the window it stays in one piece, with its punctuation, and runs in
the direction of its first letter. `--print-road` and standard error give it exactly as written.

Heights are rounded to whole meters. Write each as one number, since `2,758` and `2 758` are
refused. A dot in a height is always a decimal point, so `2.758 m` is 3 m. Save the file as UTF-8 or
UTF-16.

When a height has no unit, a name is refused if it starts with a digit from 0 to 9, or if its first
word is exactly `M`, `FT`, `feet`, `meters` or `metres`. To use such a name, give the unit, as in
`2320 m 3 Zinnen`. The program guesses no further. So `1525 Ft Collins` is Ft Collins at 1,525 m,
and `9049 Feet` is a bend at 9,049 m that's named "Feet".

### Which bends get panels
A road file gets at most 8 panels, and any other road one for each bend. `--panels` sets the most
for any road, from 2 to 10,000, and the ridge appears whenever a bend is left out. `--print-road`
shows the choice in place of the window:

    $ tmp/main --road stelvio.txt --panels 5 --print-road
    913 m Prato
    1543 m Trafoi
    2188 m Franzenshöhe
    2758 m Stelvio Pass
    1225 m Bormio
    The bag burst at Stelvio Pass, at 2,758 m.

The summit and the burst always get a panel. Next come the road's last bend and its first, even if
they're equally high. So 4 panels or more always show the drive from door to door. With 2 or 3,
there may be room for only the last bend, or for neither.

Then come named bends, then new heights with the bag still whole, and then the rest. Within each of
those groups, the next is the bend that's farthest in height from any that's been chosen, including
the ends, or the earliest in a tie.

The bag still travels the whole road, so the panels never change whether or where it bursts. They
can change how much seal is left to spare, since a panel may open one split a little early. A log of
100,000 bends takes well under a second with 8 panels. Each panel adds about 70 to 90 KB.

## Editing the grammar
To make a grammar of your own, save a starter, edit it, and draw with it:

    tmp/main --grammar fern --print-grammar -o mine.txt
    tmp/main --grammar-file mine.txt -o window.svg

Save the file as UTF-8, or as UTF-16 with a byte-order mark. Only a comment may be in an old code
page such as Windows-1252. `--print-grammar` writes UTF-8, with U+FFFD for what it couldn't read in
a comment. A good grammar in UTF-8 comes out byte for byte, and a wrong one is refused just as it is
when drawing.

A grammar looks like this:

    start -> stem -5, stem 5                  # the splits along the inner edge, and how they lean
    wobble 7                                  # how many degrees each branch may stray
    stem 26 -> stem 0, twig 60, twig -60      # run for 26, then go on, and fork right and left
    stem 20 -> stem 0, twig 60                # the seed picks among rules with the same name
    twig 18 -> twig 10 80%                    # turn by 10 degrees, and shrink to 80%

The seal is 480 wide and 240 deep. A length is from 6 to 240, a turn from -180 to 180, and a size
from 1% to 100%. A rule with nothing after its arrow ends its branch. A branch takes air by its
length once shrunk, so 240 at 10% takes as much as 24.

If every branch stops, the first root starts again at the narrowest stretch, heading straight out.
It keeps the size that the `start` line gives it, but runs for at least 6.

A split opens whole or not at all, so a long one can keep several panels waiting. With
`start -> a 0` and `a 240 ->`, nothing has grown at 2,000 m. Use short branches if you want every
climb to show. But a branch's end is rounded to a whole point, so very short branches can lose a
small lean, or double it. With `a 6 -> a 0`, a root that leans by 4 degrees runs dead straight, and
one that leans by 5 drifts about twice as far as it should.

## What's proved
The program works out a record of the seal at each bend, and then draws the window from it. These
rules are proved for every road, seed, grammar and choice of options, whenever the program finishes.

- The record has every bend, and each keeps every branch from the one before. Branches grow only at
  a new height, with the bag still whole.
- A split opens at the first new height where it's due, which is when the air pushes hard enough
  for it. The one exception is that a panel may open a single split up to 350 m early.
- The bag has burst exactly when a branch touches the outer edge, and it never mends. The golden
  tree is drawn if it has burst, and otherwise the throne.
- The bag holds or bursts as it would if the road went straight to its summit, given that air thins
  with height. The choice of panels never changes whether or where it bursts.
- A seal that holds draws one ruby, for its narrowest stretch, and a burst seal draws none. The
  color chosen for a smaller pane is never cooler.
- The summit and the burst have panels, the road's ends have them if there's room, and there are
  never more than the limit.
- Each split springs from the inner edge or from an older one's end. It meets no older one that it
  isn't joined to, and ends at least 5 from both sides.
- An invented road ends at its highest, from 2,300 to 3,200 m above where the bag was packed.
- The program never reads the clock, or any randomness but the seed's. It writes no window, road or
  grammar until it has accepted the grammar, and checked that `--out` names neither input file.

## What's only tested
The proofs take some jobs on trust, which are only tested. These are working out the air's push and
how much a split takes, that the air thins with every meter, measuring branches and panes, telling
a good grammar from a wrong one, and telling whether two names are the same file.

The following are only tested too.

- Your files and options are read and passed on correctly, and the program finishes. Indexes and
  arithmetic that aren't proved safe are checked as it runs.
- The SVG shows what's in the record. Tests read back its branches, ruby, panes, rose, ridge and
  words, and check that they stay in their places. Higher up, the car is no lower, the sky is no
  lighter, and a whole bag is plumper, though a few meters may not show.
- Branches follow the grammar, however it spells its lengths and sizes, and none lies along another.
  Each starter typically bursts at the height given above.
- The rest of the panels are chosen as described above, which is checked against a slow model.
- A name in any script stays in one piece. That's checked against a small model of a browser, which
  leaves out its rules for brackets, Arabic digits and the signs around a number. A long name
  shrinks to fit, but its width is an estimate, since the viewer picks the font.

`stet prove` checks the proofs, and `stet prove --list-claims` prints them all, with some finer
points that are left out here. `stet test --scripts` runs the tests.
