# Will the Bag Hold

Drives a bag of potato chips up a mountain road, and draws its fate as a tall stained glass window
in SVG. Read it from the bottom. Each panel is a bend, with the car on its mountain, the crimped
seal from close up, and the swelling bag. Splits fork through the seal's blue glass, and a ruby
sliver marks the narrowest stretch that still holds. The rose at the top shows the bag enthroned,
or a golden tree of flying chips.

## Running it
    stet build                                       # writes tmp/main
    tmp/main -o window.svg                           # a road that seed 1 invents
    tmp/main --seed 3 --bends 8 -o window.svg        # another
    tmp/main 400 1300 900 2100 2500 -o window.svg    # your own bends, in meters
    tmp/main --packed-at 1600 2400 3700 > window.svg # a bag that wasn't sealed at sea level

Open the file in a browser. The verdict is also printed on standard error. An invented road climbs
from where the bag was packed, which is sea level unless `--packed-at` says otherwise. For a bag
from above 96,800 m, you have to give the heights yourself.

A bag from sea level typically bursts at these heights. Most seeds are within 400 m of them.

| Starter     | Bursts at |
|-------------|-----------|
| `frost`     | 2,650 m   |
| `fern`      | 2,850 m   |
| `lightning` | 2,800 m   |
| `coral`     | 2,400 m   |

## Driving a real road
Put one bend on each line of a file: a height, then perhaps `m` or `ft`, then perhaps a name of up
to 40 characters. Blank lines and lines that start with `#` are skipped. Here's stelvio.txt:

    # Over the Stelvio, from South Tyrol to Lombardy
    913.4 Prato
    1267 m Gomagoi
    1543 Trafoi
    1860
    7178 ft Franzenshöhe
    2480
    9049 ft Stelvio Pass
    2490
    1980
    1225 Bormio

Draw it with `tmp/main --road stelvio.txt -o window.svg`. Names appear on the sills and in the
verdict. A wide light above the title shows the whole road as a ridge, with a jewel at each bend
that has a panel, and a golden star where the bag burst.

A name may be in any script. In the window it stays in one piece, with its punctuation, and runs in
the direction of its first letter. `--print-road` and standard error give it exactly as written.

Heights are rounded to whole meters. Write each as one number, since `2,758` and `2 758` are
refused. Save the file as UTF-8 or UTF-16.

When a height has no unit, a name is refused if it starts with a digit from 0 to 9, or if its first
word is exactly `M`, `FT`, `feet`, `meters` or `metres`. To use such a name, give the unit, as in
`2320 m 3 Zinnen`. The program guesses no further. So `1525 Ft Collins` is Ft Collins at 1,525 m,
and `9049 Feet` is a bend at 9,049 m that's named "Feet".

### Which bends get panels
A road file gets at most 8 panels, and any other road one for each bend. `--panels` sets the most
for any road, from 2 to 10,000, and the ridge appears whenever a bend is left out. `--print-road`
shows the choice in place of the window:

    $ tmp/main --road stelvio.txt --panels 5 --print-road
    913 m Prato
    1543 m Trafoi
    2188 m Franzenshöhe
    2758 m Stelvio Pass
    1225 m Bormio
    The bag burst at Stelvio Pass, at 2,758 m.

The summit and the burst always get a panel. Next come the road's last bend and its first, even if
they're equally high. So 4 panels or more always show the drive from door to door. With 2 or 3,
there may be room for only the last bend, or for neither.

Then come named bends, then new heights with the bag still whole, and then the rest. Within each of
those groups, the next is the bend that's farthest in height from any that's been chosen, including
the ends, or the earliest in a tie.

The bag still travels the whole road, so the panels never change whether or where it bursts. They
can change how much seal is left to spare, since a panel may open one split a little early. A log of
100,000 bends takes well under a second with 8 panels. Each panel adds about 70 to 90 KB.

## Editing the grammar
`--grammar` picks a starter: `frost`, `fern`, `lightning` or `coral`. To make your own:

    tmp/main --grammar fern --print-grammar -o mine.txt
    tmp/main --grammar-file mine.txt -o window.svg

Save the file as UTF-8, or as UTF-16 with a byte-order mark. Only a comment may be in an old code
page such as Windows-1252. `--print-grammar` writes UTF-8, with U+FFFD for what it couldn't read in
a comment. A good grammar in UTF-8 comes out byte for byte, and a wrong one is refused just as it is
when drawing.

A grammar looks like this:

    start -> stem -5, stem 5                  # the splits along the inner edge, and how they lean
    wobble 7                                  # how many degrees each branch may stray
    stem 26 -> stem 0, twig 60, twig -60      # run for 26, then go on, and fork right and left
    stem 20 -> stem 0, twig 60                # the seed picks among rules with the same name
    twig 18 -> twig 10 80%                    # turn by 10 degrees, and shrink to 80%

The seal is 480 wide and 240 deep. A length is from 6 to 240, a turn from -180 to 180, and a size
from 1% to 100%. A rule with nothing after its arrow ends its branch. A branch takes air by its
length once shrunk, so 240 at 10% takes as much as 24.

If every branch stops, the first root starts again at the narrowest stretch, heading straight out.
It keeps the size that the `start` line gives it, but runs for at least 6.

A split opens whole or not at all, so a long one can keep several panels waiting. With
`start -> a 0` and `a 240 ->`, nothing has grown at 2,000 m. Use short branches if you want every
climb to show.

## What's proved
The program works out a record of the seal at each bend, and then draws the window from it. These
rules hold for every road, seed, grammar, packing height and choice of panels, whenever the program
finishes. It's only tested that your files and options are read and passed on correctly, and that the
SVG shows what's in the record.

Of the record (src/drive.stet):
- It has every bend, with its height and name, and each keeps every branch from the one before.
- Branches grow only at a new height, with the bag still whole.
- Each bend, with or without a panel, has every split that was due at any new height so far. A split
  is due when the air pushes hard enough for it. Working out that push, and how much a split takes,
  is only tested.
- A split opens before it's due in just one case. At a new height that has a panel, if no split has
  opened since the panel below, the next one opens up to 350 m early, unless it would burst the bag.
- Whether and where the bag bursts never depends on which bends get panels.
- The bag has burst exactly when a branch touches the outer edge, and it never mends.
- The bag holds or bursts as it would if the road went straight to its summit, though the seal left
  to spare can differ. This assumes that the air thins with height, which a test checks for every
  meter.
- No branch is nearer to the outer edge than the point chosen for the ruby, which is a branch's end
  or on the inner edge.
- A bag that never goes above where it was packed has no branches.

Of the choice of panels (src/choice.stet):
- The first of the highest bends has a panel, and so does the burst.
- The first and last bends have panels, unless the limit is 2 or 3. Even then, an end goes without
  only if the summit, the burst and the last bend take every panel that's allowed.
- There are no more panels than the limit, and with no limit every bend has one. Which others are
  chosen, and that the limit is reached, are only tested.

Of the splits (src/frost.stet):
- Each springs from the inner edge or from an older one's end, and meets no older one but its parent
  and those that spring from the same point. Telling whether two branches meet is only tested.
- Each ends at least 5 from both sides. It passes at least 5 from the end of any older one from the
  same point, and at least 2 from where its parent starts. Measuring those two gaps is only tested.
  Splits that aren't joined may pass each other at any gap.
- They come in order of the push that they take. Only the last touches the outer edge, and the
  others stop at least 10 short of it.

Of which parts are drawn:
- The rose that's drawn is the golden tree if the record has a burst, and otherwise the throne.
- A seal that holds draws one sliver, for the point chosen for the ruby. A burst seal draws none.
- The color chosen for a smaller pane is never cooler. Measuring a pane is only tested.

Of the command:
- An invented road has the bends that were asked for, and ends at its highest, from 2,300 to 3,200 m
  above where the bag was packed. Heights on the command line are kept as they are.
- It never reads the clock, or any randomness but the seed's.
- It writes no file until it has checked that `--out` isn't the grammar file or the road file. The
  checks themselves are only tested.
- It saves or prints no window, road or grammar until it has accepted the grammar. Telling a good
  grammar from a wrong one is only tested.

## What's only tested
These are read back from the finished SVG, for the starters and for generated grammars, with bags
packed at several heights:
- It shows the record: the branches, one ruby in the right place, and the right rose and verdict.
  The branches and the ruby lie on top of the glass.
- The panes fill the seal, have the branches as edges, are only ever divided, and are never cooler
  where they're smaller.

And these:
- At a higher bend, the SVG's car is no lower and its sky no lighter. A whole bag is plumper 300 m
  higher up, though a few meters may not show.
- The rose, the panels, the ridge and the plaques are on the page and don't overlap, and all that's
  drawn of a seal or the ridge stays inside its frame.
- Just the chosen bends are drawn, with their names or their numbers on the whole road.
- The choice of panels matches a slow model that follows the rules above word for word. With room
  for every bend, the record is the same as with no limit.
- The ridge passes through every bend of a short road, and keeps a long log's peaks and valleys. It
  marks each bend that has a panel, the burst alone in gold, and none in ruby.
- A name in any script stays in one piece, and the words around it keep their order. That's checked
  against a small model of how a browser orders text, which leaves out its rules for brackets,
  Arabic digits and the signs around a number.
- Lettering shrinks for a long name. Its width is an estimate, since the viewer picks the font.
- A grammar that forks 360 ways grows in 32 MB.
- Branches follow the grammar, end at least 5 from any older one, have no stretch in common, and
  reach the outer edge in the end. So it's only tested that the program finishes.
- A branch may end exactly 5 from another, at any slant.
- A branch takes air by its length once shrunk. The same tree has the same branches, and they open
  at the same heights, however the grammar spells its lengths and sizes.
- Every bend of an invented road is raised by the packing height, which is refused above 96,800 m.
- Each starter typically bursts at the height given above.
- In a tie, the older branch has the ruby.
- The same input gives the same window, and the SVG is well formed.
- Heights in a road file are rounded exactly, and a log of 100,000 bends is quick.
- Reading grammars, road files and command lines, and that each option reaches the window.

Indexes and arithmetic that aren't proved safe are checked as the program runs.
