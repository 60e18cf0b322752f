# Will the Bag Hold

Drives a bag of potato chips up a mountain road, and draws its fate as a tall stained glass window
in SVG. Read it from the bottom. Each bend has a panel, with the car on its mountain, the crimped
seal from close up, and the swelling bag. Splits fork through the seal's blue glass, and a ruby
sliver marks the narrowest stretch that still holds. The rose at the top shows the bag enthroned,
or a golden tree of flying chips.

## Running it
    stet build                                       # writes tmp/main
    tmp/main -o window.svg                           # a road that seed 1 invents
    tmp/main --seed 3 --bends 8 -o window.svg        # another
    tmp/main 400 1300 900 2100 2500 -o window.svg    # your own bends, in meters
    tmp/main --packed-at 1600 2400 3700 > window.svg # a bag that wasn't sealed at sea level

Open the file in a browser. The verdict is also printed on standard error. A bag from sea level
gives way at roughly 2,700 m, depending on the seed and the grammar.

## Editing the grammar
`--grammar` picks a starter: `frost`, `fern`, `lightning` or `coral`. To make your own:

    tmp/main --grammar fern --print-grammar -o mine.txt
    tmp/main --grammar-file mine.txt -o window.svg

A grammar looks like this:

    start -> stem -5, stem 5                  # the splits along the inner edge, and how they lean
    wobble 7                                  # how many degrees each branch may stray
    stem 26 -> stem 0, twig 60, twig -60      # run for 26, then go on, and fork right and left
    stem 20 -> stem 0, twig 60                # the seed picks among rules with the same name
    twig 18 -> twig 10 80%                    # turn by 10 degrees, and shrink to 80%

The seal is 480 wide and 240 deep. A length is from 6 to 240, a turn from -180 to 180, and a size
from 1% to 100%. A rule with nothing after its arrow ends its branch.

## What's proved
These hold for every road, of the record that the window is drawn from (src/drive.stet):
- There's a panel for each bend, and each keeps every branch from the one below.
- Branches grow only at a new height, with the bag still whole. They do grow there, if the air
  pushes hard enough for the next split. Working out that push is only tested.
- The bag has burst exactly when a branch touches the outer edge, and it never mends.
- No branch is nearer to the outer edge than the point chosen for the ruby, which is a branch's end
  or on the inner edge.
- A bag that never goes above where it was packed has no branches.

## What's only tested
- That the SVG shows that record: the branches, one ruby in the right place, and the right rose.
- That branches follow the grammar, never cross, and reach the outer edge in the end.
- That branches only divide panes, and that a smaller pane is never cooler.
- That the ending depends on the road's greatest height, and not on its number of bends.
- That the same input gives the same window, and that the bag is plumper higher up.
- Reading grammars and command lines.

Indexes and arithmetic that aren't proved safe are checked as the program runs.
