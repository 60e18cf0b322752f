# Notes

## Open questions
- **What do the bends after a burst show?** The spec doesn't say. They keep their panels and their
  branches, but the air has gone, so nothing more grows and the bag hangs torn.
- **Is there a ruby once the bag has burst?** The spec says "always", of the seal "still holding".
  A burst seal holds nothing, so it has a golden breach and no ruby.
- **Must every panel's air be thinner?** Only on a road that climbs. A road may dip, and there the
  air thickens and the bag slackens, while the branches stay as they were.

## Rules that must always hold
1. Each panel keeps every branch from the one below.
2. Branches grow only when the road reaches a new height.
3. The bag bursts exactly when a branch touches the outer edge, and the rose window tells the truth
   about it.
4. While the bag holds, each panel has a single ruby sliver, at the narrowest stretch of seal.
5. Branches only ever divide the panes, and a smaller pane is never cooler.
6. The same road, seed and grammar always give the same window.
7. Whether the bag holds depends on how high the road goes, and not on how many bends it has.

## Other rules
- A new height is one above every earlier bend, and above where the bag was packed.
- A split opens when the pressure is enough for it. A small climb that opens none may open the next
  one up to 350 m early, unless that one would burst the bag. So a very small climb may show
  no growth, and a climb may add side branches without shortening the ruby.
- If two branches tie for the narrowest stretch, the older one has the ruby. With no branches, the
  ruby spans the middle of the seal.
- A branch isn't grown if it would cross another, end within 5 of one, leave by a side or the inner
  edge, or be no longer than 5. One that gets closer than 10 to the outer edge tears through.
- If every branch has stopped, the grammar's first root starts again from the narrowest stretch,
  heading straight out.
- Heights are whole meters within 100,000 of sea level. An invented road has 1 to 10,000 bends, and
  ends at its highest, between 2,300 and 3,200 m.
- The seed is 1 unless one is given. It shapes the splits on a given road too.
- A wrong command line or grammar exits with 2, and a file that can't be read or written with 1.
  `--out` may not name the grammar file.
