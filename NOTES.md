# Notes

## Open questions
- **What do the bends after a burst show?** The spec doesn't say. They keep their panels and their
  branches, but the air has gone, so nothing more grows and the bag hangs torn.
- **Is there a ruby once the bag has burst?** The spec says "always", of the seal "still holding".
  A burst seal holds nothing, so it has a golden breach and no ruby.
- **Must every panel's air be thinner?** Only on a road that climbs. A road may dip, and there the
  air thickens and the bag slackens, while the branches stay as they were.

## Rules that must always hold
1. Each panel keeps every branch from the one below.
2. Branches grow only when the road reaches a new height.
3. The bag bursts exactly when a branch touches the outer edge, and the rose window tells the truth
   about it.
4. While the bag holds, each panel has a single ruby sliver, at the narrowest stretch of seal.
5. Branches only ever divide the panes, and a smaller pane is never cooler.
6. The same road, seed and grammar always give the same window.
7. Whether the bag holds depends on how high the road goes, and not on how many bends it has.
