# Notes

## Open questions
None.

## Rules that must always hold
1. Each panel keeps every branch from the one below.
2. Branches grow only when the road reaches a new height.
3. The bag bursts exactly when a branch touches the outer edge, and the rose window tells the truth
   about it.
4. While the bag holds, each panel has a single ruby sliver, at the narrowest stretch of seal.
5. Branches only ever divide the panes, and a smaller pane is never cooler.
6. The same road, seed and grammar always give the same window.
7. Whether the bag holds depends on how high the road goes, and not on how many bends it has.
8. The air that a branch takes goes by its length once shrunk, however the grammar spells that
   length. That's its rule's length times every size that it inherits, before any rounding, or
   cutting at the outer edge. The one exception is a root that starts again shorter than 6.
9. No branch lies along another, or along a side of the seal, and every grammar's splits still
   reach the outer edge in the end, however small its first root is.
10. An invented road ends at its highest, from 2,300 to 3,200 m above where the bag was packed.
11. Whether and where the bag bursts never depends on which bends get panels, and the summit and the
    burst always have one.
12. A panel has every split that's due at the highest point so far, whether or not that point has a
    panel.
13. There are never more panels than `--panels` allows.
14. The road's first and last bends have panels, as far as rules 11 and 13 leave room.
15. A road that has a panel at every bend gives the same window whatever the rules for choosing
    panels are.
16. The same tree gives the same branches and the same verdict, however its lengths and sizes are
    spelled.

## Other rules
- A new height is one above every earlier bend, and above where the bag was packed.
- On a dip the air thickens and the bag slackens, while the branches stay as they were.
- Bends after a burst may still have panels, and nothing more grows. The bag hangs torn.
- A burst seal has a golden breach and no ruby.
- A split opens whole or not at all, so a long one can keep several panels waiting.
- A split opens when the pressure is enough for it, at any bend. A new height that has a panel may
  open the next one up to 350 m early, if none has opened since the panel below (or since the start,
  for the lowest panel), and unless that one would burst the bag. So a climb may show no growth, or
  add side branches without shortening the ruby.
- If two branches tie for the narrowest stretch, the older one has the ruby. With no branches, the
  ruby spans the middle of the seal. Near a side of the seal, it's cut off there.
- A branch isn't grown if it would cross another, end closer than 5 to one, to a side or to the
  inner edge, leave the seal that way, or be no longer than 5. Nor is it if it would pass closer
  than 5 to the end of an older branch from the same point. A gap of exactly 5 is allowed, at
  every slant. A branch that isn't grown has no shoots.
- A branch that would double back over its parent, passing closer than 2 to where that starts, lies
  along it and isn't grown. Branches that aren't joined may pass each other at any gap.
- A branch that gets closer than 10 to the outer edge tears through. It's checked for crossings as
  it's drawn, running to the outer edge.
- If every branch has stopped, the grammar's first root starts again from the narrowest stretch,
  heading straight out, at the size that the `start` line gives it. If it would then be shorter than
  6, it runs for 6 and takes air as a branch of 6 does, and its shoots still inherit that size.
- Heights are whole meters within 100,000 of sea level. An invented road has 1 to 10,000 bends.
- The bag is packed at sea level unless `--packed-at` says otherwise. That height is added to every
  bend of an invented road, but not to heights that are given. Above 96,800 m, inventing a road is
  refused. `--print-grammar` invents none, so it isn't.
- In a road file, spaces or tabs set a name off from its height or unit, and any line may be
  indented. A decimal point needs digits on both sides. A height is rounded exactly, once, and the
  limit of 100,000 m applies to the result.
- A bend's line in an old code page such as Windows-1252 is refused, and a comment in one is skipped.
- In a grammar file, bytes that can't be read are skipped in a comment, and refused anywhere else,
  with their line. In UTF-16, that goes for half of a surrogate pair, and an odd byte at the end.
- `--print-grammar` drops a UTF-16 file's byte-order mark, and keeps a UTF-8 file's. Line endings
  stay as they are.
- After a height with no unit, a name that looks like more of the height is refused, as README.md
  lists. Its first word ends at any kind of space, or a tab. That's the mistake that's reported,
  even if the number is also out of range, or the name is too long or has a control character.
- A name's 40 characters are Unicode code points. Line separators and marks that change the
  direction of text count as control characters.
- A name with no letters runs from left to right. In the SVG, a name that has right-to-left
  characters may have invisible marks around it.
- `--print-grammar` doesn't read the road file.
- With room for just one end of the road, it's the last bend. The program says nothing of an end
  that it leaves out.
- The car's place on its mountain goes by the whole road, including bends that have no panel.
- The ridge spaces the bends evenly, and stretches the road's heights to fill its light. A road that
  varies by less than 100 m is stretched no more than one that varies by 100 m.
- Lettering shrinks only in a window that has the ridge, so that other windows stay as they were.
- The seed is 1 unless one is given. It shapes the splits on a given road too.
- A wrong command line, grammar or road file exits with 2, and a file that can't be read or written
  with 1. `--out` may not name the grammar file or the road file. A refusal writes nothing.
- `--out` is replaced whole or not at all. A run that's killed while it saves leaves a hidden
  temporary file beside it.
