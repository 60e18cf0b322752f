# Notes

## Rules that must always hold
1. Each panel keeps every branch from the one below.
2. Branches grow only when the road reaches a new height, which is one above every earlier bend, and
   above where the bag was packed.
3. The bag bursts exactly when a branch touches the outer edge, and the rose window tells the truth
   about it.
4. While the bag holds, each panel has a single ruby sliver, at the narrowest stretch of seal.
5. Branches only ever divide the panes, and a smaller pane is never cooler.
6. The same road, seed and grammar always give the same window.
7. Whether the bag holds depends on how high the road goes, and not on how many bends it has.
8. The same tree gives the same branches and the same verdict, however its lengths and sizes are
   spelled. A branch takes air by its rule's length times every size that it inherits, before any
   rounding, or cutting at the outer edge. The one exception is a root that starts again shorter
   than 6, which takes air as a branch of 6 does.
9. No branch lies along another, or along a side of the seal, and every grammar's splits still
   reach the outer edge in the end, however small its first root is.
10. An invented road ends at its highest, from 2,300 to 3,200 m above where the bag was packed.
11. The choice of panels never changes whether or where the bag bursts. There are never more panels
    than `--panels` allows. The summit and the burst always have one, and so do the road's last bend
    and then its first, as far as that leaves room.
12. A panel has every split that's due at the highest point so far, whether or not that point has a
    panel.

## Other rules
### Growth
- A new height that has a panel may open the next split up to 350 m early, if none has opened since
  the panel below (or since the start, for the lowest panel), and unless that one would burst the
  bag. A climb may still show no growth, or add side branches without shortening the ruby.
- A branch isn't grown if it would cross another, end closer than 5 to one, to a side or to the
  inner edge, leave the seal that way, or be no longer than 5. Nor is it if it would pass closer
  than 5 to the end of an older branch from the same point. A gap of exactly 5 is allowed, at
  every slant. A branch that isn't grown has no shoots.
- A branch that would double back over its parent, passing closer than 2 to where that starts, lies
  along it and isn't grown. Branches that aren't joined may pass each other at any gap.
- A branch that gets closer than 10 to the outer edge tears through. It's checked for crossings as
  it's drawn, running to the outer edge.
- When a root starts again and is lengthened to 6, its shoots still inherit the size that the
  `start` line gives it.
- The seed is 1 unless one is given. It shapes the splits on a given road too.

### The window
- On a dip the air thickens and the bag slackens, while the branches stay as they were.
- Bends after a burst may still have panels, and nothing more grows. The bag hangs torn, and the
  seal has a golden breach and no ruby.
- If two branches tie for the narrowest stretch, the older one has the ruby. With no branches, the
  ruby spans the middle of the seal. Near a side of the seal, it's cut off there.
- If several bends tie for the summit, it's the first of them that's sure of a panel. The program
  says nothing of an end of the road that gets no panel.
- A sill with no name gives the bend's number on the whole road. The car's place on its mountain
  goes by the whole road too, including bends that have no panel.
- The ridge spaces the bends evenly, and stretches the road's heights to fill its light. A road that
  varies by less than 100 m is stretched no more than one that varies by 100 m. A long log is
  thinned, but keeps its peaks and valleys.
- The lettering on a sill shrinks if it wouldn't fit. The verdict's does so only in a window that
  has the ridge, so that of `--bends 10000` keeps its full size.
- A name with no letters runs from left to right. In the SVG, a name that has right-to-left
  characters may have invisible marks around it.

### Roads
- Heights are within 100,000 m of sea level. An invented road has 1 to 10,000 bends.
- `--packed-at` is added to every bend of an invented road, but not to heights that are given.
- In a road file, spaces or tabs set a name off from its height or unit, and any line may be
  indented. A decimal point needs digits on both sides. A height is rounded exactly, once, and the
  limit of 100,000 m applies to the result.
- When a name is refused for looking like more of the height, its first word ends at any kind of
  space, or a tab. That's the mistake that's reported, even if the number is also out of range, or
  the name is too long or has a control character.
- A name's 40 characters are Unicode code points. It can't have control characters, and line
  separators and marks that change the direction of text count as those.

### Files and exit codes
- In either kind of file, bytes that can't be read, such as those of an old code page, are skipped
  in a comment, and refused anywhere else, with their line.
- In a grammar, that goes for half of a UTF-16 surrogate pair, and for an odd byte at the end of
  UTF-16. In a road file, half a pair becomes U+FFFD, and an odd byte is refused as line 1.
- A grammar may begin with several byte-order marks, and a road file with only one.
- `--print-grammar` drops a UTF-16 file's byte-order mark, and leaves line endings as they are. It
  neither reads the road file nor invents a road, so `--packed-at` may be above 96,800 m.
- A wrong command line, grammar or road file exits with 2, and a file that can't be read or written
  with 1. `--out` may not name the grammar file or the road file. A refusal writes nothing.
- `--out` is replaced whole or not at all. A run that's killed while it saves leaves a hidden
  temporary file beside it.
