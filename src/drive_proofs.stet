// Rules that compare two drives, and so can't be claims of `along` itself.
part of drive

// Whether the bag holds depends on how high the road goes, and not on its bends. Every road ends as
// it would if it went straight to its summit.
pub proof fn only_the_summit_matters(
  packed_at: Height,
  bends: [Bend],
  has_panel: [Bool],
  summit: Bend,
  splits: [Split],
) {
  require frost.ends_in_a_breach(splits) and road.air_thins() and has_panel.size == bends.size
  require (any bend in bends { bend.height == summit.height })
    and every bend in bends { bend.height <= summit.height }

  claim (along(packed_at, bends, has_panel, splits).burst_bend() is none)
    == (along(packed_at, [summit], [true], splits).burst_bend() is none)

  top = summit_of(bends)
  prove bends[top].height == summit.height
  prove every bend in bends {
    push(packed_at, bend.height) <= push(packed_at, summit.height)
  }

  prove is_too_high(packed_at, bends, splits, top) == is_too_high(packed_at, [summit], splits, 0)
}

// Whether and where the bag bursts never depends on which bends get panels.
pub proof fn panels_never_move_the_burst(
  packed_at: Height,
  bends: [Bend],
  these: [Bool],
  those: [Bool],
  splits: [Split],
) {
  require frost.ends_in_a_breach(splits) and these.size == bends.size and those.size == bends.size

  claim along(packed_at, bends, these, splits).burst_bend()
    == along(packed_at, bends, those, splits).burst_bend()
}
