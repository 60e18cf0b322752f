// The terms that the claims about a drive are written in. None of this runs.
part of drive

spec fn is_new_height(packed_at: Int, bends: [Bend], bend: Int) -> Bool {
  bends[bend].height > packed_at
    and every earlier in 0..bend { bends[bend].height > bends[earlier].height }
}

spec fn count_below(stops: [Stop], bend: Int) -> Int {
  if bend == 0 { 0 } else { stops[bend - 1].branch_count }
}

spec fn has_every_bend(stops: [Stop], bends: [Bend], has_panel: [Bool]) -> Bool {
  stops.size == bends.size and every bend, stop in stops {
    stop.height == bends[bend].height
      and stop.name == bends[bend].name
      and stop.has_panel == has_panel[bend]
  }
}

// Says that a drive's branches are those of the first splits, and that its last stop has them all.
spec fn has_the_first_splits(trip: Drive, splits: [Split]) -> Bool {
  trip.branches.size == count_below(trip.stops, trip.stops.size)
    and trip.branches.size <= splits.size
    and every at, branch in trip.branches { branch == splits[at].branch }
}

spec fn keeps_every_branch(trip: Drive) -> Bool {
  every bend, stop in trip.stops {
    count_below(trip.stops, bend) <= stop.branch_count <= trip.branches.size
  }
}

// Says that a stop has its narrowest stretch, and any burst, just as these branches do.
spec fn agrees_with(stop: Stop, branches: [Branch]) -> Bool {
  is_narrowest(stop.narrowest, branches) and stop.has_burst() == touches_outer_edge(branches)
}

spec fn is_due(split: Split, packed_at: Height, height: Height) -> Bool {
  split.pascals <= push(packed_at, height)
}

// Says that a climb to this height takes the open splits from `before` to `after`. It leaves none
// shut that's due, and opens none that isn't, with one exception. If none is due and it may open
// one early, it opens the next alone, provided that it's due within 350 m and isn't the last.
//
// It writes out 350 and 100,000, and doesn't use `head_start` or `road.edge_of_space`. If it shared
// a constant with the code, a slip in that would change both, and the proof would still pass.
spec fn is_pried(
  splits: [Split],
  before: Int,
  after: Int,
  packed_at: Height,
  height: Height,
  may_open_early: Bool,
) -> Bool {
  if not 0 <= before <= after <= splits.size { return false }
  opens_early = may_open_early
    and before < splits.size - 1
    and not is_due(splits[before], packed_at, height)
    and is_due(splits[before], packed_at, min(height + 350, 100_000))
  if opens_early { return after == before + 1 }
  every at in before..splits.size { is_due(splits[at], packed_at, height) == (at < after) }
}

// Says that a panel below this bend shows just so many splits, or that there are none to show.
spec fn is_shown_below(stops: [Stop], bend: Int, count: Int) -> Bool {
  count == 0 or any below in 0..bend {
    stops[below].has_panel and stops[below].branch_count == count
  }
}

// Branches grow only at a new height with the bag still whole, and there by just the right amount.
spec fn grows_as_it_should(
  packed_at: Height,
  bends: [Bend],
  splits: [Split],
  stops: [Stop],
  bend: Int,
) -> Bool {
  (before, after) = (count_below(stops, bend), stops[bend].branch_count)
  was_whole = bend == 0 or not stops[bend - 1].has_burst()
  if was_whole and is_new_height(packed_at, bends, bend) {
    may_open_early = stops[bend].has_panel and is_shown_below(stops, bend, before)
    is_pried(splits, before, after, packed_at, bends[bend].height, may_open_early)
  } else {
    after == before
  }
}

spec fn is_too_high(packed_at: Height, bends: [Bend], splits: [Split], bend: Int) -> Bool {
  is_new_height(packed_at, bends, bend)
    and is_due(splits[splits.size - 1], packed_at, bends[bend].height)
}

// Says that a stop has burst exactly if it or an earlier bend was too high.
spec fn bursts_once_too_high(
  packed_at: Height,
  bends: [Bend],
  splits: [Split],
  stops: [Stop],
) -> Bool {
  every bend, stop in stops {
    stop.has_burst()
      == any earlier in 0..bend + 1 { is_too_high(packed_at, bends, splits, earlier) }
  }
}

// Says that `count` open splits include all that are due at any new height among the first bends.
spec fn has_all_due(
  packed_at: Height,
  bends: [Bend],
  splits: [Split],
  passed: Int,
  count: Int,
) -> Bool {
  every bend in 0..passed {
    if is_new_height(packed_at, bends, bend) {
      every at, split in splits {
        if is_due(split, packed_at, bends[bend].height) { at < count }
      }
    }
  }
}

// Returns the first bend that's as high as any.
pub spec fn summit_of(bends: [Bend]) -> Int {
  require bends.size > 0
  claim 0 <= result < bends.size
  claim every bend in bends { bend.height <= bends[result].height }
  claim every earlier in 0..result { bends[earlier].height < bends[result].height }

  last = bends.size - 1
  if last == 0 { return 0 }
  so_far = summit_of(bends[..last])
  if bends[last].height > bends[so_far].height { last } else { so_far }
}
