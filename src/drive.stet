// What becomes of the seal, bend by bend. The window shows just what's decided here.
import ./frost { Split }
import ./road { Bend, Height }
import ./seal { Branch, Point, is_narrowest, touches_outer_edge }

// The seal at one bend. It has the first `branch_count` of the drive's branches.
pub data Stop { height: Height, name: Text?, has_panel: Bool, branch_count: Size, narrowest: Point }

pub fn Stop.has_burst(self) -> Bool { @narrowest.y == seal.depth }

pub data Drive { packed_at: Height, branches: List<Branch>, stops: List<Stop> }

pub fn Drive.branches_at(self, bend: Size) -> [Branch] { @branches[..@stops[bend].branch_count] }

// Returns the bends that have panels, in the road's order.
pub fn Drive.panel_bends(self) -> List<Size> {
  var bends = List<Size>()
  for bend, stop in @stops {
    if stop.has_panel { bends.push(bend) }
  }

  bends
}

// Returns the bend at which the bag burst, counting from 0, or none if it held.
pub fn Drive.burst_bend(self) -> Int? { @stops.find_where(stop => stop.has_burst()) }

spec fn is_new_height(packed_at: Int, bends: [Bend], bend: Int) -> Bool {
  bends[bend].height > packed_at
    and every earlier in 0..bend { bends[bend].height > bends[earlier].height }
}

spec fn count_below(stops: [Stop], bend: Int) -> Int {
  if bend == 0 { 0 } else { stops[bend - 1].branch_count }
}

spec fn is_due(split: Split, packed_at: Height, height: Height) -> Bool {
  split.pascals <= push(packed_at, height)
}

// Says that a climb to this height takes the open splits from `before` to `after`. It leaves none
// shut that's due, and opens none that isn't, with one exception. If none is due and it may open
// one early, it opens the next alone, provided that it's due within 350 m and isn't the last.
//
// It writes out 350 and 100,000, and doesn't use `head_start` or `road.edge_of_space`. If it shared
// a constant with the code, a slip in that would change both, and the proof would still pass.
spec fn is_pried(
  splits: [Split],
  before: Int,
  after: Int,
  packed_at: Height,
  height: Height,
  may_open_early: Bool,
) -> Bool {
  if not 0 <= before <= after <= splits.size { return false }
  opens_early = may_open_early
    and before < splits.size - 1
    and not is_due(splits[before], packed_at, height)
    and is_due(splits[before], packed_at, min(height + 350, 100_000))
  if opens_early { return after == before + 1 }
  every at in before..splits.size { is_due(splits[at], packed_at, height) == (at < after) }
}

// Says that a panel below this bend shows just so many splits, or that there are none to show.
spec fn is_shown_below(stops: [Stop], bend: Int, count: Int) -> Bool {
  count == 0 or any below in 0..bend {
    stops[below].has_panel and stops[below].branch_count == count
  }
}

// Branches grow only at a new height with the bag still whole, and there by just the right amount.
spec fn grows_as_it_should(
  packed_at: Height,
  bends: [Bend],
  splits: [Split],
  stops: [Stop],
  bend: Int,
) -> Bool {
  (before, after) = (count_below(stops, bend), stops[bend].branch_count)
  was_whole = bend == 0 or not stops[bend - 1].has_burst()
  if was_whole and is_new_height(packed_at, bends, bend) {
    may_open_early = stops[bend].has_panel and is_shown_below(stops, bend, before)
    is_pried(splits, before, after, packed_at, bends[bend].height, may_open_early)
  } else {
    after == before
  }
}

spec fn is_too_high(packed_at: Height, bends: [Bend], splits: [Split], bend: Int) -> Bool {
  is_new_height(packed_at, bends, bend)
    and is_due(splits[splits.size - 1], packed_at, bends[bend].height)
}

// Says that `count` open splits include all that are due at any new height among the first bends.
spec fn has_all_due(
  packed_at: Height,
  bends: [Bend],
  splits: [Split],
  passed: Int,
  count: Int,
) -> Bool {
  every bend in 0..passed {
    if is_new_height(packed_at, bends, bend) {
      every at, split in splits {
        if is_due(split, packed_at, bends[bend].height) { at < count }
      }
    }
  }
}

// Returns how much harder the air inside pushes than the air outside, in pascals.
fn push(packed_at: Height, height: Height) -> F64 {
  road.pressure(packed_at) - road.pressure(height)
}

// So that a small climb shows, it may open one split this many meters early. The last split never
// opens early, so the ending depends only on how high the road goes.
const head_start = 350

// Returns how many splits are open once the road has reached a new height.
fn pry(
  splits: [Split],
  open: Size,
  packed_at: Height,
  height: Height,
  may_open_early: Bool,
) -> Size {
  require open < splits.size
  proved require frost.ends_in_a_breach(splits)
  claim is_pried(splits, open, result, packed_at, height, may_open_early)

  pascals = push(packed_at, height)
  pascals_soon = push(packed_at, min(height + head_start, road.edge_of_space))
  var count = open
  while count < splits.size and splits[count].pascals <= pascals { count += 1 }
  is_nearly_due = open < splits.size - 1 and splits[open].pascals <= pascals_soon
  if may_open_early and count == open and is_nearly_due { open + 1 } else { count }
}

// Carries a bag that was packed at one height along a road, past every bend, whether or not it has
// a panel. `splits` come from `frost.grow`.
pub fn along(packed_at: Height, bends: [Bend], has_panel: [Bool], splits: [Split]) -> Drive {
  require has_panel.size == bends.size
  proved require frost.ends_in_a_breach(splits)

  // There's a stop for each bend, and the last has all of the drive's branches.
  claim result.stops.size == bends.size
  claim every bend, stop in result.stops {
    stop.height == bends[bend].height
      and stop.name == bends[bend].name
      and stop.has_panel == has_panel[bend]
  }

  claim result.branches.size == count_below(result.stops, bends.size)

  // The drive is of this bag and this seal.
  claim result.packed_at == packed_at and result.branches.size <= splits.size
  claim every at, branch in result.branches { branch == splits[at].branch }

  // Each panel keeps every branch from the one below.
  claim every bend, stop in result.stops {
    count_below(result.stops, bend) <= stop.branch_count <= result.branches.size
  }

  // Branches grow only when the road reaches a new height.
  claim every bend in 0..bends.size {
    grows_as_it_should(packed_at, bends, splits, result.stops, bend)
  }

  // The ruby is at the narrowest stretch, and the bag has burst exactly if a branch is through.
  claim every stop in result.stops {
    is_narrowest(stop.narrowest, result.branches[..stop.branch_count])
  }

  claim every stop in result.stops {
    stop.has_burst() == touches_outer_edge(result.branches[..stop.branch_count])
  }

  // The rose window and the verdict agree with the top panel.
  claim (result.burst_bend() is not none) == touches_outer_edge(result.branches)

  // The bag bursts exactly if a new height is enough for the last split, whatever opened early.
  claim (result.burst_bend() is not none)
    == any bend in 0..bends.size { is_too_high(packed_at, bends, splits, bend) }

  // It bursts at the first such height, wherever the panels are.
  claim every bend, stop in result.stops {
    stop.has_burst()
      == any earlier in 0..bend + 1 { is_too_high(packed_at, bends, splits, earlier) }
  }

  // No bend lacks a split that was due at a new height so far, whether or not that has a panel.
  claim every bend, stop in result.stops {
    has_all_due(packed_at, bends, splits, bend + 1, stop.branch_count)
  }

  // A burst bag never mends, and a bag that's never carried above where it was packed is unharmed.
  claim every bend in 1..bends.size {
    if result.stops[bend - 1].has_burst() { result.stops[bend].has_burst() }
  }

  claim if bends.all(bend => bend.height <= packed_at) { result.branches.is_empty() }

  branches = splits.map(split => split.branch)
  var stops = List<Stop>(), highest = packed_at, open: Size = 0
  var narrowest = seal.narrowest([]), open_at_last_panel: Size = 0
  for bend, place in bends {
    invariant stops.size == bend and open == count_below(stops, bend) and open <= branches.size
    invariant highest >= packed_at and every earlier in 0..bend { bends[earlier].height <= highest }
    invariant highest == packed_at or any earlier in 0..bend { bends[earlier].height == highest }
    invariant if bend == 0 { narrowest.y == 0 } else { narrowest == stops[bend - 1].narrowest }
    invariant every stop in stops {
      stop.branch_count <= open and is_narrowest(stop.narrowest, branches[..stop.branch_count])
    }

    invariant every earlier in 0..bend {
      grows_as_it_should(packed_at, bends, splits, stops, earlier)
    }

    invariant (narrowest.y == seal.depth)
      == any earlier in 0..bend { is_too_high(packed_at, bends, splits, earlier) }

    invariant open_at_last_panel <= open
      and (open == open_at_last_panel) == is_shown_below(stops, bend, open)

    height = place.height

    // Comparing with the highest so far is the same as comparing with every earlier bend.
    prove (height > highest) == is_new_height(packed_at, bends, bend)
    if height > highest {
      highest = height
      if narrowest.y < seal.depth {
        may_open_early = has_panel[bend] and open == open_at_last_panel
        open = pry(splits, open, packed_at, height, may_open_early)
        narrowest = seal.narrowest(branches[..open])
      }
    }

    if has_panel[bend] { open_at_last_panel = open }
    stops.push(Stop {
      height,
      name: place.name,
      has_panel: has_panel[bend],
      branch_count: open,
      narrowest,
    })
  }

  Drive { packed_at, branches: branches[..open], stops }
}

// Returns the first bend that's as high as any.
pub spec fn summit_of(bends: [Bend]) -> Int {
  require bends.size > 0
  claim 0 <= result < bends.size
  claim every bend in bends { bend.height <= bends[result].height }
  claim every earlier in 0..result { bends[earlier].height < bends[result].height }

  last = bends.size - 1
  if last == 0 { return 0 }
  so_far = summit_of(bends[..last])
  if bends[last].height > bends[so_far].height { last } else { so_far }
}

// Whether the bag holds depends on how high the road goes, and not on its bends. Every road ends as
// it would if it went straight to its summit.
pub proof fn only_the_summit_matters(
  packed_at: Height,
  bends: [Bend],
  has_panel: [Bool],
  summit: Bend,
  splits: [Split],
) {
  require frost.ends_in_a_breach(splits) and road.air_thins() and has_panel.size == bends.size
  require (any bend in bends { bend.height == summit.height })
    and every bend in bends { bend.height <= summit.height }

  claim (along(packed_at, bends, has_panel, splits).burst_bend() is none)
    == (along(packed_at, [summit], [true], splits).burst_bend() is none)

  top = summit_of(bends)
  prove bends[top].height == summit.height
  prove every bend in bends {
    push(packed_at, bend.height) <= push(packed_at, summit.height)
  }

  prove is_too_high(packed_at, bends, splits, top) == is_too_high(packed_at, [summit], splits, 0)
}

// Whether and where the bag bursts never depends on which bends get panels.
pub proof fn panels_never_move_the_burst(
  packed_at: Height,
  bends: [Bend],
  these: [Bool],
  those: [Bool],
  splits: [Split],
) {
  require frost.ends_in_a_breach(splits) and these.size == bends.size and those.size == bends.size

  claim along(packed_at, bends, these, splits).burst_bend()
    == along(packed_at, bends, those, splits).burst_bend()
}
