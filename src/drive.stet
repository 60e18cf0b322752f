// Works out what becomes of the seal, bend by bend.
import ./frost { Split }
import ./record { Drive, Stop }
import ./road { Bend, Height }
import ./seal { Branch, is_narrowest, touches_outer_edge }

part drive_specs, drive_proofs

// Returns how much harder the air inside pushes than the air outside, in pascals.
fn push(packed_at: Height, height: Height) -> F64 {
  road.pressure(packed_at) - road.pressure(height)
}

// So that a small climb shows, it may open one split this many meters early. The last split never
// opens early, so the ending depends only on how high the road goes.
const head_start = 350

// Returns how many splits are open once the road has reached a new height.
fn pry(
  splits: [Split],
  open: Size,
  packed_at: Height,
  height: Height,
  may_open_early: Bool,
) -> Size {
  require open < splits.size
  proved require frost.ends_in_a_breach(splits)
  claim is_pried(splits, open, result, packed_at, height, may_open_early)

  pascals = push(packed_at, height)
  pascals_soon = push(packed_at, min(height + head_start, road.edge_of_space))
  var count = open
  while count < splits.size and splits[count].pascals <= pascals { count += 1 }
  is_nearly_due = open < splits.size - 1 and splits[open].pascals <= pascals_soon
  if may_open_early and count == open and is_nearly_due { open + 1 } else { count }
}

// Carries a bag that was packed at one height along a road, past every bend, whether or not it has
// a panel. `splits` come from `frost.grow`.
pub fn along(packed_at: Height, bends: [Bend], has_panel: [Bool], splits: [Split]) -> Drive {
  require has_panel.size == bends.size
  proved require frost.ends_in_a_breach(splits)

  // The record is of this bag, this road and this seal.
  claim result.packed_at == packed_at
  claim has_every_bend(result.stops, bends, has_panel)
  claim has_the_first_splits(result, splits)

  // Each panel keeps every branch from the one below, and branches grow only at a new height.
  claim keeps_every_branch(result)
  claim every bend in 0..bends.size {
    grows_as_it_should(packed_at, bends, splits, result.stops, bend)
  }

  // The ruby is at the narrowest stretch, and the bag has burst exactly if a branch is through. The
  // rose window and the verdict agree with the top panel.
  claim every stop in result.stops { agrees_with(stop, result.branches[..stop.branch_count]) }
  claim (result.burst_bend() is not none) == touches_outer_edge(result.branches)

  // The bag bursts at the first new height that's enough for the last split, wherever the panels
  // are, and it never mends.
  claim bursts_once_too_high(packed_at, bends, splits, result.stops)

  // No bend lacks a split that was due at a new height so far, whether or not that has a panel.
  claim every bend, stop in result.stops {
    has_all_due(packed_at, bends, splits, bend + 1, stop.branch_count)
  }

  // A bag that's never carried above where it was packed is unharmed.
  claim if bends.all(bend => bend.height <= packed_at) { result.branches.is_empty() }

  branches = splits.map(split => split.branch)
  var stops = List<Stop>(), highest = packed_at, open: Size = 0
  var narrowest = seal.narrowest([]), open_at_last_panel: Size = 0
  for bend, place in bends {
    invariant stops.size == bend and open == count_below(stops, bend) and open <= branches.size
    invariant highest >= packed_at and every earlier in 0..bend { bends[earlier].height <= highest }
    invariant highest == packed_at or any earlier in 0..bend { bends[earlier].height == highest }
    invariant if bend == 0 { narrowest.y == 0 } else { narrowest == stops[bend - 1].narrowest }
    invariant every stop in stops {
      stop.branch_count <= open and is_narrowest(stop.narrowest, branches[..stop.branch_count])
    }

    invariant every earlier in 0..bend {
      grows_as_it_should(packed_at, bends, splits, stops, earlier)
    }

    invariant (narrowest.y == seal.depth)
      == any earlier in 0..bend { is_too_high(packed_at, bends, splits, earlier) }

    invariant open_at_last_panel <= open
      and (open == open_at_last_panel) == is_shown_below(stops, bend, open)

    height = place.height

    // Comparing with the highest so far is the same as comparing with every earlier bend.
    prove (height > highest) == is_new_height(packed_at, bends, bend)
    if height > highest {
      highest = height
      if narrowest.y < seal.depth {
        may_open_early = has_panel[bend] and open == open_at_last_panel
        open = pry(splits, open, packed_at, height, may_open_early)
        narrowest = seal.narrowest(branches[..open])
      }
    }

    if has_panel[bend] { open_at_last_panel = open }
    stops.push(Stop {
      height,
      name: place.name,
      has_panel: has_panel[bend],
      branch_count: open,
      narrowest,
    })
  }

  Drive { packed_at, branches: branches[..open], stops }
}
