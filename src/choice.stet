// Chooses the bends that get panels.
import ./drive
import ./frost { Split }
import ./record { Drive }
import ./road { Bend, Height }

// There's always room for the summit and the burst.
pub type PanelCount = Int where 2 <= it <= 10_000, "has to be from 2 to 10,000"

// All of one group get panels before any of the next.
type Group = named | new_height | other

// A bend that has no panel yet. `gap` is how far it was from the nearest chosen height, when that
// was last measured.
data Candidate { bend: Size, group: Group, gap: Int }

fn comes_first(a: Candidate, b: Candidate) -> Bool {
  (Int(a.group), -a.gap, a.bend) < (Int(b.group), -b.gap, b.bend)
}

// Returns how far a height is from the nearest of some sorted heights.
fn gap_to(sorted: [Height], height: Height) -> Int {
  above = sorted.partition_point(each => each < height)
  neighbors = sorted[max(above - 1, 0)..].first_items(2)
  nearest = neighbors.min_by(each => (height - each).abs()) else panic("the summit is chosen")
  (height - nearest).abs()
}

// Returns the first bend that's as high as any.
fn summit(bends: [Bend]) -> Size {
  require bends.size > 0
  claim result == drive.summit_of(bends)

  var top: Size = 0
  for at, bend in bends {
    if bend.height > bends[top].height { top = at }
  }

  top
}

// Says that an end goes without a panel only if every panel is taken by the summit, the burst or
// the last bend.
spec fn shows_the_ends(has_panel: [Bool], top: Int, burst: Int?, most: Int) -> Bool {
  last = has_panel.size - 1
  if has_panel[0] and has_panel[last] { return true }
  has_panel.count(is_shown => is_shown) == most and every at, is_shown in has_panel {
    if is_shown { at == top or at == burst or at == last }
  }
}

// Says for each bend whether it gets a panel. `burst` is the bend where the bag bursts.
fn choose(packed_at: Height, bends: [Bend], burst: Int?, most: PanelCount) -> List<Bool> {
  claim result.size == bends.size and result.count(has_panel => has_panel) <= most
  claim result[summit(bends)] and if burst is some(at) { result[at] }
  claim shows_the_ends(result, summit(bends), burst, most)
  claim if most >= 4 { result[0] and result[bends.size - 1] }

  // Two or three panels may be too few for these, and then the ends give way, the start first.
  var has_panel = List.filled(bends.size, false), chosen = List<Height>()
  top = summit(bends)
  landmarks = [top, burst else top, bends.size - 1, 0]
  for rank, at in landmarks {
    invariant has_panel.count(is_shown => is_shown) == chosen.size <= min(rank, most)

    invariant every bend, is_shown in has_panel {
      if is_shown {
        bend == top
          or bend == burst
          or bend == bends.size - 1
          or (bend == 0 and has_panel[bends.size - 1])
      }
    }

    if not has_panel[at] and chosen.size < most {
      has_panel[at] = true
      chosen.push(bends[at].height)
    }
  }

  chosen.sort()

  var waiting = Heap<Candidate>(), highest = packed_at
  for at, bend in bends {
    is_whole = at < (burst else bends.size)
    group: Group = if bend.name is not none {
      :named
    } else if bend.height > highest and is_whole {
      :new_height
    } else {
      :other
    }

    highest = max(highest, bend.height)
    if not has_panel[at] {
      waiting.push(Candidate { bend: at, group, gap: gap_to(chosen, bend.height) }, comes_first)
    }
  }

  // A gap only ever shrinks. So if the first candidate's hasn't, it still comes first, and the
  // others needn't be measured again.
  while chosen.size < most {
    next = waiting.pop(comes_first) else break
    height = bends[next.bend].height
    gap = gap_to(chosen, height)
    if gap < next.gap {
      waiting.push(Candidate { ..next, gap }, comes_first)
    } else {
      has_panel[next.bend] = true
      chosen.insert(chosen.partition_point(each => each <= height), height)
    }
  }

  has_panel
}

// Drives the whole road, and gives panels to at most so many bends, or with no limit to them all.
pub fn drive_showing(
  most: PanelCount?,
  packed_at: Height,
  bends: [Bend],
  splits: [Split],
) -> Drive {
  require bends.size > 0
  proved require frost.ends_in_a_breach(splits)

  // The bag travels the whole road, and bursts just where it would with a panel at every bend.
  claim result.stops.size == bends.size
  claim result == drive.along(packed_at, bends, result.stops.map(stop => stop.has_panel), splits)
  claim result.burst_bend()
    == drive.along(packed_at, bends, List.filled(bends.size, true), splits).burst_bend()

  // The summit and the burst always have a panel, and the limit is kept.
  claim result.stops[drive.summit_of(bends)].has_panel
  claim if result.burst_bend() is some(bend) { result.stops[bend].has_panel }
  claim if most is some(limit) {
    result.stops.count(stop => stop.has_panel) <= limit
  } else {
    every stop in result.stops { stop.has_panel }
  }

  // The drive is seen to set out and to arrive. Only 2 or 3 panels can leave no room for that.
  claim if (most else 4) >= 4 {
    result.stops[0].has_panel and result.stops[bends.size - 1].has_panel
  }

  claim if most is some(limit) {
    has_panel = result.stops.map(stop => stop.has_panel)
    shows_the_ends(has_panel, drive.summit_of(bends), result.burst_bend(), limit)
  }

  // The burst doesn't depend on the panels, so this drive finds it for any choice of them.
  in_full = drive.along(packed_at, bends, List.filled(bends.size, true), splits)
  limit = most else return in_full
  drive.along(packed_at, bends, choose(packed_at, bends, in_full.burst_bend(), limit), splits)
}
