import random
import ./grammar { Starter }
import ./samples { Factory, OwnGrammar }

// Chooses as README.md words it under "Which bends get panels", by measuring every bend again for
// each panel.
fn slow_choice(packed_at: Height, bends: [Bend], burst: Int?, most: Int) -> List<Int> {
  heights = bends.map(bend => bend.height)
  all = List.filled_by(bends.size, at => Int(at))
  var chosen =
    all.filter(at => at == heights.find_where(height => height == heights.max()) or at == burst)
  for end in [bends.size - 1, 0] {
    if chosen.size < most { chosen.push_unique(end) }
  }

  groups = [
    all.filter(at => bends[at].name is not none),
    all.filter(at => {
      is_new = heights[at] > packed_at and heights[..at].all(earlier => earlier < heights[at])
      is_new and not (burst is some(burst_at) and burst_at <= at)
    }),
    all,
  ]
  for group in groups {
    while chosen.size < most {
      left = group.filter(at => not chosen.has(at))
      gaps = left.map(
        at => chosen.map(other => (heights[at] - heights[other]).abs()).min()
          else panic("none is chosen")
      )
      farthest = gaps.find_where(gap => gap == gaps.max()) else break
      chosen.push(left[farthest])
    }
  }

  chosen.sorted()
}

// Heights come in steps of 100 m from the factory, so that ties are common.
type Steps = Int where -8 <= it <= 40
data Entry { steps: Steps, is_named: Bool }
type Entries = List<Entry> where 1 <= it.size <= 40
type FewPanels = Int where 2 <= it <= 42

fn bends_of(factory: Factory, entries: [Entry]) -> List<Bend> {
  entries.map(entry => Bend {
    height: factory.height + 100 * entry.steps,
    name: if entry.is_named and entry.steps % 3 == 0 { "Inn" } else { none },
  })
}

fn chosen_bends(trip: Drive) -> List<Int> { trip.panel_bends().map(bend => Int(bend)) }

test "the choice is the one that the slow way makes" (
  starter: Starter,
  seed: Int,
  factory: Factory,
  entries: Entries,
  most: FewPanels,
) {
  bends = bends_of(factory, entries)
  trip = drive_showing(most, factory.height, bends, frost.grow(starter.grammar(), seed))
  expect chosen_bends(trip) == slow_choice(factory.height, bends, trip.burst_bend(), most)
  expect chosen_bends(trip).size == min(most, bends.size)
}

test "so is the choice from a long, rough log" {
  var rng = random.new(each(1, 2, 3)), height = 300
  bends = List.filled_by(600, _ => {
    height += rng.between(-20, 30)
    Bend { height, name: if rng.chance(0.02) { "Inn" } else { none } }
  })

  most = each(8, 60, 300)
  trip = drive_showing(most, 0, bends, frost.grow(Starter.frost.grammar(), 1))
  expect chosen_bends(trip) == slow_choice(0, bends, trip.burst_bend(), most)
}

test "four panels are enough to see any drive set out and arrive" (
  starter: Starter,
  factory: Factory,
  entries: Entries,
) {
  bends = bends_of(factory, entries)
  panels = chosen_bends(drive_showing(4, factory.height, bends, frost.grow(starter.grammar(), 1)))
  expect panels.first() == 0 and panels.last() == bends.size - 1
}

test "with room for every bend, the drive is as it is with no limit" (
  factory: Factory,
  entries: Entries,
) {
  (bends, splits) = (bends_of(factory, entries), frost.grow(Starter.fern.grammar(), 1))
  expect drive_showing(40, factory.height, bends, splits)
    == drive_showing(none, factory.height, bends, splits)
}

test "few panels hide neither the burst, the summit nor any split that's due" (
  own: OwnGrammar,
  seed: Int,
  factory: Factory,
  entries: Entries,
  most: FewPanels,
) {
  set_time_limit(120s)
  (bends, splits) = (bends_of(factory, entries), frost.grow(own.grammar(), seed))
  trip = drive_showing(most, factory.height, bends, splits)
  expect trip.burst_bend() == drive_showing(none, factory.height, bends, splits).burst_bend()
  if trip.burst_bend() is some(burst) { expect trip.stops[burst].has_panel }
  expect trip.stops.any(stop => stop.has_panel and bends.all(bend => bend.height <= stop.height))
  for at in trip.panel_bends() {
    highest = bends[..at + 1].map(bend => bend.height).max() else panic("no bends")
    push = road.pressure(factory.height) - road.pressure(highest)
    expect trip.stops[at].branch_count >= splits.count(split => split.pascals <= push)
  }
}
