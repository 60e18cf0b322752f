import ./grammar { Starter }
import ./samples { Factory, OwnGrammar, drive_along, drive_with }

fn counts(heights: [Height]) -> List<Int> {
  drive_with(:frost, 1, heights).stops.map(stop => Int(stop.branch_count))
}

test "a dip, a tie and a climb that falls short all leave the branches alone" {
  [first, dip, tie, short, higher] =
    counts([1_000, 200, 1_000, 999, 1_001]) else panic("five bends")
  expect first > 0 and dip == first and tie == first and short == first and higher > first
}

test "below where the bag was packed, nothing grows" { expect counts([-400, -100, 0]) == [0, 0, 0] }

test "the way up makes no difference, if its steps are large" {
  expect counts([600, 1_200, 2_000]).last() == counts([2_000]).last()
}

test "a hill never bursts the bag, and Everest always does" (starter: Starter, seed: Int) {
  expect drive_with(starter, seed, [300, 600]).burst_bend() is none
  expect drive_with(starter, seed, [300, 8_849, 0, 9_000]).burst_bend() == 1
}

test "a bag that was packed high up can go higher" {
  splits = frost.grow(Starter.frost.grammar(), 1)
  expect drive_along(0, [3_800], splits).burst_bend() == 0
  expect drive_along(2_000, [3_800], splits).burst_bend() is none
}

test "the ending of an invented road is in doubt" {
  var bursts = 0
  for seed in 0..100 {
    if drive_with(:frost, seed, road.invent(seed, 6, 0)).burst_bend() is not none { bursts += 1 }
  }

  expect 35 <= bursts <= 65
}

// README.md gives these heights.
test "each starter bursts around its typical height" {
  typical: [(Starter, Height)] = [
    (:frost, 2_650),
    (:fern, 2_850),
    (:lightning, 2_800),
    (:coral, 2_400),
  ]
  for (starter, height) in typical {
    heights = [-400, -50, 50, 400].map(step => Height(height + step))
    bends = List.filled_by(400, seed => drive_with(starter, seed, heights).burst_bend() else 4)
    expect bends.count(bend => bend <= 1) < 200 < bends.count(bend => bend <= 2)
    expect bends.count(bend => 1 <= bend <= 3) > 280
  }
}

test "a long split keeps several panels waiting" {
  splits = frost.grow(grammar.parse("start -> a 0\na 240 ->"), 1)
  expect drive_along(0, [500, 1_000, 2_000, 9_000], splits).stops
      .map(stop => Int(stop.branch_count))
    == [0, 0, 0, 1]
}

test "a thousand tiny steps don't burst the bag on a hill" {
  expect drive_with(:frost, 1, List.filled_by(1_000, step => Height(step))).burst_bend() is none
}

type Summit = Int where 2_000 <= it <= 4_000

test "the ending depends on how high the road goes, and not on its bends" (
  starter: Starter,
  seed: Int,
  summit: Summit,
) {
  splits = frost.grow(starter.grammar(), seed)
  winding = drive_along(0, List.filled_by(summit + 1, step => Height(step)), splits)
  expect winding.stops[summit].has_burst() == drive_along(0, [summit], splits).stops[0].has_burst()
}

test "on an ordinary road, every new height pries a little farther" {
  for seed in 0..50 {
    trip = drive_with(:frost, seed, road.invent(seed, 12, 0))
    var highest = 0, count = 0
    for stop in trip.stops {
      expect (stop.branch_count > count) == (stop.height > highest)
      if stop.has_burst() { break }
      highest = max(highest, stop.height)
      count = stop.branch_count
    }
  }
}

test "a split opens at most 350 m early, however thin the air is" {
  packed_at: Height = each(-3_500, 0, 1_600, 5_400, 20_000)
  for seed in 0..20 {
    splits = frost.grow(Starter.frost.grammar(), seed)
    for height in packed_at + 1..packed_at + 1_000 by 50 {
      count = drive_along(packed_at, [Height(height)], splits).branches.size
      due = push(packed_at, Height(height + 350))
      expect splits[..count].all(split => split.pascals <= due)
    }
  }
}

// The claims share `push` with the code, so these were worked out separately.
test "the push is the drop in pressure since the bag was packed" {
  expect push(0, 3_000).round() == 31_046.0 and push(1_600, 3_700).round() == 18_835.0
  expect push(1_600, 1_600) == 0.0 and push(1_600, 0) < 0.0
}

test "for any grammar and factory, a meter decides the ending, however the road gets there" (
  own: OwnGrammar,
  seed: Int,
  factory: Factory,
) {
  set_time_limit(120s)
  splits = frost.grow(own.grammar(), seed)

  // Find the greatest height that the bag can be carried straight to.
  heights =
    List.filled_by(road.edge_of_space - factory.height + 1, up => Height(factory.height + up))
  safe_count = heights.partition_point(
    height => drive_along(factory.height, [height], splits).burst_bend() is none
  )

  // Creeping up to it opens as many splits early as any road can.
  creep = heights[..safe_count].last_items(400)
  expect drive_along(factory.height, creep, splits).burst_bend() is none
  if heights.get(safe_count) is some(too_high) {
    expect drive_along(factory.height, creep + [too_high], splits).burst_bend() == creep.size
  }
}

// Returns how many splits are open at each bend, if they come due at 1,000, 1,100, 1,200 m and so
// on. Each bend is a height, and whether it has a panel.
fn open_counts(bends: [(Height, Bool)]) -> List<Int> {
  straight = frost.grow(grammar.parse("start -> a 0\na 24 -> a 0"), 1)
  splits = List.filled_by(straight.size, at => {
    Split { branch: straight[at].branch, pascals: push(0, Height(1_000 + 100 * at)) }
  })

  along(0, road.unnamed(bends.map(bend => bend.0)), bends.map(bend => bend.1), splits).stops
    .map(stop => Int(stop.branch_count))
}

test "a bend without a panel opens the splits that are due, and never one early" {
  expect open_counts([(900, false), (999, false), (1_150, false), (1_160, false)]) == [0, 0, 2, 2]
  expect open_counts([(1_250, false), (500, true)]) == [3, 3]
}

test "a panel opens a split early only if none has opened since the panel below" {
  expect open_counts([(900, false), (910, true), (920, false), (930, true)]) == [0, 1, 1, 2]
  expect open_counts([(1_000, false), (1_010, true), (1_020, true)]) == [1, 1, 2]
  expect open_counts([(1_000, true), (1_100, false), (1_110, true)]) == [1, 2, 2]

  // A panel in a dip opens nothing, but it's still the panel below the next.
  expect open_counts([(1_000, false), (900, true), (1_010, true)]) == [1, 1, 2]
  expect open_counts([(900, false), (800, true), (900, true)]) == [0, 0, 0]
}
