// These tests read the seal's glass back from the finished window.
import ./frost
import ./glass { Glass }
import ./grammar { Grammar, Starter }
import ./picture { Pane, panels_of }
import ./road { Height }
import ./samples { Factory, OwnGrammar, Rises, drive_along, drive_with }

// The SVG has tenths, so a corner moves by up to 0.071. This allows for a point and for an edge.
const rounding = 0.15

const cool_to_hot: [Glass] = [
  :cobalt,
  :sapphire,
  :azure,
  :cerulean,
  :turquoise,
  :seafoam,
  :straw,
  :lemon,
  :gold,
  :amber,
  :flame,
]

fn Pane.heat(self) -> Int {
  cool_to_hot.find(@glass) else panic("{@glass} isn't a seal's color")
}

fn Pane.edge(self, at: Size) -> (Spot, Spot) { (@corners[at], @corners[(at + 1) % @corners.size]) }

fn distance(point: Spot, from: Spot, to: Spot) -> F64 {
  if from == to { return (point - from).length() }
  along = ((point - from).dot(to - from) / (to - from).dot(to - from)).clamp(0.0, 1.0)
  (point - from.mix(to, along)).length()
}

// Returns how far a point is inside the pane, which is negative if it's outside.
fn Pane.depth_of(self, point: Spot) -> F64 {
  var nearest = F64.infinity(), is_inside = false
  for at in 0..@corners.size {
    (from, to) = @edge(at)
    nearest = min(nearest, distance(point, from, to))
    is_level = (from.y > point.y) != (to.y > point.y)
    if is_level and from.mix(to, (point.y - from.y) / (to.y - from.y)).x > point.x {
      is_inside = not is_inside
    }
  }

  if is_inside { nearest } else { -nearest }
}

// A quick way to rule out most panes, by the rectangle around each.
fn Pane.is_around(self, point: Spot) -> Bool {
  var sides = 0
  for corner in @corners {
    if corner.x <= point.x + rounding { sides |= 1 }
    if corner.x >= point.x - rounding { sides |= 2 }
    if corner.y <= point.y + rounding { sides |= 4 }
    if corner.y >= point.y - rounding { sides |= 8 }
  }

  sides == 15
}

fn Pane.holds(self, point: Spot) -> Bool { @is_around(point) and @depth_of(point) >= -rounding }

// Returns the least and the most that the pane's area was before rounding.
fn Pane.area_range(self) -> (F64, F64) {
  var perimeter = 0.0
  for at in 0..@corners.size { perimeter += (@edge(at).1 - @edge(at).0).length() }
  slack = (perimeter + 1.0) * rounding / 2.0
  (shape.area(@corners) - slack, shape.area(@corners) + slack)
}

// Checks that the panes fill the seal, and that a smaller one is never cooler. Their areas are
// added up as they were cut, since the rounding of hundreds of them could hide a missing one.
fn expect_glazed(glazing: [Pane], as_cut: [Polygon]) {
  expect glazing.map(pane => pane.corners)
    == as_cut.map(pane => pane.map(corner => spot(corner.x.round_to(1), corner.y.round_to(1))))
  expect (as_cut.sum(pane => shape.area(pane)) - 480.0 * 240.0).abs() < 1e-3
  var smallest = List.filled(cool_to_hot.size, F64.infinity())
  for pane in glazing {
    smallest[pane.heat()] = min(smallest[pane.heat()], pane.area_range().1)
  }

  for pane in glazing {
    expect pane.corners.all(corner => 0.0 <= corner.x <= 480.0 and 40.0 <= corner.y <= 280.0)
    expect smallest[..pane.heat()].all(cooler => cooler >= pane.area_range().0)
  }
}

// Checks that the glass above is the glass below, divided along the new branches.
fn expect_divided(below: [Pane], above: [Pane], new_branches: [List<Spot>]) {
  if new_branches.is_empty() {
    expect above == below
    return
  }

  // A branch is an edge of the glass, so it never lies across a pane.
  for ends in new_branches {
    for point in [0.1, 0.5, 0.9].map(along => ends[0].mix(ends[1], along)) {
      touched = above.filter(pane => pane.holds(point))
      expect not touched.is_empty() and touched.all(pane => pane.depth_of(point) <= rounding)
    }
  }

  // Each new pane was cut from one below, and is no cooler. If the cut took off less than the SVG
  // can show, that one still seems to be there.
  for pane in above.filter(pane => not below.has(pane)) {
    expect below.any(whole => {
      pane.corners.all(corner => whole.holds(corner)) and pane.heat() >= whole.heat()
    })
  }

  // A pane is left alone unless a new branch reaches it.
  for pane in below.filter(pane => not above.has(pane)) {
    expect new_branches.any(ends => {
      steps = 1 + (ends[1] - ends[0]).length().to_int_clamped(0, 540)
      shape.curve(steps, t => ends[0].mix(ends[1], t)).any(point => pane.depth_of(point) > -1.0)
    })
  }
}

fn expect_leadwork(grammar: Grammar, seed: Int, packed_at: Height, heights: [Height]) {
  splits = frost.grow(grammar, seed)
  var below = picture.seal_panes(panels_of(drive_along(0, [0], splits))[0]), branch_count = 0
  trip = drive_along(packed_at, heights, splits)
  var light = SealLight()
  for bend, panel in panels_of(trip) {
    _ = light.draw(trip.stops[bend], trip.branches_at(bend))
    (above, branches) = (picture.seal_panes(panel), picture.branches(panel))
    expect_glazed(above, light.glass)
    expect_divided(below, above, branches[branch_count..])
    below = above
    branch_count = branches.size
  }
}

test "a starter's branches divide the window's glass" (
  starter: Starter,
  seed: Int,
  factory: Factory,
  rises: Rises,
) {
  set_time_limit(120s)
  expect_leadwork(starter.grammar(), seed, factory.height, factory.road(rises))
}

test "any grammar's branches divide the window's glass" (
  own: OwnGrammar,
  seed: Int,
  factory: Factory,
  rises: Rises,
) {
  set_time_limit(120s)
  expect_leadwork(own.grammar(), seed, factory.height, factory.road(rises))
}

test "a cut may take off a shaving that's too thin to show" {
  expect_leadwork(Starter.frost.grammar(), 2, 1_600, [3_000, 6_100])
}

test "no glass is lost where the rounding of many panes adds up" {
  expect_leadwork(Starter.coral.grammar(), Int.max_value(), 0, [2_200])
}

test "the window goes from calm blues to ever smaller, hotter panes" {
  glazings = panels_of(drive_with(each(Starter.all), 1, [0, 700, 1_400, 2_100]))
    .map(panel => picture.seal_panes(panel))
  expect glazings[0].all(pane => pane.glass is :cobalt | :sapphire | :azure)
  hot_counts = glazings.map(glazing => glazing.count(pane => pane.glass is :gold | :amber | :flame))
  for at in 1..glazings.size {
    expect glazings[at].size > glazings[at - 1].size and hot_counts[at] > hot_counts[at - 1]
  }

  expect cool_to_hot.all(glass => glazings[3].any(pane => pane.glass == glass))
}

test "a ruby near a side of the seal isn't drawn on the stone" {
  splits = frost.grow(grammar.parse("start -> a {each(-80, 80)}\na 238 ->"), 1)
  panels = panels_of(drive_along(0, [6_000], splits))
  paths = panels.flat_map(panel => picture.group(panel, "sliver").lines()[1..].map(picture.corners))
  expect paths.any(path => path.any(corner => corner.x < 5.0 or corner.x > 475.0))
  for path in paths { expect path.all(corner => 0.0 <= corner.x <= 480.0) }
}

test "all of a light is drawn inside its frame, wherever the branches go" (drawn: List<Branch>) {
  // No branch is grown that would end where another does.
  var ends = Set<Point>()
  branches = drawn.filter(branch => ends.add(branch.to))
  var light = SealLight()
  stop = Stop {
    height: 0,
    name: none,
    has_panel: true,
    branch_count: branches.size,
    narrowest: seal.narrowest(branches),
  }

  svg = light.draw(stop, branches).svg.text()
  for line in svg.lines().filter(line => line.starts_with("<path")) {
    corners = picture.corners(line)
    expect corners.all(corner => 0.0 <= corner.x <= 480.0 and 0.0 <= corner.y <= 330.0)
  }
}
