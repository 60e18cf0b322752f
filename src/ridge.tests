// These tests read the ridge back from its SVG.
import ./choice { PanelCount }
import ./frost
import ./grammar { Starter }
import ./picture { between, corners, group }

fn trip_of(heights: [Height], most: PanelCount) -> Drive {
  choice.drive_showing(most, 0, road.unnamed(heights), frost.grow(Starter.frost.grammar(), 1))
}

// Returns the outline that the ground is cut to, without its two feet.
fn road_line(svg: Str) -> List<Spot> {
  skyline = corners(between(svg, "<clipPath id='ground'>", "</clipPath>"))
  skyline[1..skyline.size - 1]
}

fn is_near(a: Spot, b: Spot) -> Bool { (a - b).length() < 0.15 }

// Returns where a bend belongs, on a road of several bends that varies by 100 m or more.
fn place_of(heights: [Height], bend: Int) -> Spot {
  (some(lowest), some(highest)) = (heights.min(), heights.max()) else panic("no bends")
  spot(
    70.0 + 700.0 * F64(bend) / F64(heights.size - 1),
    58.0 + 172.0 * F64(highest - heights[bend]) / F64(highest - lowest),
  )
}

fn jewel_spots(svg: Str) -> List<Spot> {
  group(svg, "marks")
    .lines()
    .filter(line => line.contains("stroke='#2b7fd6'"))
    .map(line => corners(line)[0])
}

type Heights = List<Height> where 1 <= it.size <= 30
type FewPanels = Int where 2 <= it <= 12

test "the ridge passes through every bend, and marks just those with panels" (
  drawn: Heights,
  most: FewPanels,
) {
  set_time_limit(120s)
  heights = drawn + [0, 100]
  trip = trip_of(heights, most)
  svg = draw(trip).svg.text()
  line = road_line(svg)
  expect line.size == heights.size
  for bend, at in line { expect is_near(at, place_of(heights, bend)) }
  whole = trip.panel_bends().filter(bend => bend != trip.burst_bend())
  expect jewel_spots(svg) == whole.map(bend => line[bend])

  // Only the burst is golden, and nothing is ruby.
  golden = svg.lines().filter(each => each.contains("url(#gold"))
  if trip.burst_bend() is some(burst) {
    expect golden.size == 2 and group(svg, "marks").lines().last() == golden[1]
    expect golden.all(pane => is_near(shape.middle(corners(pane)), line[burst]))
  } else {
    expect golden.is_empty()
  }

  expect not svg.contains("ruby") and not svg.contains("#e00a32")
}

test "a long log is thinned, but keeps its ends, its marks and every spike and pit" {
  var heights = List.filled_by(100_000, bend => Height(500 + bend / 100))
  heights[31_337] = 2_000
  heights[55_555] = -300
  heights[77_777] = 1_900
  heights[88_888] = 100
  svg = draw(trip_of(heights, 3)).svg.text()
  line = road_line(svg)
  expect line.size < 250 and line.map(at => at.x) == line.sorted_by(at => at.x).map(at => at.x)
  for bend in [0, 31_337, 55_555, 77_777, 88_888, 99_999] {
    expect line.any(at => is_near(at, place_of(heights, bend)))
  }

  expect jewel_spots(svg).size == 3 and jewel_spots(svg).all(at => line.has(at))
}

test "one bend is a peak, and a road that's flat or nearly so is a plateau" {
  expect road_line(draw(trip_of([913], 8)).svg.text()) == [spot(420.0, 58.0)]
  expect road_line(draw(trip_of([5, 5], 8)).svg.text()) == [spot(70.0, 144.0), spot(770.0, 144.0)]
  expect road_line(draw(trip_of([5, 7], 8)).svg.text()) == [spot(70.0, 145.7), spot(770.0, 142.3)]
}

test "the ridge is drawn inside its light, and its sky leaves no gap" {
  heights: List<Height> = each([0], [5, 5], [9_000, 0], [0, 9_000], [-100_000, 100_000, 0])
  svg = draw(trip_of(heights, 8)).svg.text()
  for path in svg.lines().filter(line => line.contains("<path")) {
    expect corners(path).all(corner => 0.0 <= corner.x <= 840.0 and 0.0 <= corner.y <= 300.0)
  }

  heavens = svg.cut_text("<clipPath").0.lines().filter(line => not line.contains("url(#pearl"))
  expect (heavens.sum(pane => shape.area(corners(pane))) / (840.0 * 270.0) - 1.0).abs() < 0.005
}
