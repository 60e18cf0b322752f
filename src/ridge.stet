// The wide light above the title: the whole road from left to right, as a mountain ridge.
import ./glass { Glass, Sheet }
import ./record { Drive, Stop }
import ./road { Height }
import ./scenery
import ./shape { Polygon, Spot, rectangle, spot }

pub const width = 840.0
pub const height = 300.0

// The road runs between two flanks, which fall to the shore of a lake.
const flank = 70.0
const shore = 270.0

// The road's heights are stretched over this much of the light, from `peak_y` down.
const peak_y = 58.0
const relief = 172.0

// A road that varies by fewer meters than this doesn't fill the relief, so that it looks flat.
const least_span = 100

// A long log is thinned to this many stretches, which are about 6 wide.
const stretches = 120

// Where a road's bends lie in the light.
data Scale { bend_count: Size, lowest: Height, summit: Height }

fn Scale.new(stops: [Stop]) -> Scale {
  heights = stops.map(stop => stop.height)
  (some(lowest), some(summit)) = (heights.min(), heights.max()) else panic("a road has a bend")
  Scale { bend_count: stops.size, lowest, summit }
}

// A single bend is a peak in the middle, and a flat road is a plateau halfway up.
fn Scale.spot_of(self, bend: Int, meters: Height) -> Spot {
  if @bend_count == 1 { return spot(width / 2.0, peak_y) }
  along = F64(bend) / F64(@bend_count - 1)
  above_middle = F64(meters) - F64(@lowest + @summit) / 2.0
  down = 0.5 - above_middle / F64(max(@summit - @lowest, least_span))
  spot(flank + (width - 2.0 * flank) * along, peak_y + relief * down)
}

// Returns the road's line. It keeps both ends, each bend that has a panel, and the highest and the
// lowest bend of each stretch, so that thinning loses no peak or valley.
fn profile(stops: [Stop], scale: Scale) -> List<Spot> {
  var line = List<Spot>()
  stride = stops.size.ceil_div(stretches)
  for first in 0..stops.size by stride {
    stretch = stops[first..].first_items(stride)
    extremes = [stretch.find_max_by(stop => stop.height), stretch.find_min_by(stop => stop.height)]
    for at, stop in stretch {
      is_end = first + at == 0 or first + at == stops.size - 1
      if is_end or stop.has_panel or extremes.has(at) {
        line.push(scale.spot_of(first + at, stop.height))
      }
    }
  }

  line
}

// Returns how far down the light a line that runs from left to right is, at `x`.
fn level_at(line: [Spot], x: F64) -> F64 {
  right = line[1..line.size - 1].partition_point(each => each.x < x) + 1
  (from, to) = (line[right - 1], line[right])
  from.mix(to, ((x - from.x) / (to.x - from.x)).clamp(0.0, 1.0)).y
}

// From the summit outward.
const halo: [Glass] = [:seafoam, :sky, :cerulean, :azure, :sapphire, :cobalt, :midnight]

// Draws the sky as rings of rays around the summit, with stars where it's dark. Of several
// summits, the rays spring from the one that's nearest to the middle.
fn sky(edit sheet: Sheet, skyline: [Spot]) {
  summit =
    skyline.min_by(each => (each.y, (each.x - width / 2.0).abs())) else panic("a skyline has ends")
  frame = rectangle(0.0, 0.0, width, shore)
  var near = 0.0
  for ring in 0..10 {
    far = near + 38.0 + 10.0 * F64(ring)
    rays = 12 + 8 * ring
    for ray in 0..rays {
      (from, to) = (360.0 * F64(ray) / F64(rays), 360.0 * F64(ray + 1) / F64(rays))
      pane = shape.overlap(shape.sector(summit, near, far, from, to), frame)
      if pane.size >= 3 { sheet.pane(pane, halo[min(ring + ray % 2, halo.size - 1)]) }
    }

    near = far
  }

  for at in 0..14 {
    star = spot(30.0 + 60.0 * F64(at), 22.0 + F64(at * 37 % 5) * 19.0)
    is_clear = (star - summit).length() > 150.0 and star.y + 20.0 < level_at(skyline, star.x)
    if is_clear { sheet.pane(shape.star(star, 9.0, 3.4, 4), :pearl) }
  }
}

// Draws the ground below a skyline, from snow through rock and forest to meadow. The sun is on the
// left, as it is in the niches.
fn ground(skyline: [Spot]) -> Sheet {
  var sheet = Sheet()
  for pane in shape.mosaic(rectangle(0.0, 0.0, width, shore), 24.0, 5) {
    center = shape.middle(pane)
    is_lit = level_at(skyline, center.x + 20.0) <= level_at(skyline, center.x - 20.0)
    sheet.pane(pane, match center.y.to_int_clamped(0, 300) {
      0..=114 => if is_lit { :pearl } else { :silver }
      115..=174 => if is_lit { :violet } else { :plum }
      175..=224 => if is_lit { :emerald } else { :pine }
      else => if is_lit { :leaf } else { :emerald }
    })
  }

  sheet
}

// Draws the lake, and the pines on its shore.
fn lake(edit sheet: Sheet) {
  for bay in 0..14 {
    left = F64(bay) * 60.0
    sheet.pane(rectangle(left, shore, 60.0, height - shore), :turquoise)
    wave = shape.curve(8, t => spot(left + 60.0 * t, shore + 9.0 + 48.0 * t * (1.0 - t)))
    sheet.pane(wave + [spot(left + 60.0, height), spot(left, height)], :sapphire)
  }

  sheet.lead([spot(0.0, shore), spot(width, shore)], 3.0)
  for at in 1..42 {
    if at * at % 7 < 2 { scenery.pine(edit sheet, spot(20.0 * F64(at), shore)) }
  }
}

// Sets a round jewel at each spot. They're laid a layer at a time, so that a crowd of them runs
// together as one band of color, and not as a clot of lead.
fn jewels(edit sheet: Sheet, spots: [Spot]) {
  size = (480.0 / F64(spots.size)).clamp(11.0, 18.0)
  for at in spots { sheet.lead([at, at], size + 3.2) }
  for at in spots { sheet.ribbon([at, at], size, :pearl) }
  for at in spots { sheet.ribbon([at, at], size * 0.62, :azure) }
}

// Marks each bend that has a panel. The burst is a golden star, whose rays go under the jewels and
// whose heart goes over them, so that neither hides the other.
fn marks(drive: Drive, scale: Scale) -> Sheet {
  var sheet = Sheet()
  burst = drive.burst_bend()
  star = burst.map(bend => scale.spot_of(bend, drive.stops[bend].height))
  others = drive.panel_bends().filter(bend => bend != burst)
  if star is some(at) { sheet.pane(shape.star(at, 24.0, 13.0, 10), :gold) }
  jewels(edit sheet, others.map(bend => scale.spot_of(bend, drive.stops[bend].height)))
  if star is some(at) { sheet.pane(shape.circle(at, 9.0), :gold) }
  sheet
}

pub fn draw(drive: Drive) -> Sheet {
  var sheet = Sheet()
  scale = Scale(drive.stops)
  line = profile(drive.stops, scale)
  skyline: Polygon = [spot(0.0, shore)] + line + [spot(width, shore)]
  sky(edit sheet, skyline)
  sheet.place_inside("ground", ground(skyline), skyline)
  sheet.lead(skyline, 4.0)
  sheet.lead(line, 7.0)
  sheet.ribbon(line, 3.0, :silver)
  lake(edit sheet)
  sheet.outline(rectangle(0.0, 0.0, width, height), 4.0)
  sheet.place("marks", marks(drive, scale), spot(0.0, 0.0))
  sheet
}
