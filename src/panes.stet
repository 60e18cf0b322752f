// How branches divide the seal's glass, and how hot each pane is. Every pane is convex.
import ./glass { Glass }
import ./shape { Polygon, Spot, area, clip, spot }

// A pane's color depends only on its area, so dividing one can only make it hotter.
const heat: [(F64, Glass)] = [
  (3_000.0, :cobalt),
  (1_400.0, :sapphire),
  (800.0, :azure),
  (500.0, :cerulean),
  (340.0, :turquoise),
  (250.0, :seafoam),
  (190.0, :straw),
  (135.0, :lemon),
  (90.0, :gold),
  (50.0, :amber),
]

pub fn color(pane: [Spot]) -> Glass {
  size = area(pane)
  heat.first_where(step => size >= step.0)?.1 else :flame
}

// Returns how hot a color looks, from the calmest blue up.
spec fn warmth(glass: Glass) -> Int {
  match glass {
    :cobalt => 1
    :sapphire => 2
    :azure => 3
    :cerulean => 4
    :turquoise => 5
    :seafoam => 6
    :straw => 7
    :lemon => 8
    :gold => 9
    :amber => 10
    :flame => 11
    else => 0
  }
}

// A smaller pane is never cooler, and none has a color from outside that scale, such as ruby.
pub proof fn smaller_is_never_cooler(small: [Spot], large: [Spot]) {
  require area(small) <= area(large)

  claim warmth(color(small)) >= warmth(color(large)) > 0
}

// Anything smaller than this is rounding error, from a cut along an edge that's already there.
const dust = 1e-6

// A branch that stops with less glass than this ahead of it isn't worth a bar across its tip.
const smallest_tip_pane = 260.0

// Returns the diamond panes of an unbroken seal, which fill this rectangle.
pub fn unbroken(left: F64, top: F64, width: F64, height: F64) -> List<Polygon> {
  (columns, rows) = (12, 4)
  (half_width, half_height) = (width / F64(columns), height / F64(rows))
  frame = shape.rectangle(left, top, width, height)
  var panes = List<Polygon>()
  for row in 0..=rows {
    for column in row % 2..=columns by 2 {
      center = spot(left + F64(column) * half_width, top + F64(row) * half_height)
      panes.push(shape.overlap(shape.diamond(center, half_width, half_height), frame))
    }
  }

  panes
}

// Says whether a pane has glass on both sides of the line through `origin` that faces this way.
fn straddles(pane: [Spot], origin: Spot, facing: Spot) -> Bool {
  pane.any(corner => (corner - origin).dot(facing) > dust)
    and pane.any(corner => (corner - origin).dot(facing) < -dust)
    and area(pane) > dust
}

// Returns the parts into which a branch cuts a pane, or none if it misses the pane. A cut can't
// stop in the middle of a piece of glass, so a branch that ends there gets a bar across its tip.
// That also leaves the glass ahead of it large and calm.
fn divide(pane: [Spot], from: Spot, to: Spot) -> List<Polygon>? {
  (ahead, back) = (to - from, from - to)
  (left, right) = (ahead.perpendicular(), back.perpendicular())
  if not straddles(pane, from, left) { return none }
  behind_tip = clip(pane, to, back)
  if not straddles(clip(behind_tip, from, ahead), from, left) { return none }

  beyond_tip = clip(pane, to, ahead)
  if straddles(beyond_tip, from, left) and area(beyond_tip) >= smallest_tip_pane {
    [clip(behind_tip, from, left), clip(behind_tip, from, right), beyond_tip]
  } else {
    [clip(pane, from, left), clip(pane, from, right)]
  }
}

// Cuts every pane that a branch runs through.
pub fn cut(edit panes: List<Polygon>, from: Spot, to: Spot) {
  for at in reverse 0..panes.size {
    parts = divide(panes[at], from, to) else continue
    _ = panes.swap_remove(at)
    panes.append(parts)
  }
}
