// The middle light of a panel: the seal from close up, with the open air above and the bag below.
import ./bag
import ./glass { Sheet }
import ./panes
import ./record { Stop }
import ./seal { Branch, Point }
import ./shape { Polygon, Spot, diamond, rectangle, spot }

pub const width = F64(seal.width)
pub const height = 330.0

const outer_edge = 40.0
const inner_edge = outer_edge + F64(seal.depth)

fn spot_of(point: Point) -> Spot { spot(F64(point.x), inner_edge - F64(point.y)) }

// Cuts off any part of a pane that would lie on the stone around the light.
fn trimmed(pane: [Spot]) -> Polygon { shape.overlap(pane, rectangle(0.0, 0.0, width, height)) }

// Draws each branch thicker the more branches spring from it, so that they taper like a tree's.
fn leadwork(branches: [Branch]) -> Sheet {
  var sheet = Sheet(), beyond = Map<Point, Int>()
  for branch in reverse branches {
    load = 1 + (beyond.get(branch.to) else 0)
    beyond.get_or_insert(branch.from, 0) += load
    sheet.lead([spot_of(branch.from), spot_of(branch.to)], 2.8 + 1.1 * F64(load).ln())
  }

  sheet
}

// The ruby runs from the farthest tip straight to the outer edge. It's set in white, to catch the
// eye however short it gets.
fn sliver(narrowest: Point) -> Sheet {
  var sheet = Sheet()
  tip = spot_of(narrowest)
  half_length = (tip.y - outer_edge) / 2.0
  center = spot(tip.x, outer_edge + half_length)
  sheet.pane(trimmed(diamond(center, 18.0, half_length + 13.0)), :pearl)
  sheet.pane(trimmed(diamond(center, 10.5, half_length)), :ruby)
  sheet
}

fn breach(at: Point) -> Sheet {
  var sheet = Sheet()
  gap = spot_of(at)
  for ray in -3..=3 {
    degrees = F64(ray) * 22.0
    jet = [gap, gap + shape.polar(120.0, degrees - 11.0), gap + shape.polar(120.0, degrees + 11.0)]
    sheet.pane(trimmed(jet), if ray % 2 == 0 { :lemon } else { :amber })
  }

  sheet
}

// Draws the sky, and against it the teeth in which the packet ends.
fn open_air(edit sheet: Sheet) {
  sheet.pane(rectangle(0.0, 0.0, width, outer_edge), :sky)
  for tooth in 0..20 {
    left = F64(tooth) * 24.0
    sheet.pane(
      [spot(left, outer_edge), spot(left + 12.0, outer_edge - 17.0), spot(left + 24.0, outer_edge)],
      :silver,
    )
  }
}

// Draws the top of the heap of chips, or what's left of it.
fn inside(edit sheet: Sheet, has_burst: Bool) {
  for bay in 0..8 {
    left = F64(bay) * 60.0
    sheet.pane(rectangle(left, inner_edge, 60.0, height - inner_edge), :plum)
    if not has_burst or bay % 3 == 1 {
      bag.chip(edit sheet, spot(left + 30.0, inner_edge + 26.0), 21.0, F64(bay * 47 % 70 - 35))
    }
  }
}

// The seal's glass, which is carried up the window and cut further at each bend.
pub type SealLight { glass: List<Polygon>, branches_cut: Size = 0 }

pub fn SealLight.new() -> SealLight {
  SealLight { glass: panes.unbroken(0.0, outer_edge, width, F64(seal.depth)) }
}

// Draws the next bend's light. `branches` begins with those of the bend below.
pub fn SealLight.draw(edit self, stop: Stop, branches: [Branch]) -> Sheet {
  // A seal that holds gets a single ruby, at its narrowest stretch, and one that has burst gets
  // none.
  claim sliver.calls.size == if stop.has_burst() { 0 } else { 1 }
  claim before sliver(at) { at == stop.narrowest }

  for branch in branches[@branches_cut..] {
    panes.cut(edit @glass, spot_of(branch.from), spot_of(branch.to))
  }

  @branches_cut = branches.size

  var sheet = Sheet()
  origin = spot(0.0, 0.0)
  open_air(edit sheet)
  inside(edit sheet, stop.has_burst())
  for pane in @glass { sheet.fine_pane(pane, panes.color(pane)) }
  for edge in [inner_edge, outer_edge] { sheet.lead([spot(0.0, edge), spot(width, edge)], 4.0) }
  if stop.has_burst() {
    sheet.place("breach", breach(stop.narrowest), origin)
  } else {
    sheet.place("sliver", sliver(stop.narrowest), origin)
  }

  sheet.place("branches", leadwork(branches), origin)
  sheet
}
