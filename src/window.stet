// Lays out the whole window: a plaque at the foot, perhaps the road's ridge, a panel for each
// chosen bend, and the rose on top.
import ./bag
import ./border
import ./glass { Sheet }
import ./inscription { sill_height, title_height, verdict_height }
import ./record { Drive }
import ./ridge
import ./rose
import ./scenery
import ./seal_light { SealLight }
import ./shape { Polygon, rectangle, spot }

const width = 1_000.0

// The stone and the border take this much of each side.
const margin = 80.0
const inner_width = width - 2.0 * margin

const mullion = 12.0
const panel_height = seal_light.height + sill_height + 2.0 * mullion
const niche_width = (inner_width - seal_light.width) / 2.0 - mullion
const ridge_height = ridge.height + mullion
const head_height = 1_068.0
const foot_height = 150.0

// The pointed arch of the head, inside the border.
const arch_top = 84.0
const arch_radius = 620.0

// Returns a side light: a scene under a pointed arch, with green glass in the corners above it.
fn niche(scene_in: fn(Polygon) -> Sheet) -> Sheet {
  var sheet = Sheet()
  arch = shape.lancet(0.0, 0.0, niche_width, seal_light.height, niche_width * 0.9)
  sheet.pane(rectangle(0.0, 0.0, niche_width, seal_light.height), :emerald)
  for x in [17.0, niche_width - 17.0] { sheet.pane(shape.circle(spot(x, 19.0), 10.0), :gold) }
  sheet.place("scene", scene_in(arch), spot(0.0, 0.0))
  sheet.outline(arch, 5.0)
  sheet
}

fn panel(drive: Drive, bend: Size, edit light: SealLight) -> Sheet {
  var sheet = Sheet()
  stop = drive.stops[bend]
  seal_left = (inner_width - seal_light.width) / 2.0
  sheet.place("seal", light.draw(stop, drive.branches_at(bend)), spot(seal_left, 0.0))
  climbed = scenery.share_climbed(drive, bend)
  sheet.place("mountain", niche(arch => scenery.draw(arch, stop.height, climbed)), spot(0.0, 0.0))
  state: bag.State = if stop.has_burst() {
    :torn
  } else {
    :whole(bag.plumpness(drive.packed_at, stop.height))
  }

  sheet.place(
    "shrine",
    niche(arch => bag.shrine(arch, state)),
    spot(inner_width - niche_width, 0.0),
  )
  border.sides(edit sheet, 0.0, inner_width, 0.0, panel_height)
  sheet.place("sill", inscription.sill(stop, bend), spot(0.0, seal_light.height + mullion))
  sheet
}

fn head(drive: Drive, seed: Int, verdict: Sheet) -> Sheet {
  // The rose tells the truth.
  claim rose.enthroned.calls.size == if drive.burst_bend() is none { 1 } else { 0 }
  claim rose.golden_tree.calls.size == if drive.burst_bend() is none { 0 } else { 1 }

  var sheet = Sheet()
  verdict_top = head_height - verdict_height - mullion
  arch_bottom = verdict_top - mullion
  arch = shape.lancet(margin, arch_top, inner_width, arch_bottom - arch_top, arch_radius)
  for at, pane in shape.mosaic(arch, 44.0, seed) {
    sheet.pane(pane, if at % 3 == 0 { :pine } else { :emerald })
  }

  corners = [
    spot(margin + 62.0, arch_bottom - 62.0),
    spot(width - margin - 62.0, arch_bottom - 62.0),
  ]
  for at in corners { rose.quatrefoil(edit sheet, at, 52.0) }
  rose.quatrefoil(edit sheet, spot(width / 2.0, arch_top + 66.0), 42.0)

  border.arch(edit sheet, margin, width - margin, arch_top, head_height, arch_radius)

  flower = if drive.burst_bend() is none { rose.enthroned() } else { rose.golden_tree(seed) }
  sheet.place("rose", flower, spot(width / 2.0, arch_bottom - rose.radius - 4.0))
  sheet.place("verdict", verdict, spot(margin, verdict_top))
  sheet
}

// Passes the SVG to `add` a panel at a time, from the bottom up, since a long road makes a lot.
pub fn draw<E>(
  drive: Drive,
  seed: Int,
  dedication: [Text],
  has_ridge: Bool,
  add: fn([u8]) fails E,
) {
  bends = drive.panel_bends()
  below_panels = head_height + F64(bends.size) * panel_height
  foot = below_panels + if has_ridge { ridge_height } else { 0.0 }
  height = foot + foot_height
  add("""
    <svg xmlns='http://www.w3.org/2000/svg' width='{width}' height='{height}' viewBox='0 0 {width} {height}'
      fill='none' stroke='{glass.lead_color}' stroke-width='1.6' stroke-linejoin='round' stroke-linecap='round'
      font-family='Georgia, serif' font-weight='bold' text-anchor='middle'>
    <title>Will the Bag Hold</title>
    <defs>{glass.gradients().xml()}</defs>
    <rect width='{width}' height='{height}' fill='#2b2730' stroke='none'/>

    """)

  var frame = Sheet()
  frame.place("title", inscription.title(), spot(margin, foot))
  frame.place(
    "dedication",
    inscription.dedication(dedication),
    spot(margin, foot + title_height + mullion),
  )
  border.sides(
    edit frame,
    margin,
    width - margin,
    foot,
    foot + title_height + mullion + sill_height,
  )
  if has_ridge {
    frame.place("ridge", ridge.draw(drive), spot(margin, below_panels))
    border.sides(edit frame, margin, width - margin, below_panels, foot)
  }

  // Every window with a name has the ridge. In the others, the verdict keeps its full size even if
  // a road of many bends makes it long, as --bends 10000 does.
  verdict = inscription.verdict(drive, if has_ridge { :shrink_to_fit } else { :full_size })
  frame.place("head", head(drive, seed, verdict), spot(0.0, 0.0))
  add(frame.svg.xml())
  var light = SealLight()
  for row, bend in bends {
    var sheet = Sheet()
    sheet.place(
      "panel",
      panel(drive, bend, edit light),
      spot(margin, below_panels - F64(row + 1) * panel_height),
    )
    add(sheet.svg.xml())
  }

  add("</svg>\n")
}
