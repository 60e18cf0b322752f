// The band of jeweled tiles that runs around the window, outside its left and right edges.
import ./glass { Sheet }
import ./shape { Spot, polar, spot }

const gap = 8.0
const thickness = 36.0
const tile_length = 48.0

// Lays tiles between two rails, which have a spot for each joint.
fn lay(edit sheet: Sheet, inner: [Spot], outer: [Spot]) {
  require inner.size == outer.size

  for at in 1..inner.size {
    tile = [inner[at - 1], inner[at], outer[at], outer[at - 1]]
    sheet.pane(tile, :violet)
    if at % 2 == 0 {
      sheet.pane(List.filled_by(4, side => tile[side].mix(tile[(side + 1) % 4], 0.5)), :gold)
    } else {
      sheet.pane(shape.circle(shape.middle(tile), 13.0), :midnight)
      sheet.pane(shape.circle(shape.middle(tile), 7.0), :pearl)
    }
  }
}

// Returns an even number of tiles for this length, so that the pattern carries on in the next run.
fn tile_count(length: F64) -> Size {
  2 * ((length / tile_length / 2.0).ceil().to_int() else panic("a border is finite"))
}

// Runs a border down both sides of a stretch of window, from `top` to `bottom`.
pub fn sides(edit sheet: Sheet, left: F64, right: F64, top: F64, bottom: F64) {
  count = tile_count(bottom - top)
  for x in [left - gap - thickness, right + gap] {
    rail = shape.curve(count, t => spot(x, top + (bottom - top) * t))
    lay(edit sheet, rail, rail.map(joint => joint + spot(thickness, 0.0)))
  }
}

// Runs a border around the arch that `shape.lancet` gives for these, and down to `bottom`.
pub fn arch(edit sheet: Sheet, left: F64, right: F64, top: F64, bottom: F64, radius: F64) {
  center = (left + right) / 2.0
  hub_offset = left + radius - center
  hub = spot(left + radius, top + radius * (hub_offset / radius).acos().sin())
  count = tile_count(radius * (hub_offset / radius).acos())
  rails = [radius + gap, radius + gap + thickness].map(reach => {
    sweep = (hub_offset / reach).acos().to_degrees()
    shape.curve(count, t => hub + polar(reach, (1.0 - t) * sweep - 90.0))
  })

  mirrored = rails.map(rail => rail.map(joint => spot(2.0 * center - joint.x, joint.y)))
  lay(edit sheet, rails[0], rails[1])
  lay(edit sheet, mirrored[0], mirrored[1])
  sides(edit sheet, left, right, hub.y, bottom)
}
