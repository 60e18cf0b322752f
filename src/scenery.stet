// The mountain niche. The car climbs the switchbacks, the far peaks sink, and the sky darkens.
import ./glass { Glass, Sheet }
import ./record { Drive }
import ./road { Height }
import ./shape { Spot, overlap, spot }

// From thick air to thin.
const skies: [Glass] = [:straw, :seafoam, :sky, :cerulean, :azure, :sapphire, :cobalt, :midnight]

// The scene is drawn for a niche of 168 by 330.
const summit = spot(88.0, 104.0)

const switchbacks = [
  spot(24.0, 312.0),
  spot(146.0, 288.0),
  spot(28.0, 258.0),
  spot(132.0, 228.0),
  spot(50.0, 200.0),
  spot(112.0, 176.0),
  spot(78.0, 156.0),
]

// Returns the color of the sky, so many meters up.
fn sky_at(meters: F64) -> Glass { skies[(meters / 600.0).to_int_clamped(0, skies.size - 1)] }

fn sky(edit sheet: Sheet, arch: [Spot], height: Height) {
  for pane in shape.mosaic(arch, 34.0, 7) {
    sheet.pane(pane, sky_at(F64(height) + (210.0 - shape.middle(pane).y) * 9.0))
  }

  stars = [
    spot(84.0, 30.0),
    spot(122.0, 82.0),
    spot(108.0, 52.0),
    spot(28.0, 118.0),
    spot(146.0, 122.0),
  ]
  for at, star in stars {
    if height >= 1_200 + at * 400 { sheet.pane(shape.star(star, 9.0, 3.4, 4), :pearl) }
  }

  sun = spot(54.0, 78.0)
  sheet.pane(shape.star(sun, 24.0, 14.0, 10), :amber)
  sheet.pane(shape.circle(sun, 13.0), :lemon)
}

// Draws a peak with a lit face and a shaded one, and snow down to `snow` below its top.
fn peak(edit sheet: Sheet, arch: [Spot], top: Spot, snow: F64) {
  ridge = top + spot(30.0, 260.0)
  faces: [(F64, Glass, Glass)] = [(-190.0, :violet, :pearl), (190.0, :plum, :silver)]
  for (spread, rock, ice) in faces {
    face = overlap([top, ridge, top + spot(spread, 260.0)], arch)
    if face.size >= 3 {
      sheet.pane(face, rock)
      sheet.pane(shape.clip(face, top + spot(0.0, snow), spot(spread / 500.0, -1.0)), ice)
    }
  }
}

pub fn pine(edit sheet: Sheet, foot: Spot) {
  for tier in [0.0, 9.0] {
    sheet.pane(
      [foot - spot(9.0, tier), foot - spot(0.0, tier + 17.0), foot - spot(-9.0, tier)],
      :pine,
    )
  }
}

// Draws the mountain that the road climbs, from meadow through forest and rock to snow.
fn mountain(edit sheet: Sheet, arch: [Spot]) {
  slopes = overlap([summit, summit + spot(150.0, 230.0), summit + spot(-150.0, 230.0)], arch)
  for pane in shape.mosaic(slopes, 27.0, 3) {
    center = shape.middle(pane)
    is_lit = center.x < summit.x
    sheet.pane(pane, match center.y.to_int_clamped(0, 330) {
      0..=164 => if is_lit { :pearl } else { :silver }
      165..=214 => :slate
      215..=270 => if is_lit { :emerald } else { :pine }
      else => if is_lit { :leaf } else { :emerald }
    })
  }

  sheet.outline(slopes, 3.0)
  for foot in [
    spot(16.0, 292.0),
    spot(40.0, 298.0),
    spot(152.0, 270.0),
    spot(128.0, 327.0),
    spot(152.0, 326.0),
  ] {
    pine(edit sheet, foot)
  }
}

// Returns how far a bend is from the drive's lowest point to its highest, from 0 to 1.
pub fn share_climbed(drive: Drive, bend: Size) -> F64 {
  var lowest = drive.packed_at, highest = drive.packed_at
  for stop in drive.stops {
    lowest = min(lowest, stop.height)
    highest = max(highest, stop.height)
  }

  if lowest == highest { return 0.0 }
  F64(drive.stops[bend].height - lowest) / F64(highest - lowest)
}

// Returns the leg of the road that the car is on, and where, as `climbed` runs from 0 to 1.
fn car_position(climbed: F64) -> (Int, Spot) {
  legs = switchbacks.size - 1
  leg = (climbed * F64(legs)).floor().to_int_clamped(0, legs - 1)
  (leg, switchbacks[leg].mix(switchbacks[leg + 1], climbed * F64(legs) - F64(leg)))
}

fn car(edit sheet: Sheet, at: Spot, facing: F64) {
  body = [
    (-17.0, -3.0),
    (-17.0, -12.0),
    (-12.0, -21.0),
    (5.0, -21.0),
    (10.0, -13.0),
    (18.0, -11.0),
    (18.0, -3.0),
  ]
  window = [(-12.0, -12.5), (-9.5, -18.0), (3.0, -18.0), (6.0, -12.5)]
  outline = body.map(((x, y)) => at + spot(x * facing, y))
  sheet.pane(outline, :flame)
  sheet.outline(outline, 2.4)
  sheet.pane(window.map(((x, y)) => at + spot(x * facing, y)), :sky)
  for x in [-9.0, 10.0] {
    sheet.pane(shape.circle(at + spot(x * facing, -2.5), 4.5), :midnight)
  }
}

// `climbed` comes from `share_climbed`.
pub fn draw(arch: [Spot], height: Height, climbed: F64) -> Sheet {
  var sheet = Sheet()
  sky(edit sheet, arch, height)
  peak(edit sheet, arch, spot(22.0, 128.0 + 44.0 * climbed), 20.0)
  peak(edit sheet, arch, spot(150.0, 136.0 + 36.0 * climbed), 18.0)
  mountain(edit sheet, arch)

  (leg, at) = car_position(climbed)
  sheet.lead(switchbacks, 10.5)
  sheet.ribbon(switchbacks, 6.5, :silver)
  sheet.ribbon(switchbacks[..leg + 1] + [at], 6.5, :lemon)
  car(edit sheet, at, if leg % 2 == 0 { 1.0 } else { -1.0 })
  sheet
}
