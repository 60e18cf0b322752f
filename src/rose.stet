// The rose window, centered on the origin: the bag enthroned, or a golden tree of flying chips.
import random
import ./bag
import ./glass { Glass, Sheet }
import ./shape { Polygon, Spot, circle, polar, rectangle, spot }

pub const radius = 400.0

// The picture fills this much, and a ring of roundels fills the rest.
const field = 340.0

const hub = spot(0.0, 0.0)

pub fn quatrefoil(edit sheet: Sheet, at: Spot, size: F64) {
  sheet.pane(circle(at, size), :plum)
  sheet.outline(circle(at, size), 5.0)
  for leaf in 0..4 {
    sheet.pane(circle(at + polar(size * 0.5, F64(leaf) * 90.0), size * 0.4), :azure)
  }

  sheet.pane(circle(at, size * 0.28), :gold)
}

// Fills a ring with panes that take their colors in turn.
fn ring(edit sheet: Sheet, near: F64, far: F64, count: Size, glasses: [Glass]) {
  step = 360.0 / F64(count)
  for at in 0..count {
    pane = shape.sector(hub, near, far, (F64(at) - 0.5) * step, (F64(at) + 0.5) * step)
    sheet.pane(pane, glasses[at % glasses.size])
  }
}

// Draws the outer ring. Its roundels hold a choir of chips, or stars once the chips have flown.
fn rim(edit sheet: Sheet, has_chips: Bool) {
  ring(edit sheet, field, radius, 64, [:violet, :turquoise])
  for seat in 0..32 {
    degrees = F64(seat) * 360.0 / 32.0
    at = polar((field + radius) / 2.0, degrees)
    sheet.pane(circle(at, 27.0), :plum)
    if has_chips {
      bag.chip(edit sheet, at, 19.0, degrees)
    } else {
      sheet.pane(shape.star(at, 20.0, 8.0, 8), :pearl)
    }
  }

  sheet.outline(circle(hub, field), 7.0)
  sheet.outline(circle(hub, radius), 9.0)
}

fn framed(edit sheet: Sheet, polygon: [Spot], glass: Glass) {
  sheet.pane(polygon, glass)
  sheet.outline(polygon, 3.5)
}

fn throne(edit sheet: Sheet) {
  framed(edit sheet, shape.lancet(-138.0, -262.0, 276.0, 440.0, 210.0), :gold)
  back = shape.lancet(-120.0, -238.0, 240.0, 416.0, 192.0)
  for row in -7..=5 {
    for column in -4..=4 {
      center = spot(F64(column) * 52.0 + F64(row % 2) * 26.0, F64(row) * 38.0)
      quilting = shape.overlap(shape.diamond(center, 26.0, 38.0), back)
      if quilting.size >= 3 {
        sheet.pane(quilting, if row % 2 == 0 { :plum } else { :violet })
      }
    }
  }

  sheet.outline(back, 3.5)
  for side in [-1.0, 1.0] {
    framed(edit sheet, rectangle(side * 156.0 - 18.0, 56.0, 36.0, 170.0), :gold)
    for y in [92.0, 136.0] {
      sheet.pane(shape.diamond(spot(side * 156.0, y), 11.0, 17.0), :emerald)
    }

    framed(edit sheet, circle(spot(side * 156.0, 38.0), 24.0), :pearl)
  }

  framed(edit sheet, rectangle(-138.0, 160.0, 276.0, 28.0), :emerald)
  framed(edit sheet, rectangle(-138.0, 188.0, 276.0, 38.0), :amber)
  for jewel in -2..=2 {
    sheet.pane(circle(spot(F64(jewel) * 52.0, 207.0), 11.0), :pearl)
  }

  framed(edit sheet, rectangle(-196.0, 226.0, 392.0, 24.0), :silver)
  steps = shape.clip(circle(hub, field), spot(0.0, 250.0), spot(0.0, 1.0))
  for slab in -4..4 {
    sheet.pane(shape.overlap(steps, rectangle(F64(slab) * 58.0, 250.0, 58.0, 90.0)), :slate)
  }
}

fn crown(edit sheet: Sheet, at: Spot) {
  points = [
    spot(-66.0, -52.0),
    spot(-34.0, -60.0),
    spot(0.0, -72.0),
    spot(34.0, -60.0),
    spot(66.0, -52.0),
  ]
  var outline: Polygon = [at + spot(52.0, 0.0), at + spot(-52.0, 0.0)]
  for index, point in points {
    if index > 0 { outline.push(at + spot(F64(index) * 28.0 - 70.0, -26.0)) }
    outline.push(at + point)
  }

  framed(edit sheet, outline, :lemon)
  for point in points { sheet.pane(circle(at + point, 7.5), :pearl) }
  for jewel in -1..=1 {
    sheet.pane(shape.diamond(at + spot(F64(jewel) * 30.0, -14.0), 8.0, 10.0), :emerald)
  }
}

pub fn enthroned() -> Sheet {
  var scene = Sheet()
  ring(edit scene, 0.0, field, 32, [:cobalt, :midnight])
  petal = shape.lancet(-44.0, -334.0, 88.0, 220.0, 110.0)
  vein = shape.diamond(spot(0.0, -270.0), 14.0, 38.0)
  for at in 0..16 {
    degrees = F64(at) * 22.5
    tapered = shape.overlap(petal, [hub, polar(400.0, -11.25), polar(400.0, 11.25)])
    framed(
      edit scene,
      shape.placed(tapered, hub, degrees, 1.0),
      if at % 2 == 0 { :cerulean } else { :azure },
    )
    scene.pane(shape.placed(vein, hub, degrees, 1.0), :pearl)
  }

  for ray in 0..32 {
    degrees = F64(ray) * 11.25
    beam = [
      hub,
      polar(180.0, degrees - 5.625),
      polar(222.0, degrees),
      polar(180.0, degrees + 5.625),
    ]
    scene.pane(beam, if ray % 2 == 0 { :straw } else { :pearl })
  }

  throne(edit scene)
  scene.place("taut-bag", bag.figure(:whole(0.9)), spot(0.0, 22.0), 1.55)
  crown(edit scene, spot(0.0, -118.0))

  var sheet = Sheet()
  sheet.place("enthroned", scene, hub)
  rim(edit sheet, has_chips: true)
  sheet
}

data Limb { from: Spot, to: Spot, width: F64 }

// Returns limbs that reach from `from` to every chip. Each runs part of the way toward the chips
// that it feeds, and then forks to those on its left and those on its right.
fn limbs_to(chips: [Spot], from: Spot) -> List<Limb> {
  width = 3.3 * F64(chips.size).sqrt()
  if chips is [chip] { return [Limb { from, to: chip, width }] }
  ahead = shape.middle(chips) - from
  fork = from + ahead.scale(0.36)
  across = chips.sorted_by(chip => ahead.cross(chip - fork).atan2(ahead.dot(chip - fork)))
  half = across.size / 2
  [Limb { from, to: fork, width }] + limbs_to(across[..half], fork) + limbs_to(across[half..], fork)
}

// Scatters chips evenly over the crown of the tree, in a sunflower's spiral.
fn scatter(edit rng: random.Rng) -> List<Spot> {
  turn = rng.float() * 360.0
  spiral = List.filled_by(190, at => polar(22.8 * (F64(at) + 0.5).sqrt(), turn + F64(at) * 137.508))
  spiral.filter(at => at.y < 40.0 + 0.36 * at.x.abs() and (at - spot(0.0, 110.0)).length() > 150.0)
}

pub fn golden_tree(seed: Int) -> Sheet {
  var scene = Sheet(), rng = random.stream(seed, 2)
  ring(edit scene, 0.0, 120.0, 12, [:azure, :sapphire])
  ring(edit scene, 120.0, 230.0, 24, [:sapphire, :cobalt])
  ring(edit scene, 230.0, field, 32, [:midnight, :cobalt])

  chips = scatter(edit rng)
  limbs = limbs_to(chips, spot(0.0, 200.0))
  for limb in limbs { scene.lead([limb.from, limb.to], limb.width + 5.0) }
  for limb in limbs { scene.ribbon([limb.from, limb.to], limb.width, :amber) }
  for limb in limbs { scene.ribbon([limb.from, limb.to], limb.width * 0.55, :gold) }
  goldens: [Glass] = [:lemon, :lemon, :lemon, :gold, :gold, :straw]
  for at in chips {
    glass = goldens[rng.below(goldens.size)]
    bag.chip(
      edit scene,
      at,
      14.5 + at.length() / 55.0 + 3.0 * rng.float(),
      360.0 * rng.float(),
      glass,
    )
  }

  scene.place("spent-bag", bag.figure(:torn), spot(0.0, 256.0), 0.78)
  for side in [-1.0, 1.0] {
    for at in [spot(96.0, 196.0), spot(164.0, 232.0), spot(100.0, 278.0), spot(222.0, 190.0)] {
      bag.chip(edit scene, spot(side * at.x, at.y), 17.0, 360.0 * rng.float())
    }
  }

  var sheet = Sheet()
  sheet.place("golden-tree", scene, hub)
  rim(edit sheet, has_chips: false)
  sheet
}
