// The bag of chips itself, from slack to taut to torn.
import ./glass { Glass, Sheet }
import ./road { Height }
import ./shape { Polygon, Spot, curve, polar, spot }

// A whole bag has its plumpness.
pub type State = whole(F64) | torn

// Returns how full the bag looks, from 0 for crushed, through a quarter as it was packed, toward 1.
// It's exaggerated, so that each bend shows.
pub fn plumpness(packed_at: Height, height: Height) -> F64 {
  swelling = (road.pressure(packed_at) / road.pressure(height)).powi(7)
  swelling / (swelling + 3.0)
}

// Draws a wavy, ridged chip that's about twice `size` long.
pub fn chip(edit sheet: Sheet, at: Spot, size: F64, degrees: F64, glass: Glass = :lemon) {
  rim = curve(24, t => {
    round = polar(1.0 + 0.035 * (t * 1_800.0).to_radians().sin(), t * 360.0)
    spot(round.x, round.y * 0.74 + 0.2 * round.x * round.x - 0.1)
  })

  sheet.pane(shape.placed(rim, at, degrees, size), glass)
  for x in [-0.45, 0.0, 0.45] {
    sag = 0.2 * x * x
    ridge = [spot(x + 0.1, sag - 0.48), spot(x - 0.03, sag - 0.1), spot(x - 0.06, sag + 0.3)]
    sheet.lead(shape.placed(ridge, at, degrees, size), 0.8)
  }
}

// Returns a spot on the bag's face, where `across` and `down` each run from -1 to 1.
fn on_face(across: F64, down: F64, plump: F64) -> Spot {
  belly = max(1.0 - down * down, 0.0).pow(0.75)
  crumple = max(0.5 - plump, 0.0) * 9.0 * (down * 11.0 + across).sin()
  half_width = 52.0 + (58.0 * plump - 22.0 + crumple) * belly
  spot(
    across * half_width,
    down * (82.0 - 10.0 * plump) + 9.0 * plump * belly * down * (1.0 - across * across),
  )
}

// Returns a patch of the face, with its edges curved as the bag is.
fn patch(left: F64, top: F64, right: F64, bottom: F64, plump: F64) -> Polygon {
  (width, height) = (right - left, bottom - top)
  curve(3, t => on_face(left + width * t, top, plump))
    + curve(10, t => on_face(right, top + height * t, plump))
    + curve(3, t => on_face(right - width * t, bottom, plump))
    + curve(10, t => on_face(left, bottom - height * t, plump))
}

// Draws the toothed crimp at the top, where `down` is -1, or at the bottom, where it's 1.
fn crimp(edit sheet: Sheet, down: F64, plump: F64, glass: Glass) {
  teeth = List.filled_by(17, at => {
    on_face(F64(at) / 8.0 - 1.0, down, plump)
      + spot(0.0, down * if at % 2 == 0 { 17.0 } else { 12.0 })
  })

  strip = teeth + [on_face(1.0, down, plump), on_face(-1.0, down, plump)]
  sheet.pane(strip, glass)
  sheet.outline(strip, 2.4)
}

// Draws the top of a burst bag, peeled open.
fn tatters(edit sheet: Sheet, plump: F64) {
  for flap in -2..=2 {
    across = F64(flap) * 0.4
    tip = on_face(across, -1.0, plump)
      + polar(if flap % 2 == 0 { 30.0 } else { 20.0 }, across * 75.0)
    sheet.pane(
      [on_face(across - 0.2, -1.0, plump), tip, on_face(across + 0.2, -1.0, plump)],
      :silver,
    )
  }
}

// Returns the bag, centered on the origin. It's about 190 tall, and at most 175 wide.
pub fn figure(state: State) -> Sheet {
  var sheet = Sheet()
  plump = if state is :whole(amount) { amount } else { 0.12 }
  gores: [Glass] = [:amber, :gold, :lemon, :gold, :amber]
  for at, gore in gores {
    left = F64(at) * 0.4 - 1.0
    sheet.pane(patch(left, -1.0, left + 0.4, -0.32, plump), gore)
    sheet.pane(
      patch(left, -0.32, left + 0.4, 0.32, plump),
      if 1 <= at <= 3 { :leaf } else { :emerald },
    )
    sheet.pane(patch(left, 0.32, left + 0.4, 1.0, plump), gore)
  }

  sheet.outline(patch(-1.0, -1.0, 1.0, 1.0, plump), 3.0)
  label = curve(24, t => {
    round = polar(1.0, t * 360.0)
    on_face(round.x * 0.8, round.y * 0.24, plump)
  })

  sheet.pane(label, :pearl)
  sheet.letter("CHIPS", spot(0.0, 0.0), (5.0 + 23.0 * plump).round())
  crimp(edit sheet, 1.0, plump, :silver)
  if state is :torn { tatters(edit sheet, plump) } else { crimp(edit sheet, -1.0, plump, :azure) }
  sheet
}

// Returns the bag as a saint in its niche, on a plinth and in a glory of rays.
pub fn shrine(arch: [Spot], state: State) -> Sheet {
  var sheet = Sheet()
  size = shape.far_corner(arch)
  heart = spot(size.x / 2.0, size.y - 130.0)
  for ray in 0..20 {
    from = F64(ray) * 18.0 - 9.0
    beam = [heart, heart + polar(400.0, from), heart + polar(400.0, from + 18.0)]
    sheet.pane(shape.overlap(beam, arch), if ray % 2 == 0 { :violet } else { :plum })
  }

  sheet.pane(shape.rectangle(0.0, size.y - 18.0, size.x, 18.0), :slate)
  sheet.pane(shape.rectangle(24.0, size.y - 36.0, size.x - 48.0, 18.0), :silver)
  sheet.place(if state is :torn { "torn-bag" } else { "whole-bag" }, figure(state), heart, 0.95)
  if state is :torn {
    for at, lean in [-20.0, 19.0, -7.0, 9.0, -2.0] {
      chip(edit sheet, heart + polar(118.0 + F64(at) * 14.0, lean), 15.0, lean * 9.0)
    }
  }

  sheet
}
