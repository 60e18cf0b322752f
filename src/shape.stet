// Polygons, for cutting glass. As in SVG, y runs down the page.
import random
import vectors { Vec2 }

pub type Spot = Vec2<F64>
pub type Polygon = List<Spot>

pub fn spot(x: F64, y: F64) -> Spot { Vec2 { x, y } }

// Returns the spot at this distance from the origin, so many degrees clockwise from straight up.
pub fn polar(distance: F64, degrees: F64) -> Spot {
  spot(distance * degrees.to_radians().sin(), -distance * degrees.to_radians().cos())
}

// Returns `steps + 1` spots along a curve, as its argument runs from 0 to 1.
pub fn curve(steps: Size, spot_at: fn(F64) -> Spot) -> List<Spot> {
  List.filled_by(steps + 1, step => spot_at(F64(step) / F64(steps)))
}

pub fn rectangle(left: F64, top: F64, width: F64, height: F64) -> Polygon {
  (right, bottom) = (left + width, top + height)
  [spot(left, top), spot(right, top), spot(right, bottom), spot(left, bottom)]
}

pub fn diamond(center: Spot, half_width: F64, half_height: F64) -> Polygon {
  (across, down) = (spot(half_width, 0.0), spot(0.0, half_height))
  [center - down, center + across, center + down, center - across]
}

pub fn circle(center: Spot, radius: F64) -> Polygon {
  corners = (8.0 + radius / 2.0).to_int_clamped(8, 96)
  List.filled_by(corners, corner => center + polar(radius, 360.0 * F64(corner) / F64(corners)))
}

pub fn star(center: Spot, far: F64, near: F64, points: Size) -> Polygon {
  List.filled_by(2 * points, corner => {
    center + polar(if corner % 2 == 0 { far } else { near }, 180.0 * F64(corner) / F64(points))
  })
}

// Returns a pointed arch whose two arcs have this radius, standing on straight sides.
pub fn lancet(left: F64, top: F64, width: F64, height: F64, radius: F64) -> Polygon {
  sweep = (1.0 - width / 2.0 / radius).acos()
  hub = spot(left + radius, top + radius * sweep.sin())
  steps = (radius / 10.0).to_int_clamped(6, 64)
  rising = curve(steps, t => hub + polar(radius, t * sweep.to_degrees() - 90.0))
  falling = rising[..steps].reversed().map(each => spot(2.0 * left + width - each.x, each.y))
  rising + falling + [spot(left + width, top + height), spot(left, top + height)]
}

// Returns a slice of a ring, between two distances from `center` and two bearings in degrees.
pub fn sector(center: Spot, near: F64, far: F64, from: F64, to: F64) -> Polygon {
  outer = curve(6, t => center + polar(far, from + (to - from) * t))
  outer + curve(6, t => center + polar(near, to + (from - to) * t))
}

// Moves spots so that their origin is at `to`, turned clockwise and enlarged.
pub fn placed(spots: [Spot], to: Spot, degrees: F64, scale: F64) -> List<Spot> {
  spots.map(each => to + each.rotate(polar(scale, degrees + 90.0)))
}

pub fn area(polygon: [Spot]) -> F64 {
  var twice = 0.0
  for at, corner in polygon { twice += corner.cross(polygon[(at + 1) % polygon.size]) }
  twice.abs() / 2.0
}

// Returns the mean of the corners.
pub fn middle(polygon: [Spot]) -> Spot {
  count = F64(polygon.size)
  spot(polygon.sum(corner => corner.x) / count, polygon.sum(corner => corner.y) / count)
}

// Cuts a convex polygon by a line through `origin`, and returns the part that `facing` points into.
pub fn clip(polygon: [Spot], origin: Spot, facing: Spot) -> Polygon {
  var part = List<Spot>()
  for at, corner in polygon {
    next = polygon[(at + 1) % polygon.size]
    (here, there) = ((corner - origin).dot(facing), (next - origin).dot(facing))
    if here >= 0.0 { part.push(corner) }
    if here * there < 0.0 { part.push(corner.mix(next, here / (here - there))) }
  }

  part
}

// Returns the part of a convex polygon that's inside a convex frame, whose corners run clockwise.
pub fn overlap(polygon: [Spot], frame: [Spot]) -> Polygon {
  var part = copy polygon
  for at, corner in frame {
    part = clip(part, corner, (frame[(at + 1) % frame.size] - corner).perpendicular())
  }

  part
}

// Returns the source of an SVG path through the spots.
pub fn path(spots: [Spot]) -> Text {
  "M" + spots.map(each => "{each.x.round_to(1)},{each.y.round_to(1)}").join(" ")
}

// Returns the far corner of the smallest rectangle that starts at the origin and holds the polygon.
pub fn far_corner(polygon: [Spot]) -> Spot {
  var corner = spot(0.0, 0.0)
  for each in polygon { corner = corner.max(each) }
  corner
}

// Breaks a convex polygon, whose coordinates are positive, into uneven panes about `pitch` across.
// Each is the part that's nearest to one of some scattered sites.
pub fn mosaic(polygon: [Spot], pitch: F64, seed: Int) -> List<Polygon> {
  var rng = random.new(seed), sites = List<Spot>()
  cells = far_corner(polygon).scale(1.0 / pitch)
  rows = cells.y.ceil().to_int() else panic("a polygon is finite")
  columns = cells.x.ceil().to_int() else panic("a polygon is finite")
  for row in 0..rows {
    for column in 0..columns {
      sites.push(spot(F64(column) + rng.float(), F64(row) + rng.float()).scale(pitch))
    }
  }

  sites.filter_map(site => {
    var pane = copy polygon
    for other in sites {
      if 0.0 < (other - site).length() < 3.0 * pitch {
        pane = clip(pane, site.mix(other, 0.5), site - other)
      }
    }

    if pane.size >= 3 { pane } else { none }
  })
}
