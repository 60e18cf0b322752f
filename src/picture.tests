// Reads a finished SVG back, for tests. It relies on each tag having a line of its own.
import ./glass { Glass }
import ./record { Drive }
import ./shape { Spot, spot }
import ./window

pub fn svg_of(trip: Drive, has_ridge: Bool = false) -> Text {
  var bytes = List<u8>()
  window.draw(trip, 1, ["a test"], has_ridge, piece => bytes.extend(piece))
  bytes.into_text() else panic("SVG is text")
}

// Returns the panels of a drive's window, from the bottom up.
pub fn panels_of(trip: Drive) -> List<Text> { groups(svg_of(trip), "panel") }

pub fn between(text: Str, before: Str, after: Str) -> Text {
  (text.cut_text(before).1 else panic("no {before}")).cut_text(after).0
}

// Returns each group that has this class, from the end of its class to its closing tag.
pub fn groups(svg: Str, class: Str) -> List<Text> {
  svg.split_text("<g class='{class}'").list()[1..].map(rest => {
    var group = "", depth = 1
    for part in rest.split_text("</g>") {
      group.add(part)
      depth += part.count("<g ") - 1
      if depth == 0 { break }
      group.add("</g>")
    }

    group
  })
}

pub fn group(svg: Str, class: Str) -> Text {
  [only] = groups(svg, class) else panic("there isn't just one {class}")
  only
}

// Says whether a group is drawn in its parent's coordinates.
pub fn is_unmoved(group: Str) -> Bool { group.starts_with(" transform='translate(0 0) scale(1)'>") }

// Says whether these groups are the last things that are drawn in their parent, in this order.
pub fn are_on_top(parent: Str, classes: [Str]) -> Bool {
  parent.ends_with(classes.map(class => "<g class='{class}'{group(parent, class)}</g>\n").join(""))
}

// Returns the corners of the path on this line.
pub fn corners(line: Str) -> List<Spot> {
  between(line, "d='M", "'").trim_suffix("z").words().map(pair => {
    (x, y) = pair.cut(',')
    spot(x.to_float() else panic("no x"), y?.to_float() else panic("no y"))
  })
}

// Returns the two ends of each branch in a panel, from the oldest branch to the newest.
pub fn branches(panel: Str) -> List<List<Spot>> {
  group(panel, "branches").lines()[1..].reversed().map(line => corners(line))
}

pub data Pane { corners: List<Spot>, glass: Glass }

// Returns the pane on this line, or none if it's something else.
fn pane(line: Str) -> Pane? {
  fill = (try line.cut_text("url(#").1).cut(')').0
  glass = Glass.from_name(fill[..fill.size - 1]) else panic("no glass is called {fill}")
  Pane { corners: corners(line), glass }
}

// Returns the seal's own panes, which are the only ones with a hairline around them.
pub fn seal_panes(panel: Str) -> List<Pane> {
  group(panel, "seal").lines().filter(line => line.contains("stroke-width='.7'")).filter_map(pane)
}

// Returns the area of the bag in a panel's niche, or none if it's torn.
pub fn girth(panel: Str) -> F64? {
  figure = try groups(group(panel, "shrine"), "whole-bag").first()
  [outline] = figure.lines().filter(line => line.contains("stroke-width='3'")) else {
    panic("a bag has one outline")
  }

  shape.area(corners(outline))
}

fn mountain_panes(panel: Str) -> List<Pane> {
  group(group(panel, "mountain"), "scene").lines().filter_map(pane)
}

// Returns how far the car's wheels are from the top of their niche. Only the car is flame.
pub fn car_y(panel: Str) -> F64 {
  [body] = mountain_panes(panel).filter(each => each.glass == :flame) else panic("there's one car")
  shape.far_corner(body.corners).y + 3.0
}

// Returns the sky's panes, and how many stars there are. They're all that's drawn before the sun.
pub fn sky(panel: Str) -> (List<Pane>, Int) {
  scene = mountain_panes(panel)
  heavens = scene[..scene.find_where(each => each.glass == :amber) else panic("no sun")]
  (heavens.filter(each => each.glass != :pearl), heavens.count(each => each.glass == :pearl))
}
