// Reads a finished SVG back, for tests. It relies on each tag having a line of its own.
import ./shape { Spot, spot }

pub fn between(text: Str, before: Str, after: Str) -> Text {
  (text.cut_text(before).1 else panic("no {before}")).cut_text(after).0
}

// Returns each group that has this class, from the end of its class to its closing tag.
pub fn groups(svg: Str, class: Str) -> List<Text> {
  svg.split_text("<g class='{class}'").list()[1..].map(rest => {
    var group = "", depth = 1
    for part in rest.split_text("</g>") {
      group.add(part)
      depth += part.count("<g ") - 1
      if depth == 0 { break }
      group.add("</g>")
    }

    group
  })
}

pub fn group(svg: Str, class: Str) -> Text {
  [only] = groups(svg, class) else panic("there isn't just one {class}")
  only
}

// Says whether a group is drawn in its parent's coordinates.
pub fn is_unmoved(group: Str) -> Bool { group.starts_with(" transform='translate(0 0) scale(1)'>") }

// Returns the corners of the path on this line.
pub fn corners(line: Str) -> List<Spot> {
  between(line, "d='M", "'").trim_suffix("z").words().map(pair => {
    (x, y) = pair.cut(',')
    spot(x.to_float() else panic("no x"), y?.to_float() else panic("no y"))
  })
}

// Returns the two ends of each branch in a panel, from the oldest branch to the newest.
pub fn branches(panel: Str) -> List<List<Spot>> {
  group(panel, "branches").lines()[1..].reversed().map(line => corners(line))
}
