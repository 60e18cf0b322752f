// These tests read the rules back from the finished SVG, which the claims don't reach.
import ./frost
import ./grammar { Starter }
import ./road { Height }

fn drive_with(starter: Starter, seed: Int, heights: [Height]) -> Drive {
  drive.along(0, heights, frost.grow(starter.grammar(), seed))
}

fn svg_of(trip: Drive) -> Text {
  var bytes = List<u8>()
  draw(trip, 1, "a test", piece => bytes.extend(piece))
  bytes.into_text() else panic("SVG is text")
}

// Returns what follows the opening of each group that has this class.
fn groups(svg: Str, class: Str) -> List<Text> {
  svg.split_text("<g class='{class}'").list()[1..].map(part => "{part}")
}

fn between(text: Str, before: Str, after: Str) -> Text {
  (text.cut_text(before).1 else panic("no {before}")).cut_text(after).0
}

// Returns the corners of the path on this line of the SVG.
fn corners(line: Str) -> List<(F64, F64)> {
  between(line, "d='M", "'").trim_suffix("z").words().map(pair => {
    (x, y) = pair.cut(',')
    (x.to_float() else panic("no x"), y?.to_float() else panic("no y"))
  })
}

fn drawn_branches(panel: Str) -> List<List<(F64, F64)>> {
  between(groups(panel, "branches")[0], "\n", "</g>").lines().map(line => corners(line))
}

// Few heights, so that dips and ties are common.
table Bend | height: Height {
  shore    | 0
  hill     | 500
  slope    | 1_400
  ridge    | 2_200
  pass     | 2_700
  summit   | 4_500
}

type Bends = List<Bend> where 1 <= it.size <= 5

test "the picture keeps the rules" (starter: Starter, seed: Int, bends: Bends) {
  set_time_limit(120s)
  trip = drive_with(starter, seed, bends.map(bend => bend.height))
  svg = svg_of(trip)
  panels = groups(svg, "panel")
  expect panels.size == bends.size
  (outer_edge, inner_edge) = (40.0, 280.0)
  var below = List<List<(F64, F64)>>(), highest = 0, has_burst = false
  for at, panel in panels {
    branches = drawn_branches(panel)
    expect below.all(branch => branches.has(branch))
    expect branches.size == trip.stops[at].branch_count
    if branches.size > below.size { expect bends[at].height > highest and not has_burst }

    ends = branches.flat_map(branch => branch)
    farthest = ends.map(end => end.1).min() else inner_edge
    has_burst = farthest == outer_edge
    expect groups(panel, "breach").size == if has_burst { 1 } else { 0 }
    expect panel.contains("torn-bag") == has_burst and panel.contains("whole-bag") != has_burst
    rubies = panel.lines().filter(line => line.contains("url(#ruby"))
    expect rubies.size == if has_burst { 0 } else { 1 }
    for ruby in rubies {
      [top, _, bottom, _] = corners(ruby) else panic("a sliver has four corners")
      expect top == (bottom.0, outer_edge) and bottom.1 == farthest
      expect ends.is_empty() or ends.has(bottom)
    }

    below = branches
    highest = max(highest, bends[at].height)
  }

  expect svg.contains("golden-tree") == has_burst and svg.contains("enthroned") != has_burst
  expect svg.contains("The bag burst") == has_burst and svg.contains("The bag held") != has_burst
}

test "the window is read from the bottom" {
  panels = groups(svg_of(drive_with(:frost, 1, [1_000, 3_000])), "panel")
  expect panels[0].contains("Bend 1  ·  1,000 m  ·  897 hPa")
  expect panels[1].contains("Bend 2  ·  3,000 m  ·  703 hPa")
  tops = panels.map(panel => between(panel, "translate(80 ", ")").to_int() else panic("no top"))
  expect tops[0] == tops[1] + 388
}
