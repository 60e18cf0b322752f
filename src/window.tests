// These tests read the rules back from the finished SVG, which the claims don't reach.
import unicode
import ./drive
import ./frost
import ./grammar { Grammar, Starter }
import ./picture { between, corners, group, groups, panels_of, svg_of }
import ./road { Height }
import ./samples { Factory, OwnGrammar, Rises, drive_along, drive_with }
import ./shape { Spot }
import ./viewer

const outer_edge = 40.0
const inner_edge = 280.0

// Returns the oldest of the tips that are nearest to the outer edge.
fn farthest_tip(branches: [List<Spot>]) -> Spot {
  var farthest = spot(240.0, inner_edge)
  for end in branches.flat_map(branch => branch) {
    if end.y < farthest.y { farthest = end }
  }

  farthest
}

// Checks that a panel has one ruby, from the tip to the outer edge, or else a breach at the tip.
fn expect_ruby_or_breach(panel: Str, tip: Spot) {
  has_burst = tip.y == outer_edge
  expect groups(panel, "breach").size == if has_burst { 1 } else { 0 }
  expect panel.contains("torn-bag") == has_burst and panel.contains("whole-bag") != has_burst
  expect panel.count("url(#ruby") == if has_burst { 0 } else { 1 }
  mark = group(panel, if has_burst { "breach" } else { "sliver" })
  expect picture.is_unmoved(mark) and picture.is_unmoved(group(panel, "branches"))
  if has_burst {
    expect mark.lines()[1..].all(ray => corners(ray).has(tip))
  } else {
    ruby = mark.lines().last() else panic("an empty sliver")
    downward = corners(ruby).sorted_by(corner => corner.y)
    expect ruby.contains("url(#ruby")
    expect downward.first() == spot(tip.x, outer_edge) and downward.last() == tip

    // It's 21 wide, unless a side of the seal cuts it off.
    across = corners(ruby).map(corner => corner.x).sorted_by(x => x)
    expect across.first() == max(tip.x - 10.5, 0.0) and across.last() == min(tip.x + 10.5, 480.0)
  }
}

// Checks that the branches are drawn last and stand out from the hairlines around the panes, and
// that only they lie on top of the ruby or the breach.
fn expect_in_plain_view(panel: Str) {
  mark = if panel.contains("class='breach'") { "breach" } else { "sliver" }
  expect picture.are_on_top(group(panel, "seal"), [mark, "branches"])
  for lead in group(panel, "branches").lines()[1..] {
    expect between(lead, "stroke-width='", "'").to_float() is some(thick) and 2.0 < thick < 14.0
  }
}

fn expect_rules(grammar: Grammar, seed: Int, packed_at: Height, heights: [Height]) {
  trip = drive_along(packed_at, heights, frost.grow(grammar, seed))
  svg = svg_of(trip)
  panels = groups(svg, "panel")
  expect panels.size == heights.size
  var below = List<List<Spot>>(), highest = packed_at, burst_bend: Int? = none
  for at, panel in panels {
    branches = picture.branches(panel)
    expect branches.first_items(below.size) == below
    expect branches == trip.branches_at(at).map(branch => {
      [branch.from, branch.to].map(end => spot(F64(end.x), inner_edge - F64(end.y)))
    })

    if branches.size > below.size { expect heights[at] > highest and burst_bend is none }
    tip = farthest_tip(branches)
    expect_ruby_or_breach(panel, tip)
    expect_in_plain_view(panel)
    if tip.y == outer_edge and burst_bend is none { burst_bend = at }
    below = branches
    highest = max(highest, heights[at])
  }

  has_burst = burst_bend is not none
  expect svg.contains("golden-tree") == has_burst and svg.contains("enthroned") != has_burst
  expect svg.contains("The bag burst") == has_burst and svg.contains("The bag held") != has_burst
  spare = ((farthest_tip(below).y - outer_edge) * 100.0 / 240.0).floor()
  expect group(svg, "verdict").contains(
    if burst_bend is some(at) {
      ">The bag burst at bend {at + 1} of {heights.size}, at {heights[at].with_commas()} m<"
    } else {
      ">The bag held, with {spare}% of its seal to spare<"
    }
  )
}

test "the picture keeps the rules" (starter: Starter, seed: Int, rises: Rises) {
  set_time_limit(120s)
  expect_rules(starter.grammar(), seed, 0, Factory.harbor.road(rises))
}

test "the picture keeps the rules for any grammar, wherever the bag was packed" (
  own: OwnGrammar,
  seed: Int,
  factory: Factory,
  rises: Rises,
) {
  set_time_limit(120s)
  expect_rules(own.grammar(), seed, factory.height, factory.road(rises))
}

test "the picture keeps the rules at the most extreme heights" {
  packed_at: Height = each(-100_000, 0, 100_000)
  expect_rules(Starter.fern.grammar(), 1, packed_at, [-100_000, -99_999, 100_000, 0])
}

test "the window is read from the bottom" {
  panels = panels_of(drive_with(:frost, 1, [1_000, 3_000]))
  expect panels[0].contains("Bend 1  ·  1,000 m  ·  897 hPa")
  expect panels[1].contains("Bend 2  ·  3,000 m  ·  703 hPa")
  tops = panels.map(panel => between(panel, "translate(80 ", ")").to_int() else panic("no top"))
  expect tops[0] == tops[1] + 388
}

test "a name replaces the bend's number on its sill" {
  bends = [road.Bend { height: 1_000, name: "B&B <Zur Post>" }, road.Bend { height: 3_000 }]
  sills = groups(
    svg_of(drive.along(0, bends, [true, true], frost.grow(Starter.frost.grammar(), 1))),
    "sill",
  )
  expect sills[0].contains(">B&amp;B &lt;Zur Post&gt;  ·  1,000 m  ·  897 hPa<")
  expect sills[1].contains(">Bend 2  ·  3,000 m  ·  703 hPa<")
}

test "only the chosen bends are drawn, numbered on the whole road, with all that opened between them" {
  bends = road.unnamed([500, 2_000, 900, 1_000, 5_000, 0])
  has_panel = [false, false, true, false, true, false]
  svg = svg_of(drive.along(0, bends, has_panel, frost.grow(Starter.frost.grammar(), 1)))
  [dip, summit] = groups(svg, "panel") else panic("there aren't two panels")
  expect dip.contains(">Bend 3  ·  900 m") and summit.contains(">Bend 5  ·  5,000 m")
  expect origin_y(dip) == origin_y(summit) + 388.0
  expect picture.branches(dip) == picture.branches(svg_of(drive_with(:frost, 1, [2_000])))
  expect group(svg, "verdict").contains(">The bag burst at bend 5 of 6, at 5,000 m<")
}

// Returns the sill and the verdict of a window whose bag bursts at a place with this name.
fn strips_naming(name: Str) -> List<Text> {
  bends = [road.Bend { height: 8_849, name }]
  svg = svg_of(
    drive.along(0, bends, [true], frost.grow(Starter.frost.grammar(), 1)),
    has_ridge: true,
  )
  [group(svg, "sill"), group(svg, "verdict")]
}

fn font_size(strip: Str) -> F64 {
  between(strip, "font-size='", "'").to_float() else panic("no size")
}

test "lettering shrinks for a long name, and only then" {
  expect strips_naming("Everest").map(font_size) == [21.0, 29.0]

  // A bold W is 1.13 of its font's size wide, and the rest of each strip more than 9.
  for strip in strips_naming("W".repeat(40)) {
    expect strip.contains("W".repeat(40)) and 600.0 < font_size(strip) * (40.0 * 1.13 + 9.0) < 840.0
  }
}

test "a long verdict shrinks only in a window that has the ridge" {
  trip = drive_with(:frost, 1, List.filled(99, Height(0)) + [100_000])
  expect font_size(group(svg_of(trip, has_ridge: false), "verdict")) == 29.0
  expect font_size(group(svg_of(trip, has_ridge: true), "verdict")) == 28.0
}

test "the spaces in a name show as they were written" {
  for strip in strips_naming("Far   up") {
    expect between(strip, " xml:space='preserve'>", "<").contains("Far   up")
  }

  for strip in strips_naming("Far up") { expect not strip.contains("xml:space") }
}

test "a name that needs no more marks to be drawn in order gets none" {
  name = each("חרמון", "כביש 90", "جبل الشيخ", "Mount חרמון!")
  [sill, verdict] = strips_naming(name) else panic("there aren't two strips")
  expect sill.contains(">{name}\u{200e}  ·  8,849 m")
  expect verdict.contains(">The bag burst at {name}, at 8,849 m<")
}

// Checks that a name is drawn as it would be alone, in the direction of its first letter, and that
// the words around it keep their order.
fn expect_in_one_piece(name: Str) {
  first_letter = name.char_list().first_where(unicode.is_letter)
  alone = viewer.as_drawn(name, first_letter.map(viewer.direction_of) else :rightward)
  drawn = strips_naming(name).map(strip => {
    words = between(between(strip, "<text ", "\n"), ">", "<").replace("&#39;", "'")
    viewer.as_drawn(words, :rightward)
  })

  expect drawn == ["{alone}  ·  8,849 m  ·  344 hPa", "The bag burst at {alone}, at 8,849 m"]
}

test "a name in Adlam comes before its height, and a Hebrew name's last apostrophe is on its left" {
  expect_in_one_piece(each("𞤀𞤣𞤤𞤢𞤥", "בורג'"))
}

table Sign          | text: Str {
  hebrew            | "אב"
  arabic            | "جبل"
  adlam             | "𞤀𞤣"
  latin             | "ab"
  han               | "山"
  vowel_point       | "גָ"
  geresh            | "׳"
  number            | "90"
  devanagari_number | "१२"
  spaced_number     | " 7 "
  hyphen            | "-"
  apostrophe        | "'"
  exclamation       | "!"
  quote             | "”"
}

type Signs = List<Sign> where 1 <= it.size <= 5

test "any name is drawn in one piece, in the direction of its first letter" (signs: Signs) {
  set_time_limit(120s)
  expect_in_one_piece(signs.map(sign => sign.text).join("").trim())
}

test "a name in any script is drawn in one piece, with its punctuation" {
  set_time_limit(120s)
  var samples = Map<unicode.Script, Char>()
  for code in 0..0x20000 {
    if Char.of(u32(code)) is some(char) and unicode.is_letter(char) {
      _ = samples.get_or_insert(unicode.script(char), char)
    }
  }

  expect viewer.leftward_scripts.all(script => samples.has(script))
  for _, letter in samples { expect_in_one_piece("{letter}!") }
}

// Returns how far down its parent a group's origin is.
fn origin_y(part: Str) -> F64 {
  between(part, "translate(", ")").words().last()?.to_float() else panic("no origin")
}

test "the rose, the panels, the ridge and the plaques are all on the page, and none covers another" {
  has_ridge = each(false, true)
  svg = svg_of(drive_with(:frost, 1, road.invent(1, each(1, 2, 9), 0)), has_ridge)
  hub = origin_y(group(svg, "rose"))

  // These are each part's top and height, from the top of the window down.
  var parts: List<(F64, F64)> = [(hub - 400.0, 800.0), (origin_y(group(svg, "verdict")), 46.0)]
  for panel in reverse groups(svg, "panel") {
    parts.push((origin_y(panel), 330.0))
    parts.push((origin_y(panel) + origin_y(group(panel, "sill")), 34.0))
  }

  if has_ridge { parts.push((origin_y(group(svg, "ridge")), 300.0)) }
  parts.push((origin_y(group(svg, "title")), 64.0))
  parts.push((origin_y(group(svg, "dedication")), 34.0))
  var bottom = 0.0
  for (top, height) in parts {
    expect top >= bottom
    bottom = top + height
  }

  expect between(svg, "viewBox='0 0 1000 ", "'").to_float() is some(page) and bottom <= page
  expect picture.is_unmoved(group(svg, "head"))
  expect picture.are_on_top(group(svg, "head"), ["rose", "verdict"])
}

// Returns the sky's darkness, as how much red its glass lacks.
fn darkness(panel: Str) -> Int {
  picture.sky(panel).0.sum(pane => 255 - Int(pane.glass.rgb >> 16))
}

test "higher up, the bag is plumper, the car is farther up and the air is thinner" (
  factory: Factory,
  rises: Rises,
) {
  set_time_limit(120s)
  heights = factory.road(rises)
  panels = panels_of(drive_with(:fern, 1, heights, packed_at: factory.height))
  girths = panels.map(picture.girth)
  cars = panels.map(picture.car_y)
  skies = panels.map(panel => (darkness(panel), picture.sky(panel).1))
  labels = panels.map(panel => between(group(panel, "sill"), " m  ·  ", " hPa"))
  hectopascals = labels.map(label => label.to_int() else panic("no pressure"))
  for low, from in heights {
    for high, to in heights {
      if to < from { continue }
      expect cars[high] <= cars[low] and hectopascals[high] <= hectopascals[low]
      expect skies[high].0 >= skies[low].0 and skies[high].1 >= skies[low].1

      // A step of a few meters changes the outline by less than the SVG's rounding does.
      if girths[low] is some(slack) and girths[high] is some(plump) {
        if to == from { expect plump == slack }
        if to >= from + 300 { expect plump > slack }
      }
    }
  }
}

test "each bend of a steady climb shows" {
  panels = panels_of(drive_with(:fern, 1, [0, 400, 800, 1_200, 1_600, 2_000]))
  for at in 1..panels.size {
    expect picture.car_y(panels[at]) < picture.car_y(panels[at - 1])
    expect darkness(panels[at]) > darkness(panels[at - 1])
  }

  expect picture.car_y(panels[0]) == 312.0 and picture.car_y(panels[5]) == 156.0
  expect panels.map(panel => picture.sky(panel).1) == [0, 0, 0, 1, 2, 3]
}

test "the bag shows how far it has climbed, and the sky how high it is" {
  from_the_sea = panels_of(drive_with(:fern, 1, [0, 1_000, 2_000]))
  from_a_town = panels_of(drive_with(:fern, 1, [1_000, 2_000], packed_at: 1_000))
  for at, panel in from_a_town {
    expect picture.girth(panel) is not none
    expect picture.girth(panel) == picture.girth(from_the_sea[at])
    expect picture.sky(panel) == picture.sky(from_the_sea[at + 1])
  }
}

// The niches are drawn last, so one that overlapped the seal could hide the ruby.
test "a panel's three lights stand side by side" {
  panel = panels_of(drive_with(:fern, 1, [1_000]))[0]
  starts = ["mountain", "seal", "shrine"].map(class => between(group(panel, class), "'", "'"))
  expect starts
    == ["translate(0 0) scale(1)", "translate(180 0) scale(1)", "translate(672 0) scale(1)"]
  for class in ["mountain", "shrine"] {
    expect shape.far_corner(corners(group(panel, class).lines()[1])) == spot(168.0, 330.0)
  }
}

test "most of the chips below the seal have flown once the bag bursts" {
  chip_counts = panels_of(drive_with(:fern, 1, [0, 8_849])).map(panel => {
    lemons = group(panel, "seal").lines().filter(line => line.contains("url(#lemon"))
    lemons.count(line => corners(line).all(corner => corner.y > inner_edge))
  })

  expect chip_counts == [8, 3]
}
