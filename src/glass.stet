// The glazier's materials: colored glass, the lead that holds it, and paint.
import colors { Color }
import markup
import ./shape { Spot }

// Nothing but the sliver is ruby, and no other glass is red, so that the eye finds it.
pub table Glass | rgb: u32 {
  midnight      | 0x182a78
  cobalt        | 0x1d3fa6
  sapphire      | 0x2258c4
  azure         | 0x2b7fd6
  cerulean      | 0x35a3dc
  turquoise     | 0x4cc4cf
  seafoam       | 0x9fdcb8
  straw         | 0xecec9c
  lemon         | 0xfbdc55
  gold          | 0xf7b92b
  amber         | 0xf5951c
  flame         | 0xf4761a
  ruby          | 0xe00a32
  sky           | 0x8cc3ea
  pearl         | 0xf1ecdc
  silver        | 0xb9c6d2
  slate         | 0x62708f
  violet        | 0x6a3fa5
  plum          | 0x40246e
  leaf          | 0x63a844
  emerald       | 0x1d8452
  pine          | 0x12583f
  umber         | 0x8a5420
}

pub const lead_color: Literal = "#15121a"

// Hand-made glass is uneven, so each color comes in several shades, with the light in a different
// place in each.
data Shade { lightness: F64, x: Int, y: Int }

const shades = [
  Shade { lightness: -0.035, x: 35, y: 60 },
  Shade { lightness: 0.0, x: 60, y: 35 },
  Shade { lightness: 0.03, x: 42, y: 40 },
]

fn Glass.lightened(self, amount: F64) -> Color {
  color = colors.rgb(u8.wrap(@rgb >> 16), u8.wrap(@rgb >> 8), u8.wrap(@rgb))
  (lightness, a, b) = color.to_oklab()
  colors.oklab(lightness + amount, a, b)
}

// Returns the gradients that panes are filled with, which a picture has to define once.
pub fn gradients() -> Html {
  var all: Html = ""
  for glass in Glass.all {
    for index, shade in shades {
      (bright, dim) =
        (glass.lightened(shade.lightness + 0.06), glass.lightened(shade.lightness - 0.07))
      all.add("<radialGradient id='{glass.name}{index}' cx='{shade.x}%' cy='{shade.y}%' r='75%'>")
      all.add("<stop stop-color='{bright.text()}'/><stop offset='1' stop-color='{dim.text()}'/>")
      all.add("</radialGradient>\n")
    }
  }

  all
}

// Picks one of `count` by where a pane is, so that a pane looks the same in every panel.
fn pick(polygon: [Spot], count: Int) -> Int {
  center = shape.middle(polygon)
  noise = (center.x * 12.9898 + center.y * 78.233).sin().abs() * 43_758.5453
  noise.to_int_clamped(0, 43_758) % count
}

// Part of a window, as SVG. What's added later lies on top.
pub type Sheet { pub readonly svg: Html = "" }

pub fn Sheet.new() -> Sheet { Sheet {} }

fn fill(polygon: [Spot], glass: Glass) -> Text { "url(#{glass.name}{pick(polygon, shades.size)})" }

// Adds a pane with lead around it.
pub fn Sheet.pane(edit self, polygon: [Spot], glass: Glass) {
  @svg.add("<path d='{shape.path(polygon)}z' fill='{fill(polygon, glass)}'/>\n")
}

// Adds a pane with only a hairline around it, so that the leadwork near it stands out.
pub fn Sheet.fine_pane(edit self, polygon: [Spot], glass: Glass) {
  @svg.add("<path d='{shape.path(polygon)}z' fill='{fill(polygon, glass)}' stroke-width='.7'/>\n")
}

// Adds a strip of lead, or a line of the dark paint that has the same color.
pub fn Sheet.lead(edit self, line: [Spot], width: F64) {
  @svg.add("<path d='{shape.path(line)}' stroke-width='{width.round_to(1)}'/>\n")
}

// Adds a narrow strip of glass that follows a line.
pub fn Sheet.ribbon(edit self, line: [Spot], width: F64, glass: Glass) {
  color = glass.lightened(0.0).text()
  @svg.add("<path d='{shape.path(line)}' stroke-width='{width.round_to(1)}' stroke='{color}'/>\n")
}

pub fn Sheet.outline(edit self, polygon: [Spot], width: F64) {
  @lead(polygon + polygon[..1], width)
}

// Paints words that are centered on `at`. A run of spaces shows as one, unless `keeps_spaces`.
pub fn Sheet.letter(edit self, words: Str, at: Spot, size: F64, keeps_spaces: Bool = false) {
  (x, y) = (at.x.round_to(1), (at.y + size * 0.34).round_to(1))

  // None leaves the attribute out.
  spacing: Literal? = if keeps_spaces { "preserve" } else { none }
  @svg.add("""
    <text x='{x}' y='{y}' font-size='{size}' fill='{lead_color}' stroke='none' xml:space='{spacing}'>{words}</text>

    """)
}

// Adds another sheet as a named group, with its origin at `at`.
pub fn Sheet.place(edit self, name: Literal, part: Sheet, at: Spot, scale: F64 = 1.0) {
  transform = "translate({at.x.round_to(1)} {at.y.round_to(1)}) scale({scale})"
  @svg.add("<g class='{name}' transform='{transform}'>\n{part.svg}</g>\n")
}

// Adds another sheet as a named group, cut to an outline. A picture may use each name only once.
pub fn Sheet.place_inside(edit self, name: Literal, part: Sheet, outline: [Spot]) {
  @svg.add("<clipPath id='{name}'><path d='{shape.path(outline)}z'/></clipPath>\n")
  @svg.add("<g class='{name}' clip-path='url(#{name})'>\n{part.svg}</g>\n")
}
