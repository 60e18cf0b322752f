// The strips of white glass that run across the window, and the words that are painted on them.
import unicode
import ./direction
import ./glass { Sheet }
import ./record { Drive, Stop }
import ./road
import ./shape
import ./wording

// A strip is as wide as the window is inside its border.
const width = 840.0

pub const title_height = 64.0
pub const sill_height = 34.0
pub const verdict_height = 46.0

// Words that shrink to fit stay this far from each end of their strip.
const padding = 12.0

pub type Fit = full_size | shrink_to_fit

// Returns a character's width, as a multiple of the font's size. The viewer picks the font, so
// these are generous guesses, which allow for wide serifs such as Georgia Bold and DejaVu Serif
// Bold.
fn width_of(char: Char) -> F64 {
  if direction.is_isolate_mark(char) { return 0.0 }
  match char {
    ' ' | '.' | ',' | '\'' | '·' | 'i' | 'j' | 'l' => 0.39
    'f' | 'r' | 't' | 'I' | 'J' | '-' | '(' | ')' => 0.53
    'm' | 'w' | 'M' | 'W' | '@' | '%' => 1.13
    'a'..='z' | '0'..='9' => 0.73
    '!'..='~' => 0.95
    else => if unicode.is_lower(char) { 1.1 } else { 1.4 }
  }
}

// Returns the largest font size up to `usual` at which the words are no wider than `room`.
fn fitted_size(words: Str, usual: F64, room: F64) -> F64 {
  min(usual, (room / words.char_list().sum(width_of) * 10.0).floor() / 10.0)
}

// Returns a strip with these phrases on it, and a dot between each and the next. A viewer shows a
// run of spaces as one, so it's told not to if a phrase has one, as a name may.
fn strip(phrases: [Text], height: F64, fit: Fit) -> Sheet {
  var sheet = Sheet()
  pane = shape.rectangle(0.0, 0.0, width, height)
  sheet.pane(pane, :pearl)
  sheet.outline(pane, 4.0)
  words = phrases.join("  ·  ")
  usual = (height * 0.62).round()
  size = match fit {
    :full_size => usual
    :shrink_to_fit => fitted_size(words, usual, width - 2.0 * padding)
  }

  keeps_spaces = phrases.any(phrase => phrase.contains("  "))
  sheet.letter(words, shape.middle(pane), size, keeps_spaces)
  sheet
}

pub fn title() -> Sheet { strip(["WILL THE BAG HOLD"], title_height, :full_size) }

pub fn dedication(phrases: [Text]) -> Sheet { strip(phrases, sill_height, :full_size) }

// `bend` counts from 0, along the whole road.
pub fn sill(stop: Stop, bend: Size) -> Sheet {
  place = if stop.name is some(name) { direction.set_apart(name) } else { "Bend {bend + 1}" }
  meters = "{stop.height.with_commas()} m"
  strip([place, meters, road.pressure_label(stop.height)], sill_height, :shrink_to_fit)
}

pub fn verdict(drive: Drive, fit: Fit) -> Sheet {
  strip([wording.verdict_with(drive, direction.in_one_piece)], verdict_height, fit)
}
