// Fits words to a strip of glass. The viewer picks the font, so widths are generous guesses, which
// allow for wide serifs such as Georgia Bold and DejaVu Serif Bold.
import unicode
import ./direction

// Returns a character's width, as a multiple of the font's size.
fn width_of(char: Char) -> F64 {
  if direction.is_isolate_mark(char) { return 0.0 }
  match char {
    ' ' | '.' | ',' | '\'' | '·' | 'i' | 'j' | 'l' => 0.39
    'f' | 'r' | 't' | 'I' | 'J' | '-' | '(' | ')' => 0.53
    'm' | 'w' | 'M' | 'W' | '@' | '%' => 1.13
    'a'..='z' | '0'..='9' => 0.73
    '!'..='~' => 0.95
    else => if unicode.is_lower(char) { 1.1 } else { 1.4 }
  }
}

// Returns the largest font size up to `usual` at which the words are no wider than `room`.
pub fn fitted_size(words: Str, usual: F64, room: F64) -> F64 {
  min(usual, (room / words.char_list().sum(width_of) * 10.0).floor() / 10.0)
}
