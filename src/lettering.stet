// Fits words to a strip of glass. The viewer picks the font, so widths are generous guesses, which
// allow for wide serifs such as Georgia Bold and DejaVu Serif Bold.
import unicode

// Returns a character's width, as a multiple of the font's size.
fn width_of(char: Char) -> F64 {
  match char {
    ' ' | '.' | ',' | '\'' | '·' | 'i' | 'j' | 'l' => 0.39
    'f' | 'r' | 't' | 'I' | 'J' | '-' | '(' | ')' => 0.53
    'm' | 'w' | 'M' | 'W' | '@' | '%' => 1.13
    'a'..='z' | '0'..='9' => 0.73
    '!'..='~' => 0.95
    else => if unicode.is_lower(char) { 1.1 } else { 1.4 }
  }
}

// Returns the largest font size up to `usual` at which the words are no wider than `room`.
pub fn fitted_size(words: Str, usual: F64, room: F64) -> F64 {
  min(usual, (room / words.char_list().sum(width_of) * 10.0).floor() / 10.0)
}

// Returns a name that other words can follow. After a script that runs from right to left, such as
// Hebrew or Arabic, that takes an invisible mark, or a number would be drawn on the name's left.
pub fn set_apart(name: Str) -> Text {
  runs_leftward = name.chars.any(char => char is '\u{590}'..='\u{8ff}' | '\u{fb1d}'..='\u{fefc}')
  if runs_leftward { "{name}\u{200e}" } else { name }
}
