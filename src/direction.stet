// Keeps a name in one piece among other words, whichever way its script runs, by adding Unicode's
// invisible marks.
import unicode

// A viewer draws what's between these from right to left, apart from the words around it.
const leftward_isolate: Char = '\u{2067}'
const end_of_isolate: Char = '\u{2069}'

// A viewer orders the words around this as if it were a letter that runs from left to right.
const rightward_mark: Char = '\u{200e}'

pub fn is_isolate_mark(char: Char) -> Bool { char == leftward_isolate or char == end_of_isolate }

// Says whether a character is in a block that Unicode keeps for scripts that run from right to
// left, such as Hebrew, Arabic and Adlam. Any letter or digit in these blocks is of such a script.
fn is_in_leftward_block(char: Char) -> Bool {
  char is '\u{590}'..='\u{8ff}' | '\u{fb1d}'..='\u{fefc}' | '\u{10800}'..='\u{10fff}'
    | '\u{1e800}'..='\u{1efff}'
}

// Says whether a character is a common space, digit or punctuation mark, which any script may use.
fn is_shared(char: Char) -> Bool {
  char is ' '..='~' | '\u{a0}' | '\u{2000}'..='\u{206f}' and not unicode.is_letter(char)
}

// Says whether a name runs from right to left as a whole, even among words that don't. It has to
// start with a letter, end with a letter or a digit, and have nothing that runs the other way.
fn holds_together(name: [Char]) -> Bool {
  last = name.last_where(char => unicode.category(char) != :nonspacing_mark) else return false
  unicode.is_letter(name[0])
    and (unicode.is_letter(last) or unicode.is_digit(last))
    and name.all(char => is_in_leftward_block(char) or is_shared(char))
}

// Returns a name that's drawn in one piece among other words, in the direction of its first letter.
// The invisible marks for that are left out where they'd change nothing.
pub fn in_one_piece(name: Str) -> Text {
  chars = name.char_list()
  runs_leftward =
    chars.first_where(unicode.is_letter) is some(first) and is_in_leftward_block(first)
  if runs_leftward and not holds_together(chars) {
    "{leftward_isolate}{name}{end_of_isolate}"
  } else {
    name
  }
}

// Returns a name in one piece that a number can follow. After a script that runs from right to
// left, that takes another mark, or the number would be drawn on the name's left.
pub fn set_apart(name: Str) -> Text {
  piece = in_one_piece(name)
  if name.chars.any(is_in_leftward_block) { "{piece}{rightward_mark}" } else { piece }
}
