// Reads a road file, which has a line such as "9049 ft Stelvio Pass" for each bend.
import unicode
import ./encoding
import ./road { Bend, Height }

const longest_name = 40

pub table Problem | message: Str {
  bad_height      | "expected a height such as 913.4 or 9049 ft, and then perhaps a space and a name"
  unclear_height  | "the name looks like part of the height, so write the height as one number followed by m or ft"
  out_of_range    | "a height has to be within 100,000 m of sea level"
  long_name       | "a name can have at most 40 characters"
  control         | "a name can't have control characters"
  not_utf8        | "this isn't UTF-8, so save the file as that"
}

pub type Mistake = on_line(Int, Problem) | no_bends

pub fn Mistake.message(self) -> Text {
  match self {
    :on_line(number, problem) => "line {number}: {problem.message}"
    :no_bends => "there are no bends"
  }
}

// Lengths are counted in tenths of a millimeter, since a foot is a whole number of those.
table Unit | length: Int {
  m        | 10_000
  ft       | 3_048
}

// Returns a number of units in whole meters, with a half rounded up, or none if it's far too large.
// It multiplies a digit at a time, since a float would round some heights the wrong way.
fn whole_meters(whole: Str, decimals: Str, unit: Unit) -> Int? {
  var carry = 0
  for digit in reverse decimals.bytes { carry = (Int(digit - '0') * unit.length + carry) / 10 }
  length = try (try whole.parse_digits(10)).checked_mul(unit.length)
  (try length.checked_add(carry + Unit.m.length / 2)) / Unit.m.length
}

// Says whether a character sets words apart. A carriage return doesn't, or the height after a stray
// one would be read as a name.
fn is_gap(char: Char) -> Bool { char == '\t' or unicode.category(char) is :space_separator }

// Returns the first word, and what follows the gap after it.
fn first_word(text: Str) -> (Str, Str) {
  (word, rest) = unicode.split_prefix_where(text, char => not is_gap(char))
  (word, unicode.trim_where(rest, is_gap))
}

fn is_digits(text: Str) -> Bool {
  not text.is_empty() and text.bytes.all(byte => byte.is_digit())
}

// Says whether a name could be the rest of a height, as in "2 758 m" or "9049 FT".
fn could_continue_height(name: Str) -> Bool {
  (name.get(0) is some(byte) and byte.is_digit())
    or first_word(name).0 is "M" | "FT" | "feet" | "meters" | "metres"
}

// A number with no unit is in meters, unless the name after it puts that in doubt.
fn parse_height(number: Str, unit: Unit?, name: Str) -> Height {
  (whole, after_point) = number.trim_prefix("-").cut('.')
  decimals = after_point else "0"
  if not is_digits(whole) or not is_digits(decimals) { fail Problem.bad_height }
  if unit is none and could_continue_height(name) { fail Problem.unclear_height }
  meters = whole_meters(whole, decimals, unit else :m) else fail Problem.out_of_range
  Height.of(if number.starts_with("-") { -meters } else { meters }) else fail Problem.out_of_range
}

fn parse_name(text: Str) -> Text? {
  if text.chars.any(char => char.is_unsafe_to_print()) { fail Problem.control }
  if text.char_count() > longest_name { fail Problem.long_name }
  if text.is_empty() { none } else { text }
}

// Returns the number, any unit and the name. A unit ends the first word, or is all of the second.
fn split_line(line: Str) -> (Str, Unit?, Str) {
  (first, rest) = first_word(line)
  for unit in Unit.all {
    if first.strip_suffix(unit.name) is some(number) { return (number, unit, rest) }
  }

  (second, name) = first_word(rest)
  if Unit.from_name(second) is some(unit) { (first, unit, name) } else { (first, none, rest) }
}

// Returns none for a blank line or a comment.
fn parse_line(bytes: [u8]) -> Bend? {
  line = unicode.trim(bytes.utf8_lossy())
  if line.is_empty() or line.starts_with("#") { return none }
  if bytes.utf8() is none { fail Problem.not_utf8 }
  (number, unit, name) = split_line(line)
  Bend { height: parse_height(number, unit, name), name: parse_name(name) }
}

pub fn parse(contents: [u8]) -> List<Bend> {
  claim if succeeds { result.size > 0 }

  var bends = List<Bend>()
  for index, line in encoding.decode(contents, :road).lines() {
    parsed = parse_line(line) catch problem { fail Mistake.on_line(index + 1, problem) }
    if take parsed is some(bend) { bends.push(bend) }
  }

  if bends.is_empty() { fail Mistake.no_bends }
  bends
}
