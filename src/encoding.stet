// Turns a file into UTF-8. Windows may begin one with a byte-order mark, which says whether it's in
// UTF-8 or UTF-16.
//
// What can't be read comes out as bytes that aren't UTF-8, so that a parser can skip it in a
// comment, and refuse it by its line anywhere else.

const mark: Str = "\u{feff}"
const never_in_utf8: u8 = 0xff

// What becomes of half of a surrogate pair, in UTF-16.
type HalfPair = unreadable | becomes_u_fffd

// What becomes of UTF-16 that stops in the middle of a unit.
type OddByte = unreadable | spoils_the_file

// What becomes of more marks right after the first, which some editors add. One that's kept is part
// of the first line.
type DoubledMark = skipped | kept

// The two kinds of file are decoded alike, apart from these three flaws.
pub table FileKind | half_pair: HalfPair | odd_byte: OddByte | doubled_mark: DoubledMark {
  grammar          | :unreadable         | :unreadable       | :skipped
  road             | :becomes_u_fffd     | :spoils_the_file  | :kept
}

// Returns the whole units that follow a UTF-16 mark, or none if the file doesn't begin with one.
fn utf16_units(contents: [u8]) -> List<u16>? {
  first = try contents.le16(0)
  if first != 0xfeff and first != 0xfffe { return none }
  contents[2..].chunks(2)
    .filter_map(pair => if first == 0xfeff { pair.le16(0) } else { pair.be16(0) })
}

// Returns the units in UTF-8. Half a pair stays unreadable, so that it isn't taken for a U+FFFD
// that was really in the file.
fn with_halves_unreadable(units: [u16]) -> List<u8> {
  var bytes = List<u8>(), at = 0
  for part in Text.from_utf16(units).split_text("\u{fffd}") {
    bytes.extend(part)
    for char in part.chars {
      at += if char > '\u{ffff}' { 2 } else { 1 }
    }

    // Each part but the last ends at a U+FFFD, which came from this unit.
    unit = units.get(at) else break
    if unit == 0xfffd { bytes.extend("\u{fffd}") } else { bytes.push(never_in_utf8) }
    at += 1
  }

  bytes
}

// Returns what follows a UTF-16 mark, in UTF-8, or none if the file doesn't begin with one.
fn from_utf16(contents: [u8], kind: FileKind) -> List<u8>? {
  units = try utf16_units(contents)
  var bytes = match kind.half_pair {
    :unreadable => with_halves_unreadable(units)
    :becomes_u_fffd => Text.from_utf16(units).into_bytes()
  }

  if contents.size % 2 == 1 {
    match kind.odd_byte {
      :unreadable => bytes.push(never_in_utf8)
      :spoils_the_file => bytes = [never_in_utf8]
    }
  }

  bytes
}

// Returns a file in UTF-8 without its mark, for a parser to read.
pub fn decode(contents: [u8], kind: FileKind) -> List<u8> {
  var bytes = from_utf16(contents, kind) else (contents.strip_prefix(mark) else contents)
  if kind.doubled_mark is :skipped {
    var start = 0
    while bytes[start..].starts_with(mark) { start += mark.size }
    bytes.remove_range(0, start)
  }

  bytes
}

// Returns a file as text, with U+FFFD for what can't be read. One in UTF-8 keeps its mark, so that
// it can be printed byte for byte.
pub fn printable(contents: [u8], kind: FileKind) -> Text {
  if from_utf16(contents, kind) is some(bytes) { bytes.utf8_lossy() } else { contents.utf8_lossy() }
}
