// Windows may begin a file with a byte-order mark, which says whether it's in UTF-8 or UTF-16.

const never_in_utf8: u8 = 0xff

// Returns the whole units that follow a UTF-16 mark, or none if the file doesn't begin with one.
pub fn utf16_units(contents: [u8]) -> List<u16>? {
  mark = try contents.le16(0)
  if mark != 0xfeff and mark != 0xfffe { return none }
  contents[2..].chunks(2)
    .filter_map(pair => if mark == 0xfeff { pair.le16(0) } else { pair.be16(0) })
}

// Turns a file in UTF-16 into UTF-8, and leaves any other as it is. What can't be read stays
// unreadable, so that it isn't taken for a U+FFFD that was really in the file.
pub fn as_utf8(contents: [u8]) -> List<u8> {
  units = utf16_units(contents) else return contents
  var bytes = List<u8>(), at = 0
  for char in Text.from_utf16(units).chars {
    is_half_a_pair = char == '\u{fffd}' and units[at] != 0xfffd
    if is_half_a_pair { bytes.push(never_in_utf8) } else { bytes.extend("{char}") }
    at += if char > '\u{ffff}' { 2 } else { 1 }
  }

  if contents.size % 2 == 1 { bytes.push(never_in_utf8) }
  bytes
}
