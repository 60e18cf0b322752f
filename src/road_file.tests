fn bend_of(line: Str) -> (Int, Text?) {
  [bend] = parse(line) else panic("there isn't just one bend")
  (bend.height, bend.name)
}

test "a unit is a word of its own or ends the number, and anything after it is the name" {
  expect bend_of(each("913", "913m", "913 m", " 913\tm ", "0913.0")) == (913, none)
  expect bend_of(each("9049ft Pass", "9049 ft Pass", "9049\u{a0}ft\tPass\u{3000}"))
    == (2_758, "Pass")
  for name in ["Ft Collins", "mill", "ft.", "Tornante #22", "Two  spaces"] {
    expect bend_of("1525 {name}") == (1_525, name)
  }

  expect bend_of("100m ft") == (100, "ft") and bend_of("100 ft m") == (30, "m")
}

test "a name that looks like part of the height is refused, unless the height has a unit" {
  word = each("758", "758m", "0", "9", "2nd gate", "M", "FT", "feet", "meters", "metres")
  gap = each(" ", "  ", "\u{a0}", "\u{202f}")
  for name in [word, "{word}{gap}m", "{word}{gap}Stelvio Pass"] {
    expect parse("913\r\n2{gap}{name}\r\n") fails Mistake.on_line(2, :unclear_height)
    for height in ["2m", "2 m", "7ft", "7 ft"] {
      expect bend_of("{height}{gap}{name}") == (2, name)
    }
  }
}

test "no other name is taken for part of the height" {
  name = each("Feet", "METERS", "meter", "FT.", "M6", "Mill", "feetwash", "Six feet", "-5", "٣")
  expect bend_of("1525 {name}") == (1_525, name)
}

test "an unclear height is reported ahead of the mistakes that follow from it" {
  line = each("120000 feet", "-1\t234.5", "9049.5\tFT\tPass", "2 758 m {"a".repeat(40)}")
  expect parse(line) fails Mistake.on_line(1, :unclear_height)
}

test "a height is rounded once, exactly, with halves away from zero" {
  cases = [
    ("2.5", 3),
    ("-2.5", -3),
    ("-0.4", 0),
    ("2.49999999999999999999999999", 2),
    ("625ft", 191),
    ("-625 ft", -191),
    ("624.99999999999999999999999 ft", 190),
    ("1.64041994750656167979002624 ft", 0),
    ("1.64041994750656167979002625 ft", 1),
    ("100000.49", 100_000),
    ("-328085 ft", -100_000),
    ("000000000000000000000000007", 7),
  ]
  for (line, meters) in cases { expect bend_of(line).0 == meters }
}

type Thousandths = Int where -100_000_000 <= it <= 100_000_000

test "any height is rounded as its exact fraction would be" (count: Thousandths, in_feet: Bool) {
  number =
    "{if count < 0 { "-" } else { "" }}{count.abs() / 1_000}.{(count.abs() % 1_000).zero_pad(3)}"
  (unit, per_10_000) = if in_feet { ("ft", 3_048) } else { ("m", 10_000) }
  expect bend_of("{number} {unit}").0 == count.mul_div(per_10_000, 10_000_000, :half_up)
}

test "anything else is refused, by its line" {
  line = each(
    "2,758 m Pass",
    "Prato",
    "+5",
    ".5",
    "5.",
    "1.2.3",
    "1e3",
    "-",
    "--5",
    "- 5",
    "m",
    "5M",
    "5mi",
    "5mft",
    "913Prato",
    "913#",
    "913\r1000",
    "٣",
  )
  expect parse("# Stelvio\n\n{line}\n100") fails Mistake.on_line(3, :bad_height)
}

test "a height beyond the limits is refused, however large" {
  line = each(
    "100000.5",
    "-100000.5",
    "328086 ft",
    "922337203685477.9",
    "9223372036854775807",
    "9".repeat(30),
  )
  expect parse(line) fails Mistake.on_line(1, :out_of_range)
}

test "a name has at most 40 characters, however many bytes they take" {
  letter = each("a", "ö", "🏔")
  expect bend_of("1   {letter.repeat(40)}   ").1 == letter.repeat(40)
  expect parse("1 {letter.repeat(41)}") fails Mistake.on_line(1, :long_name)
}

test "a name has no control characters" {
  control = each("\t", "\r", "\u{0}", "\u{1b}", "\u{7f}", "\u{85}", "\u{2028}", "\u{202e}")
  expect parse("1 a{control}b") fails Mistake.on_line(1, :control)
}

expect parse("913 \r1000") fails Mistake.on_line(1, :control)

test "a file with no bends is refused" {
  expect parse(each("", "\u{feff}", " \r\n\t\n", "# 913\n  # 1000")) fails Mistake.no_bends
}

test "files saved on Windows work" {
  text = "\u{feff}913 Prato\r\n\r\n# up\r\n2188 Franzenshöhe\r\n"
  units = text.char_list().map(char => u16(Int(char)))
  (little, big) = (units.flat_map(unit => unit.le_bytes()), units.flat_map(unit => unit.be_bytes()))
  for contents in [copy text.bytes, little, big] {
    expect parse(contents)
      == [Bend { height: 913, name: "Prato" }, Bend { height: 2_188, name: "Franzenshöhe" }]
  }
}

test "a name in an old code page is refused, and a comment in one is skipped" {
  umlaut: [u8] = [0xf6]
  expect parse(concat(["# H", umlaut, "he\r\n913\r\n2188 H", umlaut, "he"])) fails Mistake.on_line(
    3,
    :not_utf8,
  )
}

test "any file is read or refused, and never crashes the program" (start: u8, contents: List<u8>) {
  bends = parse(concat(["{start}", contents])) catch _ { return }
  expect bends.all(
    bend => bend.name is none or (bend.name is some(name) and 1 <= name.char_count() <= 40)
  )
}
