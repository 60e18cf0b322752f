import ./viewer

test "words that fit keep their size, and wider ones shrink further" {
  expect fitted_size("The bag burst at Stelvio Pass, at 2,758 m", 29.0, 816.0) == 29.0
  sizes = ["i", "r", "e", "E", "W", "山"].map(letter => fitted_size(letter.repeat(80), 29.0, 816.0))
  for at in 1..sizes.size { expect 0.0 < sizes[at] < sizes[at - 1] }
}

expect set_apart("Franzenshöhe") == "Franzenshöhe"
expect set_apart("חרמון") == "חרמון\u{200e}"

test "the marks that keep a name in one piece take no room" {
  name = "{"ג".repeat(39)}'"
  expect in_one_piece(name) != name
  expect fitted_size(in_one_piece(name), 29.0, 816.0) == fitted_size(name, 29.0, 816.0)
}

test "a name runs from right to left exactly if the script of its first letter does" {
  for code in 0..0x20000 {
    if Char.of(u32(code)) is some(char)
        and unicode.is_letter(char)
        and unicode.script(char) != :common {
      expect (in_one_piece("{char}!") != "{char}!") == (viewer.direction_of(char) == :leftward)
    }
  }
}
