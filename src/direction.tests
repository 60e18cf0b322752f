import unicode
import ./viewer

expect set_apart("Franzenshöhe") == "Franzenshöhe"
expect set_apart("חרמון") == "חרמון\u{200e}"

test "a name runs from right to left exactly if the script of its first letter does" {
  for code in 0..0x20000 {
    if Char.of(u32(code)) is some(char)
        and unicode.is_letter(char)
        and unicode.script(char) != :common {
      expect (in_one_piece("{char}!") != "{char}!") == (viewer.direction_of(char) == :leftward)
    }
  }
}
