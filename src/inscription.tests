import ./direction

test "words that fit keep their size, and wider ones shrink further" {
  expect fitted_size("The bag burst at Stelvio Pass, at 2,758 m", 29.0, 816.0) == 29.0
  sizes = ["i", "r", "e", "E", "W", "山"].map(letter => fitted_size(letter.repeat(80), 29.0, 816.0))
  for at in 1..sizes.size { expect 0.0 < sizes[at] < sizes[at - 1] }
}

test "the marks that keep a name in one piece take no room" {
  name = "{"ג".repeat(39)}'"
  expect direction.in_one_piece(name) != name
  expect fitted_size(direction.in_one_piece(name), 29.0, 816.0) == fitted_size(name, 29.0, 816.0)
}
