test "a run has an even number of tiles, none of them stretched" (length: u16) {
  count = tile_count(F64(length))
  expect count % 2 == 0 and F64(count) * tile_length >= F64(length)
}

test "a border runs down both sides" {
  var sheet = Sheet()
  sides(edit sheet, 80.0, 920.0, 0.0, 96.0)
  expect sheet.svg.text().contains("M36,48 36,96 72,96 72,48z")
  expect sheet.svg.text().contains("M928,48 928,96 964,96 964,48z")
}
