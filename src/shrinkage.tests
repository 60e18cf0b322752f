test "a length that has shrunk twice is the float that's nearest to the true one" (
  first: Percent,
  second: Percent,
  parent_length: Length,
  length: Length,
) {
  expect Shrinkage.unshrunk()
      .of_shoot(first, parent_length)
      .of_shoot(second, length)
      .shrunken_length()
    == F64(length * first * second) / 10_000.0
}

test "a length stays true down the longest line of shrinking shoots" {
  length: Length = each(6, 239, 240)
  var shrinkage = Shrinkage.unshrunk()
  for generation in 1..=400 {
    shrinkage = shrinkage.of_shoot(99, length)
    expect (shrinkage.shrunken_length() - F64(length) * 0.99.powi(generation)).abs() < 1e-9
  }
}
