fn girth(height: Height) -> F64 {
  shape.area(patch(-1.0, -1.0, 1.0, 1.0, plumpness(0, height)))
}

expect plumpness(1_200, 1_200) == 0.25

test "the higher the bag, the plumper it's drawn" {
  for height in -2_000..9_000 by 50 { expect girth(height + 50) > girth(height) }
}

test "plumpness stays in its range" (packed_at: Height, height: Height) {
  expect 0.0 <= plumpness(packed_at, height) <= 1.0
}

test "even the plumpest bag fits its niche" {
  expect patch(-1.0, -1.0, 1.0, 1.0, 1.0).all(each => each.x.abs() * 0.95 <= 84.0)
}
