test "the car starts at the foot, ends at the top, and never goes down as it climbs" {
  expect car_position(0.0).1 == switchbacks[0]
  expect car_position(1.0).1 == switchbacks[6]
  for step in 0..100 {
    expect car_position(F64(step + 1) / 100.0).1.y < car_position(F64(step) / 100.0).1.y
  }
}

test "the sky darkens with height" {
  expect [-9_000.0, 1_300.0, 2_500.0, 90_000.0].map(meters => sky_at(meters))
    == [:straw, :sky, :azure, :midnight]
}
