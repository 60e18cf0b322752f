import ./samples { drive_with }

test "the car starts at the foot, ends at the top, and never goes down as it climbs" {
  expect car_position(0.0).1 == switchbacks[0]
  expect car_position(1.0).1 == switchbacks[6]
  for step in 0..100 {
    expect car_position(F64(step + 1) / 100.0).1.y < car_position(F64(step) / 100.0).1.y
  }
}

test "the sky darkens with height" {
  expect [-9_000.0, 1_300.0, 2_500.0, 90_000.0].map(meters => sky_at(meters))
    == [:straw, :sky, :azure, :midnight]
}

test "the climb is measured from the lowest point, even on a flat road" {
  dipping = drive_with(:frost, 1, [100, -100, 300])
  expect [0, 1, 2].map(bend => share_climbed(dipping, bend)) == [0.5, 0.0, 1.0]
  expect share_climbed(drive_with(:frost, 1, [0]), 0) == 0.0
}
