expect pressure_label(0) == "1013 hPa"

// The standard atmosphere has 701 hPa here.
expect pressure_label(3_000) == "703 hPa"

test "every meter higher, the air is thinner" {
  for height in -100_000..100_000 { expect 0.0 < pressure(height + 1) < pressure(height) < 1e11 }
}

test "an invented road has its bends, and ends at its highest" (seed: Int, bend_count: BendCount) {
  heights = invent(seed, bend_count, 0)
  expect heights.size == bend_count
  expect heights.last() == heights.max()
  expect heights.all(height => 0 < height <= 3_200)
}

test "every bend of an invented road is raised by where the bag was packed" (
  seed: Int,
  bend_count: BendCount,
  base: Base,
) {
  expect invent(seed, bend_count, base)
    == invent(seed, bend_count, 0).map(height => Height(height + base))
}

test "a seed repeats its road, and another seed gives another" {
  expect invent(7, 6, 0) == invent(7, 6, 0)
  expect invent(7, 6, 0) != invent(8, 6, 0)
}

test "some roads dip" {
  expect [1, 2, 3, 4, 5, 6, 7, 8].any(seed => not invent(seed, 8, 0).is_sorted())
}

test "a road of two bends starts above the sea" { expect invent(2, 2, 0)[0] > 0 }
