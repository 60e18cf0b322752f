expect area(rectangle(1.0, 2.0, 30.0, 4.0)) == 120.0
expect area(diamond(spot(5.0, 5.0), 3.0, 4.0)) == 24.0
expect middle(rectangle(0.0, 0.0, 4.0, 2.0)) == spot(2.0, 1.0)
expect path([spot(1.26, 2.0), polar(10.0, 90.0), polar(10.0, 0.0)]) == "M1.3,2 10,0 0,-10"

test "a cut keeps the side that it faces" {
  square = rectangle(0.0, 0.0, 10.0, 10.0)
  expect area(clip(square, spot(3.0, 0.0), spot(1.0, 0.0))) == 70.0
  expect clip(square, spot(11.0, 0.0), spot(1.0, 0.0)) == []
}

test "a cut loses no glass" (x: i8, y: i8, degrees: u8) {
  disc = circle(spot(0.0, 0.0), 100.0)
  (origin, facing) = (spot(F64(x), F64(y)), polar(1.0, F64(degrees)))
  parts = area(clip(disc, origin, facing)) + area(clip(disc, origin, facing.scale(-1.0)))
  expect (parts - area(disc)).abs() < 1e-6
}

test "a lancet fills its width, and has its point at the top" {
  arch = lancet(0.0, 0.0, 100.0, 300.0, 90.0)
  expect (far_corner(arch) - spot(100.0, 300.0)).length() < 1e-9
  expect arch.any(each => (each - spot(50.0, 0.0)).length() < 1e-9)
  expect (area(overlap(rectangle(-5.0, -5.0, 200.0, 400.0), arch)) - area(arch)).abs() < 1e-6
}

expect path(placed([spot(0.0, -1.0)], spot(5.0, 5.0), 90.0, 2.0)) == "M7,5"

test "a mosaic covers its polygon once" (seed: Int) {
  arch = lancet(0.0, 0.0, 168.0, 330.0, 150.0)
  panes = mosaic(arch, 34.0, seed)
  expect panes.size > 30
  expect (panes.sum(pane => area(pane)) - area(arch)).abs() < 1e-6
}
