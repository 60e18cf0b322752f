fn branch(x0: Across, y0: Outward, x1: Across, y1: Outward) -> Branch {
  Branch { from: Point { x: x0, y: y0 }, to: Point { x: x1, y: y1 } }
}

expect narrowest([]) == Point { x: 240, y: 0 }

test "in a tie, the older branch has the narrowest stretch" {
  expect narrowest([branch(1, 0, 1, 9), branch(5, 0, 5, 30), branch(9, 0, 9, 30)])
    == Point { x: 5, y: 30 }
}

test "branches meet if they cross, touch or overlap" {
  upright = branch(10, 0, 10, 20)
  expect upright.meets(branch(0, 5, 20, 15))
  expect upright.meets(branch(0, 5, 10, 5))
  expect upright.meets(branch(10, 15, 10, 40))
  expect not upright.meets(branch(10, 21, 10, 40))
  expect not upright.meets(branch(0, 15, 20, 30))
}

test "distance is measured to the nearest part of a branch" {
  upright = branch(10, 0, 10, 20)
  expect upright.distance_to(Point { x: 17, y: 5 }) == 7.0
  expect upright.distance_to(Point { x: 13, y: 24 }) == 5.0
}
