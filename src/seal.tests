import ./ruler { distance }

fn branch(x0: Across, y0: Outward, x1: Across, y1: Outward) -> Branch {
  Branch { from: Point { x: x0, y: y0 }, to: Point { x: x1, y: y1 } }
}

expect narrowest([]) == Point { x: 240, y: 0 }

test "in a tie, the older branch has the narrowest stretch" {
  expect narrowest([branch(1, 0, 1, 9), branch(5, 0, 5, 30), branch(9, 0, 9, 30)])
    == Point { x: 5, y: 30 }
}

test "branches meet if they cross, touch or overlap" {
  upright = branch(10, 0, 10, 20)
  expect upright.meets(branch(0, 5, 20, 15))
  expect upright.meets(branch(0, 5, 10, 5))
  expect upright.meets(branch(10, 15, 10, 40))
  expect not upright.meets(branch(10, 21, 10, 40))
  expect not upright.meets(branch(0, 15, 20, 30))
}

test "distance is measured to the nearest part of a branch" {
  upright = branch(10, 0, 10, 20)
  expect distance(upright, Point { x: 17, y: 5 }) == 7.0
  expect distance(upright, Point { x: 13, y: 24 }) == 5.0
}

// The proof that branches keep clear of each other takes `passes_closer_than` on trust.
test "a branch passes closer than a gap exactly if its distance is less" {
  for run in 0..21 * 21 {
    passing = branch(20, 20, 10 + run % 21, 10 + run / 21)
    for at in 0..41 * 41 {
      point = Point { x: at % 41, y: at / 41 }
      for gap in [2, 5] {
        is_closer = distance(passing, point) < F64(gap) - 1e-9
        expect passing.passes_closer_than(gap, point) == is_closer
      }
    }
  }
}

// Says whether a point is on a branch, by whether the two ends lie in opposite directions from it.
fn lies_on(point: Point, on: Branch) -> Bool {
  (a_x, a_y) = (on.from.x - point.x, on.from.y - point.y)
  (b_x, b_y) = (on.to.x - point.x, on.to.y - point.y)
  a_x * b_y == a_y * b_x and a_x * b_x + a_y * b_y <= 0
}

// Solves for how far along each branch their lines cross.
fn share_a_point(a: Branch, b: Branch) -> Bool {
  (a_x, a_y) = (a.to.x - a.from.x, a.to.y - a.from.y)
  (b_x, b_y) = (b.to.x - b.from.x, b.to.y - b.from.y)
  (x, y) = (b.from.x - a.from.x, b.from.y - a.from.y)
  determinant = F64(a_x * b_y - a_y * b_x)
  if determinant == 0.0 {
    return lies_on(a.from, b) or lies_on(a.to, b) or lies_on(b.from, a) or lies_on(b.to, a)
  }

  0.0 <= F64(x * b_y - y * b_x) / determinant <= 1.0
    and 0.0 <= F64(x * a_y - y * a_x) / determinant <= 1.0
}

// The proof that branches never cross takes `meets` on trust.
test "any two branches on a small grid meet exactly if they share a point" {
  branches = List.filled_by(625, at => branch(at % 5, at / 5 % 5, at / 25 % 5, at / 125))
  for a in branches {
    for b in branches { expect a.meets(b) == share_a_point(a, b) }
  }
}

test "any two branches meet exactly if they share a point" (a: Branch, b: Branch) {
  expect a.meets(b) == share_a_point(a, b)
}
