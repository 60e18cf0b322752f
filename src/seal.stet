// The crimped seal of the bag: a strip with the trapped air along its inner edge, where y is 0, and
// the open air along its outer edge, where y is `depth`.

pub const width = 480
pub const depth = 240

pub type Across = Int where 0 <= it <= width
pub type Outward = Int where 0 <= it <= depth
pub data Point { x: Across, y: Outward }

// One straight split.
pub data Branch { from: Point, to: Point }

pub spec fn touches_outer_edge(branches: [Branch]) -> Bool {
  any branch in branches { branch.from.y == depth or branch.to.y == depth }
}

// Says that the seal is nowhere narrower than it is from `point` to the outer edge, and that a
// branch really ends there. An unbroken seal is equally wide all along its inner edge.
pub spec fn is_narrowest(point: Point, branches: [Branch]) -> Bool {
  (every branch in branches { branch.from.y <= point.y and branch.to.y <= point.y })
    and (point.y == 0 or any branch in branches { branch.from == point or branch.to == point })
}

// Returns the point where the narrowest stretch of seal begins. In a tie, the older branch keeps
// it, and with no branches it's the middle of the inner edge.
pub fn narrowest(branches: [Branch]) -> Point {
  claim is_narrowest(result, branches)

  var farthest = Point { x: width / 2, y: 0 }
  for branch in branches {
    if branch.from.y > farthest.y { farthest = branch.from }
    if branch.to.y > farthest.y { farthest = branch.to }
  }

  farthest
}

// Returns 1 if the point is to the left of the branch's line, -1 if it's to the right, or else 0.
fn Branch.side_of(self, point: Point) -> Int {
  ((@to.x - @from.x) * (point.y - @from.y) - (@to.y - @from.y) * (point.x - @from.x)).sign()
}

// Says whether the two branches come within `gap` of each other along both axes.
pub fn Branch.is_around(self, other: Branch, gap: Outward) -> Bool {
  min(@from.x, @to.x) - gap <= max(other.from.x, other.to.x)
    and min(other.from.x, other.to.x) - gap <= max(@from.x, @to.x)
    and min(@from.y, @to.y) - gap <= max(other.from.y, other.to.y)
    and min(other.from.y, other.to.y) - gap <= max(@from.y, @to.y)
}

// Says whether the two branches have any point in common.
pub fn Branch.meets(self, other: Branch) -> Bool {
  @is_around(other, 0)
    and @side_of(other.from) * @side_of(other.to) <= 0
    and other.side_of(@from) * other.side_of(@to) <= 0
}

// Says whether any part of the branch is closer than `gap` to the point. It works in whole numbers,
// since floats can make a slanting branch that's exactly `gap` away seem a hair closer.
pub fn Branch.passes_closer_than(self, gap: Outward, point: Point) -> Bool {
  (run_x, run_y) = (@to.x - @from.x, @to.y - @from.y)
  (x, y) = (point.x - @from.x, point.y - @from.y)
  length_squared = run_x * run_x + run_y * run_y
  (along, aside) = (x * run_x + y * run_y, x * run_y - y * run_x)
  if along <= 0 {
    x * x + y * y < gap * gap
  } else if along >= length_squared {
    (x - run_x) * (x - run_x) + (y - run_y) * (y - run_y) < gap * gap
  } else {
    aside * aside < gap * gap * length_squared
  }
}
