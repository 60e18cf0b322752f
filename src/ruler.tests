// Measures in floats, as a check on the program's whole numbers. It can be out by a hair.
import ./seal { Branch, Point }

pub fn distance(branch: Branch, point: Point) -> F64 {
  (run_x, run_y) = (F64(branch.to.x - branch.from.x), F64(branch.to.y - branch.from.y))
  (x, y) = (F64(point.x - branch.from.x), F64(point.y - branch.from.y))
  length_squared = run_x * run_x + run_y * run_y
  along = if branch.from == branch.to {
    0.0
  } else {
    ((x * run_x + y * run_y) / length_squared).clamp(0.0, 1.0)
  }

  (x - along * run_x).hypot(y - along * run_y)
}
