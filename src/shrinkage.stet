// How far a branch has shrunk, worked out so that a grammar's spelling can't matter.
//
// A product of floats won't do, since 45 at 70% comes to a hair less than 63 at 50%. So a length is
// a whole number of tiny steps, and follows from its parent's by the ratio between the two. That
// ratio, and so any rounding, is the same in every spelling of a tree.
import ./grammar { Length, Percent }

const steps_per_unit = 1_000_000_000_000

// The share of its rule's length that a branch has left, which is `steps` out of `written` units.
pub type Shrinkage { written: Length, steps: Int } where 0 <= steps <= written * steps_per_unit

// Returns what a root inherits. Any length would do.
pub fn Shrinkage.unshrunk() -> Shrinkage { Shrinkage { written: 100, steps: 100 * steps_per_unit } }

// Returns the shrinkage of a shoot that has this size, and follows a rule with this length.
pub fn Shrinkage.of_shoot(self, size: Percent, length: Length) -> Shrinkage {
  Shrinkage { written: length, steps: @steps * size * length / (100 * @written) }
}

pub fn Shrinkage.shrunken_length(self) -> F64 { F64(@steps) / F64(steps_per_unit) }
