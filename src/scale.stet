// How far a branch has shrunk, worked out so that a grammar's spelling can't matter.
//
// A product of floats won't do, since 45 at 70% comes to a hair less than 63 at 50%. So a length is
// a whole number of tiny steps, and follows from its parent's by the ratio between the two. That
// ratio, and so any rounding, is the same in every spelling of a tree.
import ./grammar { Length, Percent }

const steps_per_unit = 1_000_000_000_000

// A rule's length as it's written, and how many steps are left of it.
pub type Scale { written: Length, steps: Int } where 0 <= steps <= written * steps_per_unit

// Returns the scale that a root inherits. Any length would do.
pub fn Scale.full() -> Scale { Scale { written: 100, steps: 100 * steps_per_unit } }

// Returns the scale of a shoot that has this size, and follows a rule with this length.
pub fn Scale.of_shoot(self, size: Percent, length: Length) -> Scale {
  Scale { written: length, steps: @steps * size * length / (100 * @written) }
}

pub fn Scale.shrunken_length(self) -> F64 { F64(@steps) / F64(steps_per_unit) }
