// A mountain road, as its bends, and the air at each height.
import random

// The model of the air stops here.
pub const edge_of_space = 100_000

// Meters above sea level.
pub type Height = Int
  where -100_000 <= it <= edge_of_space, "has to be within 100,000 m of sea level"

// A bend of a real road may be a place with a name.
pub data Bend { height: Height, name: Text? = none }

pub fn unnamed(heights: [Height]) -> List<Bend> { heights.map(height => Bend { height }) }

pub type BendCount = Int where 1 <= it <= 10_000, "has to be from 1 to 10,000"

// An invented road climbs up to 3,200 m, and has to stay below the edge of space.
pub const highest_base = edge_of_space - 3_200
pub type Base = Height where it <= highest_base

const sea_level_pascals = 101_325.0

// The air thins by a factor of e over this many meters.
const scale_height = 8_200.0

// Returns the air pressure in pascals.
pub fn pressure(height: Height) -> F64 { sea_level_pascals * (-F64(height) / scale_height).exp() }

// The prover can't follow `exp`, so a proof that needs this has to assume it. A test tries every
// height.
pub spec fn air_thins() -> Bool {
  every low: Height {
    every high: Height {
      if low <= high { 0.0 < pressure(high) <= pressure(low) < 1e11 }
    }
  }
}

// Returns the pressure as a barometer would show it.
pub fn pressure_label(height: Height) -> Text { "{(pressure(height) / 100.0).to_fixed(0)} hPa" }

// Invents a road that climbs from the foothills to a pass, with a dip now and then. The pass is
// about as high above `base` as a bag that was packed there can stand, so the ending is in doubt.
pub fn invent(seed: Int, bend_count: BendCount, base: Base) -> List<Height> {
  claim result.size == bend_count and 2_300 <= result[bend_count - 1] - base <= 3_200
  claim every height in result { height <= result[bend_count - 1] }

  var rng = random.new(seed), heights = List<Height>()
  foot = base + rng.between(350, 700)
  pass = base + rng.between(2_300, 3_200)
  for bend in 0..bend_count - 1 {
    leeway = min((pass - foot) / (bend_count - 1) / 4, 150)
    on_slope = foot + (pass - foot) * bend / (bend_count - 1)

    // A bend is at least one step below the pass, and its leeway is less than a step.
    prove (pass - foot) * bend / (bend_count - 1) + (pass - foot) / (bend_count - 1) <= pass - foot
    may_dip = bend >= 2 and heights[bend - 1] > heights[bend - 2]
    if may_dip and rng.chance(0.07) {
      heights.push(heights[bend - 1] - rng.between(1, 1 + 2 * leeway))
    } else {
      heights.push(on_slope + rng.between(-leeway, leeway))
    }
  }

  heights.push(pass)
  heights
}
