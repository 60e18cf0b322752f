// Grammars and roads for tests to generate.
import ./drive
import ./frost { Split }
import ./grammar { Grammar, Length, Percent, Starter, Turn, Wobble }
import ./record { Drive }
import ./road { Height }

pub type Name = a | b
pub data Fork { name: Name, turn: Turn, size: Percent }
pub type Forks = List<Fork> where it.size <= 3
pub type Roots = List<Fork> where 1 <= it.size <= 3
pub data Run { length: Length, forks: Forks }
pub type Runs = List<Run> where 1 <= it.size <= 2

// A grammar that a user might write. It has two names, with one or two rules for each.
pub data OwnGrammar { roots: Roots, wobble: Wobble, a: Runs, b: Runs }

fn shoots(forks: [Fork]) -> Text {
  forks.map(fork => "{fork.name.name} {fork.turn} {fork.size}%").join(", ")
}

pub fn OwnGrammar.grammar(self) -> Grammar {
  var source = "start -> {shoots(@roots)}\nwobble {@wobble}\n"
  for run in @a { source.add("a {run.length} -> {shoots(run.forks)}\n") }
  for run in @b { source.add("b {run.length} -> {shoots(run.forks)}\n") }
  grammar.parse(source) catch mistake { panic("{mistake.message()}") }
}

// Where a bag was packed. In the thin air of the last, no climb can burst it.
pub table Factory | height: Height {
  mine            | -3_500
  dead_sea        | -430
  harbor          | 0
  denver          | 1_600
  base_camp       | 5_400
  balloon         | 20_000
}

// How far a bend is above the factory. There are few, so that dips and ties are common.
pub table Rise | meters: Int {
  valley       | -700
  level        | 0
  doorstep     | 1
  hill         | 500
  hilltop      | 520
  slope        | 1_400
  ridge        | 2_200
  brink        | 2_700
  pass         | 2_900
  summit       | 4_500
  orbit        | 80_000
}

pub type Rises = List<Rise> where 1 <= it.size <= 5

pub fn Factory.road(self, rises: [Rise]) -> List<Height> {
  rises.map(rise => Height(@height + rise.meters))
}

// Drives a road that's given as heights alone, with a panel for every bend.
pub fn drive_along(packed_at: Height, heights: [Height], splits: [Split]) -> Drive {
  drive.along(packed_at, road.unnamed(heights), heights.map(_ => true), splits)
}

// Does the same with the splits that a starter grows.
pub fn drive_with(starter: Starter, seed: Int, heights: [Height], packed_at: Height = 0) -> Drive {
  drive_along(packed_at, heights, frost.grow(starter.grammar(), seed))
}
