import ./grammar { Length, Percent, Starter, Turn, Wobble }

// Checks that the splits form trees that are rooted in the inner edge and never cross, that they
// open in order of pressure, and that only the last reaches the outer edge.
fn expect_frost(splits: [Split]) {
  for at, split in splits {
    branch = split.branch
    earlier = splits[..at].map(each => each.branch)
    expect branch.from.y == 0 or earlier.any(older => older.to == branch.from)
    expect earlier.all(older => {
      older.from == branch.from or older.to == branch.from or not older.meets(branch)
    })

    expect at == 0 or splits[at - 1].pascals <= split.pascals
    if at == splits.size - 1 {
      expect branch.to.y == seal.depth
    } else {
      expect branch.to.y <= seal.depth - thinnest_seal
    }
  }
}

fn tips_of(source: Str) -> List<(Int, Int)> {
  grow(grammar.parse(source), 1).map(split => (Int(split.branch.to.x), Int(split.branch.to.y)))
}

test "a starter grows like frost" (starter: Starter, seed: Int) {
  expect_frost(grow(starter.grammar(), seed))
}

data Fork { turn: Turn, size: Percent }
type Forks = List<Fork> where it.size <= 3

test "any grammar reaches the outer edge" (
  root: Fork,
  length: Length,
  forks: Forks,
  wobble: Wobble,
  seed: Int,
) {
  set_time_limit(120s)
  shoots = forks.map(fork => "a {fork.turn} {fork.size}%").join(", ")
  source = "start -> a {root.turn} {root.size}%\nwobble {wobble}\na {length} -> {shoots}"
  expect_frost(grow(grammar.parse(source), seed))
}

test "a branch follows its rule's length, turn and size" {
  expect tips_of("start -> a 0\na 100 -> b 90 50%\nb 80 -> c -90\nc 240 -> c 0")
    == [(240, 100), (280, 100), (280, 220), (280, 240)]
}

test "a grammar that stops starts again at the narrowest stretch" {
  expect tips_of("start -> a 180\na 100 ->") == [(240, 100), (240, 200), (240, 240)]
}

test "the last sliver of seal tears through" {
  expect tips_of("start -> a 0\na 230 ->") == [(240, 230), (240, 240)]
  expect tips_of("start -> a 0\na 231 ->") == [(240, 240)]
}

test "a seed repeats its frost, and another seed gives another" {
  frost = Starter.frost.grammar()
  expect grow(frost, 1) == grow(frost, 1)
  expect grow(frost, 1) != grow(frost, 2)
}
