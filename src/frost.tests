import tasks
import ./grammar { Length, Percent, Starter, Turn, Wobble }
import ./ruler { distance }
import ./samples { Fork, Forks, Name, OwnGrammar }

// Says whether all of one branch is closer than `gap` to another, give or take a float's error.
fn is_under(branch: Branch, cover: Branch, gap: F64) -> Bool {
  [branch.from, branch.to].all(end => distance(cover, end) < gap - 1e-9)
}

// Says whether two branches have a stretch in common, and not just a point.
fn overlap(a: Branch, b: Branch) -> Bool {
  ends = [a.from, a.to, b.from, b.to]
  Set.of(ends.filter(end => distance(a, end) + distance(b, end) < 1e-9)).size > 1
}

// Checks that the splits form trees that are rooted in the inner edge and never cross, crowd or
// hide, that they open in order of pressure, and that only the last reaches the outer edge.
fn expect_frost(splits: [Split]) {
  for at, split in splits {
    branch = split.branch
    earlier = splits[..at].map(each => each.branch)
    expect branch.from.y == 0 or earlier.any(older => older.to == branch.from)
    expect earlier.all(older => {
      older.from == branch.from or older.to == branch.from or not older.meets(branch)
    })

    expect branch.to.y >= 5 and earlier.all(older => distance(older, branch.to) >= 5.0 - 1e-9)
    expect 5 <= branch.to.x <= 475
    for older in earlier.filter(older => older.is_around(branch, 0)) {
      expect not overlap(older, branch)
      if older.from == branch.from { expect not is_under(older, branch, 5.0) }
      if older.meets(branch) { expect not is_under(older, branch, 2.0) }
    }

    expect at == 0 or splits[at - 1].pascals <= split.pascals
    if at == splits.size - 1 {
      expect branch.to.y == seal.depth
    } else {
      expect branch.to.y <= seal.depth - thinnest_seal
    }
  }
}

fn tips_of(source: Str) -> List<(Int, Int)> {
  grow(grammar.parse(source), 1).map(split => (Int(split.branch.to.x), Int(split.branch.to.y)))
}

test "a starter grows like frost" (starter: Starter, seed: Int) {
  expect_frost(grow(starter.grammar(), seed))
}

// This grammar has just one rule, so every fork follows that, whatever its name.
test "any grammar reaches the outer edge" (
  root: Fork,
  length: Length,
  forks: Forks,
  wobble: Wobble,
  seed: Int,
) {
  set_time_limit(120s)
  shoots = forks.map(fork => "a {fork.turn} {fork.size}%").join(", ")
  source = "start -> a {root.turn} {root.size}%\nwobble {wobble}\na {length} -> {shoots}"
  expect_frost(grow(grammar.parse(source), seed))
}

test "a grammar with several roots, names and rules grows like frost" (own: OwnGrammar, seed: Int) {
  set_time_limit(120s)
  expect_frost(grow(own.grammar(), seed))
}

// With few turns and lengths, and no wobble, branches often line up with each other and the sides.
table Bearing  | turn: Turn {
  ahead        | 0
  nearly_ahead | 2
  right        | 90
  left         | -90
  aslant       | 61
  askew        | -33
  back         | 180
}

table Reach       | length: Length {
  stub            | 6
  twig            | 20
  bough           | 60
  short_of_a_side | 235
  to_a_side       | 240
}

data Arm { bearing: Bearing, reach: Reach }
type Arms = List<Arm> where 1 <= it.size <= 3

test "where branches line up, none lies along another or along a side" (
  levels: [Arms; 4],
  seed: Int,
) {
  set_time_limit(120s)
  var source = "start -> twig0 0\n"
  for at, arms in levels {
    shoots = arms.map(arm => "{arm.reach.name}{(at + 1) % 4} {arm.bearing.turn}").join(", ")
    for reach in Reach.all { source.add("{reach.name}{at} {reach.length} -> {shoots}\n") }
  }

  expect_frost(grow(grammar.parse(source), seed))
}

// Returns where the side branches end, on a stem that ends at 240, 100. It leaves out what grows
// farther out when the grammar starts again.
fn side_tips(shoots: Str, rules: Str) -> List<(Int, Int)> {
  tips_of("start -> stem 0\nstem 100 -> {shoots}\n{rules}")[1..]
    .filter(tip => tip.1 <= 100)
    .sorted()
}

test "a branch isn't grown if it would leave the seal, dwindle away or end too near another" {
  expect side_tips("a 90, a -90", "a 235 ->") == [(5, 100), (475, 100)]
  expect side_tips("a 90, a -90", "a {each(236, 240)} ->") == []
  expect side_tips("a 90", "a 200 -> b 0\nb 41 ->") == [(440, 100)]
  expect side_tips("a -90", "a 200 -> b 0\nb 41 ->") == [(40, 100)]
  expect side_tips("a 90", "a 50 -> b 90\nb 95 ->") == [(290, 5), (290, 100)]
  expect side_tips("a 90", "a 50 -> b 90\nb 101 ->") == [(290, 100)]
  expect side_tips("a 90 60%, a -90 50%", "a 10 ->") == [(246, 100)]
  expect side_tips("a 90", "a 50 -> b 90\nb 50 -> c 90\nc 45 ->")
    == [(245, 50), (290, 50), (290, 100)]
  expect side_tips("a 90", "a 50 -> b 90\nb 50 -> c 90\nc 46 ->") == [(290, 50), (290, 100)]
  expect side_tips("a 90", "a 50 -> b 90\nb 50 -> c 90\nc 90 ->") == [(290, 50), (290, 100)]
}

test "the branch that bursts the bag doesn't run up a side" {
  expect tips_of("start -> a 0\na 20 -> b 90\nb 240 -> c -90\nc 240 ->")
    == List.filled_by(11, at => (240, 20 + 20 * at)) + [(240, 240)]
}

test "a branch isn't grown if it would pass closer than 5 to the end of one from the same point" {
  expect side_tips("a 90, b 92", "a 10 ->\nb 200 ->") == [(250, 100)]
  expect side_tips("a 90, b 114", "a 10 ->\nb 200 ->") == [(250, 100)]
  expect side_tips("a 90, b 121", "a 10 ->\nb 180 ->") == [(250, 100), (394, 7)]

  // The older one ends exactly 5, and then 4, above the newer.
  expect side_tips("a 120, b 90", "a 10 ->\nb 200 ->") == [(249, 95), (440, 100)]
  expect side_tips("a 114, b 90", "a 10 ->\nb 200 ->") == [(249, 96)]
}

test "a slanting branch may pass exactly 5 from the end of one from the same point" {
  expect side_tips("a 124, b 106", "a 16 ->\nb 100 ->") == [(253, 91), (336, 72)]
}

// Only a branch whose length is a whole number has points that are exactly 5 from its side.
test "at every slant, a branch is stopped for ending near another exactly if the gap is under 5" {
  set_time_limit(120s)
  for slant in 0..241 * 121 {
    (run_x, run_y) = (slant % 241 - 120, slant / 241)
    length = (run_x * run_x + run_y * run_y).isqrt()
    if length < 5 or length * length != run_x * run_x + run_y * run_y { continue }
    older = Branch { from: Point { x: 240, y: 60 }, to: Point { x: 240 + run_x, y: 60 + run_y } }
    for x in 234 + min(run_x, 0)..=246 + max(run_x, 0) {
      for y in 54..=66 + run_y {
        end = Point { x, y }
        gap = distance(older, end)
        if not 4.0 < gap < 6.0 { continue }

        // This one is too short to reach the older.
        branch = Branch { from: Point { x, y: y + 1 }, to: end }
        expect blocks(older, branch) == (gap < 5.0 - 1e-9)
      }
    }
  }
}

// Says whether a branch is grown that turns back from a twig, and runs on past the twig's stem.
fn turns_back(twig_turn: Turn, turn: Turn) -> Bool {
  side_tips("a {twig_turn}", "a 30 -> b {turn}\nb 80 ->").any(tip => tip.0 < 240)
}

test "a branch isn't grown if it would double back over its parent" {
  expect not turns_back(each(60..70), 180)
  expect not turns_back(61, -178)
}

test "a branch may turn back beside its parent" { expect turns_back(61, -176) }

test "growth starts again from a tip that's just 5 from a side, or from another branch's end" {
  expect tips_of("start -> a 78\na 240 ->") == [(475, 50), (475, 240)]
  expect tips_of("start -> a 0\na 100 -> b 90 51%\nb 10 ->")
    == [(240, 100), (245, 100), (240, 200), (245, 200), (240, 240)]
}

test "a branch strays by up to the wobble, to either side" {
  strays = List.filled_by(50, seed => {
    grow(grammar.parse("start -> a 0\nwobble 30\na 100 ->"), seed)[0].branch.to.x - 240
  })

  expect strays.all(x => x.abs() <= 50) and strays.any(x => x < -40) and strays.any(x => x > 40)
}

test "the seed picks among rules with the same name" {
  lengths = List.filled_by(20, seed => {
    Int(grow(grammar.parse("start -> a 0\na 50 ->\na 70 ->"), seed)[0].branch.to.y)
  })

  expect Set.of(lengths) == Set.of([50, 70])
}

test "roots are spread along the inner edge, from left to right" {
  expect tips_of("start -> a 0, b 0, c 0\na 10 ->\nb 20 ->\nc 30 ->")[..3].sorted()
    == [(80, 10), (240, 20), (400, 30)]
}

test "a branch follows its rule's length, turn and size" {
  expect tips_of("start -> a 0\na 100 -> b 90 50%\nb 80 -> c -90\nc 240 -> c 0")
    == [(240, 100), (280, 100), (280, 220), (280, 240)]
}

// Returns the air that each split takes beyond the one before it.
fn efforts(source: Str, seed: Int) -> List<F64> {
  totals = [0.0] + grow(grammar.parse(source), seed).map(split => F64(split.pascals))
  List.filled_by(totals.size - 1, at => totals[at + 1] - totals[at])
}

// One branch of a chain. It leans so little from straight out that nothing gets in its way.
data Link { length: Length, size: Percent, lean: Lean }
type Lean = Int where -30 <= it <= 30
type Chain = List<Link> where 1 <= it.size <= 6

// A seed makes the nth branch of every chain equally tough, so a plain chain tells how tough.
test "a branch takes air by its length once shrunk, however that's spelled" (
  chain: Chain,
  seed: Int,
) {
  var source = "start", lean = 0
  for at, link in chain {
    source.add(" -> n{at} {link.lean - lean} {link.size}%\nn{at} {link.length}")
    lean = link.lean
  }

  per_unit = efforts("start -> a 0\na 6 -> a 0", seed).map(effort => effort / 6.0)
  var size = 1.0
  for at, effort in efforts("{source} ->", seed).first_items(chain.size) {
    size *= F64(chain[at].size) / 100.0
    length = F64(chain[at].length) * size

    // A shorter one may not be grown, and then the splits are no longer those of the chain.
    if length < 6.0 { break }
    expect (effort - length * per_unit[at]).abs() < 1e-6
  }
}

// How many times over a grammar writes each name's lengths. Its sizes make up for that.
data Spelling { a: Factor, b: Factor }
type Factor = Int where 1 <= it <= 10

fn Spelling.of(self, name: Name) -> Factor {
  if name == :a { @a } else { @b }
}

// Spells a tree that's as near to this grammar's as both spellings can give in whole numbers.
// Swapping them gives the same tree.
fn spelled(own: OwnGrammar, this: Spelling, other: Spelling) -> Text {
  var source = "wobble {own.wobble}\nstart -> {spelled_shoots(own.roots, none, this, other)}\n"
  for name in Name.all {
    for run in if name == :a { own.a } else { own.b } {
      length = max(run.length / max(this.of(name), other.of(name)), 6) * this.of(name)
      source.add("{name.name} {length} -> {spelled_shoots(run.forks, name, this, other)}\n")
    }
  }

  source
}

fn spelled_shoots(forks: [Fork], parent: Name?, this: Spelling, other: Spelling) -> Text {
  shoots = forks.map(fork => {
    here = (parent.map(name => this.of(name)) else 1) * other.of(fork.name)
    there = (parent.map(name => other.of(name)) else 1) * this.of(fork.name)
    (share, other_share) = (here / here.gcd(there), there / here.gcd(there))
    "{fork.name.name} {fork.turn} {max(fork.size / max(share, other_share), 1) * share}%"
  })

  shoots.join(", ")
}

test "the same tree has the very same splits, however its lengths and sizes are spelled" (
  own: OwnGrammar,
  this: Spelling,
  that: Spelling,
  seed: Int,
) {
  set_time_limit(120s)
  expect grow(grammar.parse(spelled(own, this, that)), seed)
    == grow(grammar.parse(spelled(own, that, this)), seed)
}

test "a full-size branch takes air by its rule's length, even if the outer edge cuts it short" {
  expect efforts("start -> a 0\na 100 -> a 0", 1).map(effort => effort.round())
    == [20_022.0, 18_805.0, 7_395.0]
}

test "a grammar that stops starts again at the narrowest stretch" {
  expect tips_of("start -> a 180\na 100 ->") == [(240, 100), (240, 200), (240, 240)]
}

test "a root starts again at its own size, and its shoots inherit that" {
  expect tips_of("start -> a 0 10%\na 240 ->") == List.filled_by(10, at => (240, 24 + 24 * at))
  expect tips_of("start -> a 180 50%, a 180\na 200 -> b 0\nb 40 ->")
    == [(240, 100), (240, 120), (240, 220), (240, 240)]
}

test "a root that's shorter than 6 starts again as a branch of 6, and its shoots are no larger" {
  tiny = each("1%\na 6", "1%\na 240", "50%\na 10", "59%\na 10")
  expect grow(grammar.parse("start -> a 180 {tiny} ->"), 1)
    == grow(grammar.parse("start -> a 180\na 6 ->"), 1)
  expect tips_of("start -> a 0 20%\na 20 -> b 0\nb 120 ->")[..4]
    == [(240, 6), (240, 30), (240, 36), (240, 60)]
}

test "a length that ends in a half is rounded up, however it's spelled" {
  expect tips_of("start -> a 0 {each("50%\na 63", "70%\na 45")} ->")[0] == (240, 32)
}

// README.md gives this as a limit.
test "very short branches lose a small lean, or double it" {
  expect tips_of("start -> a 4\na 6 -> a 0").last() == (240, 240)
  expect tips_of("start -> a 5\na 6 -> a 0").last() == (279, 240)
  expect tips_of("start -> a 4\na 240 ->") == [(257, 240)]
  expect tips_of("start -> a 5\na 240 ->") == [(261, 240)]
}

test "the last sliver of seal tears through" {
  expect tips_of("start -> a 0\na 230 ->") == [(240, 230), (240, 240)]
  expect tips_of("start -> a 0\na 231 ->") == [(240, 240)]
}

test "a seed repeats its frost, and another seed gives another" {
  frost = Starter.frost.grammar()
  expect grow(frost, 1) == grow(frost, 1)
  expect grow(frost, 1) != grow(frost, 2)
}

test "a grammar that forks every degree grows in little memory" {
  set_time_limit(120s)
  fan = List.filled_by(360, at => "a {at - 180}").join(", ")
  limits = tasks.Limits { memory: 32 << 20 }
  expect_frost(
    tasks.isolated(limits: limits, () => grow(grammar.parse("start -> a 0\na 60 -> {fan}"), 1))
  )
}
