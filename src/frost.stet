// Works out every split that a seal has in it, in the order that rising pressure would open them.
// The road plays no part here. It only decides how many of them open.
import random
import ./grammar { Grammar, Rule, Shoot }
import ./scale { Scale }
import ./seal { Across, Branch, Outward, Point }

// What it takes to pry open one unit of a branch's length. A bag from sea level bursts at about
// 2,700 m.
const pascals_per_unit = 132.0

// A branch isn't grown if it would end closer than this to another, to a side or to the inner edge.
// So a seal has room for only so many, however fast the grammar forks.
const clearance = 5

// A branch that turns right back would pass through its parent's start, but rounding can move it
// aside by up to 1.5. So it lies along its parent if it passes closer than this.
const hairpin_gap = 2

// A root that starts again runs at least this far, however small it is, so that it's always grown.
const shortest_restart = clearance + 1

// The last of the seal is too thin to hold, so a branch that gets this close tears through it.
pub const thinnest_seal = 10

pub type Pascals = F64 where it >= 0.0

// A branch opens when the air inside pushes `pascals` harder than the air outside.
pub data Split { branch: Branch, pascals: Pascals }

// Says that each split takes at least as much air as those before it, and that the last is the only
// one to touch the outer edge.
pub spec fn ends_in_a_breach(splits: [Split]) -> Bool {
  splits.size > 0
    and (every at, split in splits {
      split.branch.from.y < seal.depth
        and (split.branch.to.y == seal.depth) == (at == splits.size - 1)
    })
    and every later in 0..splits.size {
      every earlier in 0..later { splits[earlier].pascals <= splits[later].pascals }
    }
}

// Says that a split springs from the inner edge or from the end of an older one, and that it meets
// no older one but its parent and those that spring from the same point.
spec fn fits_in(splits: [Split], at: Int) -> Bool {
  branch = splits[at].branch
  (branch.from.y == 0 or any parent in 0..at { splits[parent].branch.to == branch.from })
    and every earlier in 0..at {
      older = splits[earlier].branch
      older.from == branch.from or older.to == branch.from or not older.meets(branch)
    }
}

// Says that a split isn't lost in the frame, and hides none that it's joined to. It ends at least 5
// from each side. It passes at least 5 from the end of each older one that springs from the same
// point, and at least 2 from where its parent starts.
spec fn stands_clear(splits: [Split], at: Int) -> Bool {
  branch = splits[at].branch
  5 <= branch.to.x <= seal.width - 5 and every earlier in 0..at {
    older = splits[earlier].branch
    (if older.from == branch.from { not branch.passes_closer_than(5, older.to) })
      and (if older.to == branch.from { not branch.passes_closer_than(2, older.from) })
  }
}

// The end of a split, which is about to run on. Its heading is in degrees clockwise from outward.
// Its length is how far it runs before that's rounded or cut at the outer edge, and its size is
// what its shoots inherit.
type Tip { at: Point, heading: F64, length: F64, size: Scale, pascals: Pascals, rule: read Rule }

type Frost { grammar: read Grammar, rng: random.Rng, tips: Heap<Tip>, splits: List<Split> }

fn is_weaker(a: Tip, b: Tip) -> Bool { a.pascals < b.pascals }

// Says that the tips are in order, and that each could run on from these splits.
spec fn are_waiting(tips: [Tip], splits: [Split]) -> Bool {
  is_heap(tips, is_weaker) and every tip in tips { can_follow(splits, tip.at, tip.pascals) }
}

spec fn can_follow(splits: [Split], at: Point, pascals: Pascals) -> Bool {
  at.y < seal.depth
    and pascals >= (splits.last()?.pascals else 0.0)
    and (at.y == 0 or any parent in 0..splits.size { splits[parent].branch.to == at })
}

// Returns the branch that a tip would run along, or none if it has dwindled away, or wouldn't end
// clear of the sides and the inner edge.
fn Tip.branch(self) -> Branch? {
  if @length <= F64(clearance) { return none }
  across = @length * @heading.to_radians().sin()
  outward = @length * @heading.to_radians().cos()
  seal_left = F64(seal.depth - @at.y)
  x = F64(@at.x) + if outward > seal_left { across * seal_left / outward } else { across }
  y = try (F64(@at.y) + outward).round().to_int()
  if y < clearance { return none }
  to = Point {
    x: try Across.of(try x.round().to_int()),
    y: if y > seal.depth - thinnest_seal { seal.depth } else { Outward(y) },
  }

  if not clearance <= to.x <= seal.width - clearance { return none }
  Branch { from: @at, to }
}

// Says whether a branch would hide an older one, end too near it or cross it.
fn blocks(older: Branch, branch: Branch) -> Bool {
  if not older.is_around(branch, clearance) { return false }
  if older.from == branch.from and branch.passes_closer_than(clearance, older.to) { return true }
  if older.to == branch.from and branch.passes_closer_than(hairpin_gap, older.from) { return true }
  is_joined = older.from == branch.from or older.to == branch.from
  older.passes_closer_than(clearance, branch.to) or (older.meets(branch) and not is_joined)
}

// Adds a tip that follows one of the shoot's rules. The crimp is uneven, so some stretches take
// more air than others, and the lead passes from branch to branch.
fn Frost.add_tip(
  edit self,
  shoot: Shoot,
  at: Point,
  heading: F64,
  inherited: Scale,
  pascals: Pascals,
  shortest: Int = 0,
) {
  claim if are_waiting(old @tips.items(), @splits) and can_follow(@splits, at, pascals) {
    are_waiting(@tips.items(), @splits)
  }

  rules = @grammar.rules_for(shoot.name)
  rule = rules[@rng.below(rules.size)]
  size = inherited.of_shoot(shoot.size, rule.length)
  length = max(size.shrunken_length(), F64(shortest))
  toughness = 0.35 + 1.3 * @rng.float()
  effort: Pascals = length * toughness * pascals_per_unit
  @tips.push(Tip { at, heading, length, size, pascals: pascals + effort, rule }, is_weaker)
}

fn Frost.add_shoot(
  edit self,
  shoot: Shoot,
  at: Point,
  heading: F64,
  size: Scale,
  pascals: Pascals,
) {
  stray = F64(@grammar.wobble) * (2.0 * @rng.float() - 1.0)
  @add_tip(shoot, at, heading + F64(shoot.turn) + stray, size, pascals)
}

fn Frost.add_roots(edit self) {
  proved require @splits.is_empty() and @tips.is_empty()
  claim are_waiting(@tips.items(), @splits)

  roots = @grammar.roots
  for index, root in roots {
    x = seal.width * (2 * index + 1) / (2 * roots.size)
    @add_shoot(root, Point { x, y: 0 }, 0.0, Scale.full(), 0.0)
  }
}

// When every branch has stopped, the first root starts again where the seal is narrowest, and heads
// straight out. Nothing can be in its way there: that point is clear of the sides, and no branch
// that joins it is shorter than the clearance. So the splits reach the outer edge in the end.
fn Frost.start_again(edit self) {
  weakest = seal.narrowest(@splits.map(split => split.branch))
  pascals = @splits.last()?.pascals else 0.0
  @add_tip(@grammar.roots[0], weakest, 0.0, Scale.full(), pascals, shortest: shortest_restart)
}

// Returns the splits in order, up to the first that touches the outer edge.
pub fn grow(grammar: Grammar, seed: Int) -> List<Split> {
  claim ends_in_a_breach(result)
  claim every at in 0..result.size { fits_in(result, at) }
  claim every at in 0..result.size { stands_clear(result, at) }

  // While the bag holds, there's room for a ruby that's long enough to see.
  claim every split in result {
    split.branch.to.y == seal.depth or split.branch.to.y <= seal.depth - 10
  }

  var frost = Frost { grammar, rng: random.stream(seed, 1), tips: Heap(), splits: [] }
  frost.add_roots()
  loop {
    invariant are_waiting(frost.tips.items(), frost.splits)
    invariant every split in frost.splits {
      split.branch.from.y < seal.depth and split.branch.to.y < seal.depth
    }

    invariant every at in 0..frost.splits.size { fits_in(frost.splits, at) }
    invariant every at in 0..frost.splits.size { stands_clear(frost.splits, at) }
    invariant every later in 0..frost.splits.size {
      every earlier in 0..later { frost.splits[earlier].pascals <= frost.splits[later].pascals }
    }

    tip = frost.tips.pop(is_weaker) else {
      frost.start_again()
      continue
    }

    branch = tip.branch() else continue
    if frost.splits.any(split => blocks(split.branch, branch)) { continue }
    frost.splits.push(Split { branch, pascals: tip.pascals })
    if branch.to.y == seal.depth { return frost.splits }
    for shoot in tip.rule.shoots {
      invariant are_waiting(frost.tips.items(), frost.splits)

      frost.add_shoot(shoot, branch.to, tip.heading, tip.size, tip.pascals)
    }
  }
}
