// Works out every split that a seal has in it, in the order that rising pressure would open them.
// The road plays no part here. It only decides how many of them open.
//
// The specs and claims here write out 5, 2 and 10, and don't use the constants below. If they
// shared a constant with the code, a slip in it would change both, and the proof would still pass.
import random
import ./grammar { Grammar, Rule, Shoot }
import ./seal { Across, Branch, Outward, Point }
import ./shrinkage { Shrinkage }

// What it takes to pry open one unit of a branch's length. A bag from sea level bursts at about
// 2,700 m.
const pascals_per_unit = 132.0

// A branch isn't grown if it would end closer than this to another, to a side or to the inner edge.
// So a seal has room for only so many, however fast the grammar forks.
const clearance = 5

// A branch that turns right back would pass through its parent's start, but rounding can move it
// aside by up to 1.5. So it lies along its parent if it passes closer than this.
const hairpin_gap = 2

// A root that starts again runs at least this far, however small it is, so that it's always grown.
const shortest_restart = clearance + 1

// The last of the seal is too thin to hold, so a branch that gets this close tears through it.
pub const thinnest_seal = 10

pub type Pascals = F64 where it >= 0.0

// A branch opens when the air inside pushes `pascals` harder than the air outside.
pub data Split { branch: Branch, pascals: Pascals }

// Says that each split takes at least as much air as those before it, and that the last is the only
// one to touch the outer edge.
pub spec fn ends_in_a_breach(splits: [Split]) -> Bool {
  splits.size > 0
    and (every at, split in splits {
      split.branch.from.y < seal.depth
        and (split.branch.to.y == seal.depth) == (at == splits.size - 1)
    })
    and every later in 0..splits.size {
      every earlier in 0..later { splits[earlier].pascals <= splits[later].pascals }
    }
}

// Says that a split springs from the inner edge or from the end of an older one, and that it meets
// no older one but its parent and those that spring from the same point.
spec fn fits_in(splits: [Split], at: Int) -> Bool {
  branch = splits[at].branch
  (branch.from.y == 0 or any parent in 0..at { splits[parent].branch.to == branch.from })
    and every earlier in 0..at {
      older = splits[earlier].branch
      older.from == branch.from or older.to == branch.from or not older.meets(branch)
    }
}

// Says that a split isn't lost in the frame, and hides none that it's joined to. It ends at least 5
// from each side. It passes at least 5 from the end of each older one that springs from the same
// point, and at least 2 from where its parent starts.
spec fn stands_clear(splits: [Split], at: Int) -> Bool {
  branch = splits[at].branch
  5 <= branch.to.x <= seal.width - 5 and every earlier in 0..at {
    older = splits[earlier].branch
    (if older.from == branch.from { not branch.passes_closer_than(5, older.to) })
      and (if older.to == branch.from { not branch.passes_closer_than(2, older.from) })
  }
}

// The end of a split, which is about to run on.
type Tip {
  at: Point,
  heading: F64,          // in degrees clockwise from outward
  length: F64,           // how far it runs, before that's rounded or cut at the outer edge
  pascals: Pascals,      // the push at which it runs
  rule: read Rule,       // the rule whose shoots it then forks into
  shrinkage: Shrinkage,  // what those shoots inherit
}

type Frost { grammar: read Grammar, rng: random.Rng, tips: Heap<Tip>, splits: List<Split> }

fn is_weaker(a: Tip, b: Tip) -> Bool { a.pascals < b.pascals }

// Says that the tips are in order, and that each could run on from these splits.
spec fn are_waiting(tips: [Tip], splits: [Split]) -> Bool {
  is_heap(tips, is_weaker) and every tip in tips { can_follow(splits, tip.at, tip.pascals) }
}

spec fn can_follow(splits: [Split], at: Point, pascals: Pascals) -> Bool {
  at.y < seal.depth
    and pascals >= (splits.last()?.pascals else 0.0)
    and (at.y == 0 or any parent in 0..splits.size { splits[parent].branch.to == at })
}

// Returns the branch that a tip would run along, or none if it has dwindled away, or wouldn't end
// clear of the sides and the inner edge.
fn Tip.branch(self) -> Branch? {
  if @length <= F64(clearance) { return none }
  across = @length * @heading.to_radians().sin()
  outward = @length * @heading.to_radians().cos()

  // A branch that would pass the outer edge is cut where it crosses that.
  seal_left = F64(seal.depth - @at.y)
  is_cut = outward > seal_left
  x = F64(@at.x) + if is_cut { across * seal_left / outward } else { across }
  y = try (F64(@at.y) + outward).round().to_int()
  if y < clearance { return none }

  // One that stops just short tears through, at the same x. Both kinds end on the outer edge.
  is_through = y > seal.depth - thinnest_seal
  to = Point {
    x: try Across.of(try x.round().to_int()),
    y: if is_through { seal.depth } else { Outward(y) },
  }

  if not clearance <= to.x <= seal.width - clearance { return none }
  Branch { from: @at, to }
}

// Says whether a branch would hide an older one, end too near it or cross it.
fn blocks(older: Branch, branch: Branch) -> Bool {
  if not older.is_around(branch, clearance) { return false }
  if older.from == branch.from and branch.passes_closer_than(clearance, older.to) { return true }
  if older.to == branch.from and branch.passes_closer_than(hairpin_gap, older.from) { return true }
  is_joined = older.from == branch.from or older.to == branch.from
  older.passes_closer_than(clearance, branch.to) or (older.meets(branch) and not is_joined)
}

// The seed picks among the rules that have the shoot's name.
fn pick_rule(grammar: Grammar, shoot: Shoot, edit rng: random.Rng) -> read Rule {
  from grammar

  rules = grammar.rules_for(shoot.name)
  rules[rng.below(rules.size)]
}

// Returns how much more push it takes to open a branch this long. The crimp is uneven, so some
// stretches take more air than others, and the lead passes from branch to branch.
fn pick_effort(length: F64, edit rng: random.Rng) -> Pascals {
  toughness = 0.35 + 1.3 * rng.float()
  length * toughness * pascals_per_unit
}

// Adds a tip for a shoot, which springs from a parent with this end, heading, shrinkage and push.
fn Frost.sprout(
  edit self,
  shoot: Shoot,
  at: Point,
  heading: F64,
  inherited: Shrinkage,
  pascals: Pascals,
) {
  claim if are_waiting(old @tips.items(), @splits) and can_follow(@splits, at, pascals) {
    are_waiting(@tips.items(), @splits)
  }

  stray = F64(@grammar.wobble) * (2.0 * @rng.float() - 1.0)
  rule = pick_rule(@grammar, shoot, edit @rng)
  shrinkage = inherited.of_shoot(shoot.size, rule.length)
  length = shrinkage.shrunken_length()
  tip = Tip {
    at,
    heading: heading + F64(shoot.turn) + stray,
    length,
    pascals: pascals + pick_effort(length, edit @rng),
    rule,
    shrinkage,
  }

  @tips.push(tip, is_weaker)
}

fn Frost.add_roots(edit self) {
  proved require @splits.is_empty() and @tips.is_empty()
  claim are_waiting(@tips.items(), @splits)

  roots = @grammar.roots
  for index, root in roots {
    x = seal.width * (2 * index + 1) / (2 * roots.size)
    @sprout(root, Point { x, y: 0 }, 0.0, Shrinkage.unshrunk(), 0.0)
  }
}

// When every branch has stopped, the first root starts again where the seal is narrowest, and heads
// straight out. Nothing can be in its way there: that point is clear of the sides, and no branch
// that joins it is shorter than the clearance. So the splits reach the outer edge in the end.
fn Frost.start_again(edit self) {
  root = @grammar.roots[0]
  rule = pick_rule(@grammar, root, edit @rng)
  shrinkage = Shrinkage.unshrunk().of_shoot(root.size, rule.length)

  // Only the root itself is lengthened, and not its shoots.
  length = max(shrinkage.shrunken_length(), F64(shortest_restart))
  tip = Tip {
    at: seal.narrowest(@splits.map(split => split.branch)),
    heading: 0.0,
    length,
    pascals: (@splits.last()?.pascals else 0.0) + pick_effort(length, edit @rng),
    rule,
    shrinkage,
  }

  @tips.push(tip, is_weaker)
}

// Returns the splits in order, up to the first that touches the outer edge.
pub fn grow(grammar: Grammar, seed: Int) -> List<Split> {
  claim ends_in_a_breach(result)
  claim every at in 0..result.size { fits_in(result, at) }
  claim every at in 0..result.size { stands_clear(result, at) }

  // While the bag holds, there's room for a ruby that's long enough to see.
  claim every split in result {
    split.branch.to.y == seal.depth or split.branch.to.y <= seal.depth - 10
  }

  var frost = Frost { grammar, rng: random.stream(seed, 1), tips: Heap(), splits: [] }
  frost.add_roots()
  loop {
    invariant are_waiting(frost.tips.items(), frost.splits)
    invariant every split in frost.splits {
      split.branch.from.y < seal.depth and split.branch.to.y < seal.depth
    }

    invariant every at in 0..frost.splits.size { fits_in(frost.splits, at) }
    invariant every at in 0..frost.splits.size { stands_clear(frost.splits, at) }
    invariant every later in 0..frost.splits.size {
      every earlier in 0..later { frost.splits[earlier].pascals <= frost.splits[later].pascals }
    }

    tip = frost.tips.pop(is_weaker) else {
      frost.start_again()
      continue
    }

    branch = tip.branch() else continue
    if frost.splits.any(split => blocks(split.branch, branch)) { continue }
    frost.splits.push(Split { branch, pascals: tip.pascals })
    if branch.to.y == seal.depth { return frost.splits }
    for shoot in tip.rule.shoots {
      invariant are_waiting(frost.tips.items(), frost.splits)

      frost.sprout(shoot, branch.to, tip.heading, tip.shrinkage, tip.pascals)
    }
  }
}
