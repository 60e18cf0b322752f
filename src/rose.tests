test "the tree reaches every chip, and stays inside the rose" (seed: Int) {
  var rng = random.new(seed)
  chips = scatter(edit rng)
  limbs = limbs_to(chips, spot(0.0, 200.0))
  expect chips.size > 80 and chips.all(chip => limbs.any(limb => limb.to == chip))
  expect limbs[1..].all(limb => limbs.any(parent => parent.to == limb.from))
  expect limbs.all(limb => limb.to.length() < field - 20.0)
}

test "the rose has no ruby to compete with the sliver" {
  expect not enthroned().svg.text().contains("ruby")
  expect not golden_tree(1).svg.text().contains("ruby")
}
