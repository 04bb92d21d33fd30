test "the same seed grows the same tree, and another seed grows another" {
  expect grow(7) == grow(7)
  expect grow(7) != grow(8)
}

test "every seed grows one trunk, several boughs and many twigs" (seed: u32) {
  tree = grow(seed)
  expect tree.limbs.count(limb => limb.parent is none) == 1
  expect 6 <= tree.boughs.size <= 14
  expect tree.boughs.all(twigs => twigs.size > 40)
  expect tree.boughs.sum(twigs => twigs.size) == tree.twigs.size
}

test "a limb carries just those limbs whose parents lead down to it" (seed: u32, choice: u16) {
  tree = grow(seed)
  twig = tree.twigs[Int(choice) % tree.twigs.size]
  var way_down: List<Size> = [twig], here = twig
  while tree.limbs[here].parent is some(parent) {
    expect tree.toward(parent, twig) == here
    way_down.push(parent)
    here = parent
  }

  expect tree.way_down(twig) == way_down
  for limb in 0..tree.limbs.size { expect tree.carries(limb, twig) == way_down.has(limb) }
}
