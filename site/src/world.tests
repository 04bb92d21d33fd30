test "the herd fills the tree, and the top keeps passing from bough to bough" {
  var world = World(1), changes = 0
  for _ in 0..900 {
    top = world.tree.limbs[world.ambition.summit].bough
    world.step(Temper {}, 33_333)
    if world.tree.limbs[world.ambition.summit].bough != top { changes += 1 }
  }

  expect changes >= 4
  expect world.herd.census().in_tree > 17_000
}
