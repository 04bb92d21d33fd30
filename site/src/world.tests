test "the herd fills the tree, and the top keeps passing from bough to bough" {
  var world = World(1), changes = 0
  for _ in 0..900 {
    top = world.tree.limbs[world.ambition.summit].bough
    world.step(Temper {}, 33_333)
    if world.tree.limbs[world.ambition.summit].bough != top { changes += 1 }
  }

  expect changes >= 4
  expect world.herd.census().in_tree > 17_000
}

test "ripe fruit draws most of the herd out along its side" {
  set_time_limit(2m)
  side = each(F32(-1), F32(1))
  var world = World(1)
  world.brush(Stroke { from: vec2(side * 32, 60), to: vec2(side * 40, 40), radius: 12 })
  for _ in 0..150 { world.step(Temper {}, 33_333) }
  expect world.herd.goats.count(goat => world.wood.poses[goat.goal.limb].tip.x * side > 15) > 15_000
}
