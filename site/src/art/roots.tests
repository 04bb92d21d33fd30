import ../growth
import ../wood { Wood }

test "every root starts inside the trunk and ends under the earth, however the tree leans" (
  seed: u32,
  choice: u8,
) {
  set_time_limit(5m)
  tree = growth.grow(seed)
  var wood = Wood(tree), loads = List.filled(tree.limbs.size, 0)
  for twig in tree.boughs[Int(choice) % tree.boughs.size] { loads[twig] = 4000 }
  for _ in 0..30 { wood.bear(tree, loads, 1, 0.034) }
  expect tree.is_trunk(collar)

  (limb, pose) = (tree.limbs[collar], wood.poses[collar])
  trunk = Stick {
    base: pose.base,
    tip: pose.tip,
    base_radius: limb.base_radius,
    tip_radius: limb.tip_radius,
  }

  for root in all {
    expect (root.heart(0, trunk).0 - pose.tip).length() + root.girth < limb.tip_radius
    expect root.heart(1, trunk).1 < -root.girth / 2
  }
}
