import ./growth

fn loads_on(tree: Tree, twigs: [Size], kilograms: Int) -> List<Int> {
  var loads = List.filled(tree.limbs.size, 0)
  for twig in twigs { loads[twig] = kilograms }
  loads
}

// The twigs that grew more than `edge` meters out, where `side` is -1 for left and 1 for right.
fn twigs_beyond(tree: Tree, side: F32, edge: F32) -> List<Size> {
  wood = Wood(tree)
  tree.twigs.filter(twig => wood.poses[twig].tip.x * side > edge)
}

fn settled(tree: Tree, loads: [Int], spring: F32 = 0.5) -> Wood {
  var wood = Wood(tree)
  for _ in 0..200 { wood.bear(tree, loads, spring, 0.03) }
  wood
}

fn top_bough(wood: Wood, tree: Tree) -> Size {
  tree.limbs[wood.highest_of(tree.twigs)].bough else panic("a twig is on a bough")
}

test "an empty tree stands quite still, with its crown well clear of the ground" (seed: u32) {
  tree = growth.grow(seed)
  var wood = Wood(tree)
  for _ in 0..5 { wood.bear(tree, loads_on(tree, [], 0), 1, 0.03) }
  expect wood == Wood(tree)
  expect wood.height(wood.lowest_of(tree.twigs)) > 25
  expect 70 < wood.height(wood.highest_of(tree.twigs)) < 86
}

test "the top bough sinks under a crowd, and another becomes the top" {
  tree = growth.grow(each(1, 2, 3, 4))
  top = top_bough(Wood(tree), tree)
  expect top_bough(settled(tree, loads_on(tree, tree.boughs[top], 480)), tree) != top
}

test "one load bends the limbs that carry it, and no others" {
  tree = growth.grow(1)
  twig = tree.twigs[each(40, 700, 1300)]
  wood = settled(tree, loads_on(tree, [twig], 400))
  for index, pose in wood.poses { expect (pose.bend != 0) == tree.carries(index, twig) }
  expect wood.height(twig) < Wood(tree).height(twig)
}

test "supple wood sinks further than stiff, and comes back when the goats leave" {
  tree = growth.grow(1)
  (twig, loads) = (tree.boughs[0][50], loads_on(tree, tree.boughs[0], 400))
  var supple = settled(tree, loads, spring: 1)
  expect supple.height(twig) < settled(tree, loads, spring: 0).height(twig) - 2

  for _ in 0..300 { supple.bear(tree, loads_on(tree, [], 0), 1, 0.03) }
  expect supple.height(twig).is_near(Wood(tree).height(twig), 0.01)
}

// A crowd stands on each twig that's beyond `edge` on one side, for some steps.
data Crowd { is_left: Bool, edge: u8, kilograms: u16, spring: u8, steps: u8 }

test "whatever crowds come and go, the wood stays out of the earth" (
  seed: u32,
  crowds: [Crowd; 3],
) {
  set_time_limit(5m)
  tree = growth.grow(seed)
  var wood = Wood(tree)
  for crowd in crowds {
    twigs = twigs_beyond(tree, if crowd.is_left { -1 } else { 1 }, F32(crowd.edge % 45))
    loads = loads_on(tree, twigs, 3000 - Int(crowd.kilograms % 3001))
    for _ in 0..60 - crowd.steps % 60 {
      wood.bear(tree, loads, 1 - F32(crowd.spring) / 255, 0.034)
      expect wood.poses.all(pose => pose.tip.y >= 0)
    }

    // This is well within the range that the claims about a swing cover.
    expect wood.poses.all(
      pose => pose.bend.abs() < 1 and pose.bend_speed.abs() < 10 and pose.squash.abs() < 0.5
    )
    expect wood.sags(tree, loads, 1).all(sag => sag.bend.abs() < 1 and sag.squash.abs() < 0.5)
  }
}

test "the earth stops just the limbs that carry wood into it, and the rest settle under their loads" {
  set_time_limit(2m)
  tree = growth.grow(each(1, 2))
  loads = loads_on(tree, twigs_beyond(tree, each(F32(-1), F32(1)), 20), 1500)
  var wood = settled(tree, loads, spring: 1)
  for _ in 0..400 { wood.bear(tree, loads, 1, 0.03) }
  touching = tree.twigs.filter(twig => wood.height(twig) < 0.05)
  expect not touching.is_empty()

  for limb, sag in wood.sags(tree, loads, 1) {
    if touching.any(twig => tree.carries(limb, twig)) { continue }
    expect wood.poses[limb].bend.is_near(sag.bend, 0.001)
    expect wood.poses[limb].squash.is_near(sag.squash, 0.001)
  }
}

test "the earth doesn't bend an empty limb that's lowered onto it" {
  tree = growth.grow(1)
  inner = twigs_beyond(tree, 1, 20).filter(twig => tree.limbs[twig].tips > 2)
  wood = settled(tree, loads_on(tree, inner, 5000), spring: 1)
  expect wood.touches_earth() and tree.limbs[wood.lowest_of(tree.twigs)].tips <= 2
  for index, limb in tree.limbs {
    if limb.tips <= 2 { expect wood.poses[index].sag() == Sag {} }
  }
}

test "with no estimates at all, the earth still holds up the limbs that carry wood into it" {
  set_time_limit(2m)
  tree = growth.grow(1)
  loads = loads_on(tree, twigs_beyond(tree, 1, 20), 1500)
  start = settled(tree, loads, spring: 1)
  var free = copy start
  for _ in 0..3 { free.swing_freely(tree, loads, 1, 0.03) }
  expect free.poses.any(pose => pose.tip.y < 0)

  var held = copy free
  held.hold_out_of_earth(tree, start.poses.map(pose => pose.sag()), proof_only(start.poses))
  expect held.poses.all(pose => pose.tip.y >= 0)
  for index, limb in tree.limbs {
    has_sunk = free.poses[index..limb.end].any(pose => pose.tip.y < 0)
    if not has_sunk { expect held.poses[index].sag() == free.poses[index].sag() }
  }
}

test "a spring that isn't a number can't make a tip's height one" {
  tree = growth.grow(1)
  wood = settled(tree, loads_on(tree, [tree.twigs[40]], 400), spring: F32.nan())
  expect wood.poses.all(pose => 0 <= pose.tip.y < 100)
}

test "wherever a crowd stands, it lowers the wood under it" (seed: u32, choice: u16, spring: u8) {
  set_time_limit(2m)
  tree = growth.grow(seed)
  twig = tree.twigs[Int(choice) % tree.twigs.size]
  wood = settled(tree, loads_on(tree, [twig], 400), spring: F32(spring) / 255)
  expect wood.height(twig) < Wood(tree).height(twig)
}

test "packed wood unpacks as itself, in the middle of a swing" {
  tree = growth.grow(1)
  var wood = Wood(tree)
  for _ in 0..20 {
    wood.bear(tree, loads_on(tree, twigs_beyond(tree, 1, 20), 900), 0.5, 0.03)
  }

  expect wood != Wood(tree) and wood.pack().unpack() == wood
}
