// The wood answers only to the goats that stand on it.
import shading { vec2 }
import ../fruit { Stroke }
import ../playing { crown_height, frame, left, right, world_at }
import ../timing
import ../wood { Wood }
import ../world { Temper, World }
import ./weighing { loads_of, wood_after }

test "if every goat stays where it is, the crown stays down" {
  set_time_limit(2m)
  world = world_at(:touchdown)
  loads = loads_of(world)
  var wood = copy world.wood
  for _ in 0..400 {
    wood.bear(world.tree, loads, 0.5, 0.025)
    expect 0 <= crown_height(wood, world.tree) < 0.1
  }
}

test "if every goat leaves, the crown rises at once and settles into the shape that it grew in" {
  set_time_limit(2m)
  world = world_at(:touchdown)
  no_loads = List.filled(world.tree.limbs.size, 0)
  expect crown_height(wood_after(world, no_loads, 25ms), world.tree)
    > crown_height(world.wood, world.tree)
  expect crown_height(wood_after(world, no_loads, 250ms), world.tree) > 5

  grown = Wood(world.tree)
  for limb, pose in wood_after(world, no_loads, 20s).poses {
    expect (pose.tip - grown.poses[limb].tip).length() < 0.01
  }
}

test "while the crown is down, a limb that has lost its goats goes on moving" {
  set_time_limit(2m)
  var world = world_at(:touchdown), emptied = 0
  laden = loads_of(world)
  for _ in 0..15 { world.step(Temper {}, frame) }
  before = copy world.wood
  for _ in 0..3 { world.step(Temper {}, frame) }
  expect world.tipping.phase == :resting

  loads = loads_of(world)
  for index, limb in world.tree.limbs {
    is_emptied = laden[index..limb.end].sum() > 0 and loads[index..limb.end].sum() == 0
    if is_emptied and before.poses[index..limb.end].all(pose => pose.tip.y > 0.5) {
      expect world.wood.poses[index].bend != before.poses[index].bend
      emptied += 1
    }
  }

  expect emptied > 10
}

test "a bough that's emptied while the crown is down straightens without waiting for the whip" {
  set_time_limit(2m)
  world = world_at(:touchdown)
  laden = loads_of(world)
  clear = world.tree.boughs.filter(twigs => twigs.all(twig => world.wood.height(twig) > 5))
  expect clear.size > 3

  for bough in clear {
    var loads = copy laden
    for twig in bough { loads[twig] = 0 }
    emptied = wood_after(world, loads, 200ms)
    expect crown_height(emptied, world.tree) < 3
    expect bough.sum(twig => emptied.poses[twig].bend.abs())
      < bough.sum(twig => world.wood.poses[twig].bend.abs()) * 0.7
  }
}

test "goats that are still on the low side slow the whip" {
  set_time_limit(2m)
  var world = world_at(:whip)
  laden = wood_after(world, loads_of(world), 250ms)
  empty = wood_after(world, List.filled(world.tree.limbs.size, 0), 250ms)
  expect crown_height(world.wood, world.tree) < crown_height(laden, world.tree)
  expect crown_height(laden, world.tree) < crown_height(empty, world.tree) - 2
}

test "in the roughest play, the wood answers only to its goats and stays out of the earth" {
  set_time_limit(10m)
  (seed, stubbornness) = each((u32(0), F32(0)), (u32.max_value(), F32(1)))
  var world = World(seed)
  for step in 0..1500 {
    // The brush never rests, even in the middle of a tipping.
    side = if step < 900 { right } else { left }
    world.brush(Stroke { from: vec2(side * 45, 0), to: vec2(side * 45, 70), radius: 20 })
    var expected = copy world.wood
    world.step(Temper { stubbornness, spring: 1 }, timing.longest_step)
    expect world.wood.poses.all(pose => 0 <= pose.tip.y < 100 and pose.tip.x.abs() < 100)
    if step % 10 == 0 or world.tipping.phase != :standing {
      expected.bear(world.tree, loads_of(world), 1, timing.to_seconds(timing.longest_step))
      expect world.wood == expected
    }
  }

  expect world.plume_count() >= 2
}
