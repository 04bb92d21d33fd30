// What the herd wants, and the course of one tipping. The world's other tests are in world/.
import ./playing { crown_height, frame, left, play_for, play_to, right, world_at }
import ./world/weighing { ids_aboard, is_held_down, wood_after }

test "left alone, the herd chases the top from bough to bough, until the sun tips the tree" {
  set_time_limit(2m)
  var world = World(1), changes = 0
  for _ in 0..900 {
    top = world.tree.limbs[world.ambition.summit].bough
    world.step(Temper {}, frame)
    if world.tree.limbs[world.ambition.summit].bough != top { changes += 1 }
  }

  expect changes >= 4
  expect world.herd.census().in_tree > 17_000
  expect world.plume_count() == 0

  play_for(edit world, 20s)
  expect world.plume_count() == 1
}

test "ripe fruit draws most of the herd out along its side" {
  set_time_limit(2m)
  side = each(left, right)
  var world = World(1)
  world.brush_edge(side)
  play_for(edit world, 5s)
  expect world.herd.goats.count(goat => world.wood.poses[goat.goal.limb].tip.x * side > 15) > 15_000
}

test "the same fruit doesn't tip stiff wood" {
  set_time_limit(2m)
  var world = World(1)
  world.brush_edge(right)
  play_for(edit world, 30s, temper: Temper { spring: 0 })
  expect world.plume_count() == 0
}

// Lets the sun make its next sweep, while nothing else moves.
fn wait_for_sun(edit world: World) {
  no_loads = List.filled(world.tree.limbs.size, 0)
  while world.sunbeam.stroke() is none { world.sunbeam.advance(0.1) }
  while world.sunbeam.stroke() is not none { world.tend_fruit(no_loads, 0.03) }
}

fn ripe_twigs(world: World) -> List<Size> {
  world.tree.twigs.filter(twig => world.fruit.clusters[twig].crop > 0)
}

test "the left arrow and the sun ripen the left of a crown that leans to the right" {
  set_time_limit(2m)
  var world = world_at(:brink)
  world.fruit.shake_off()
  if each(true, false) { world.brush_edge(left) } else { wait_for_sun(edit world) }
  expect ripe_twigs(world).size > 250
}

test "however a tree is bent, an arrow or the sun ripens the twigs that grew at that edge" (
  seed: u32,
  bough: u8,
  kilograms: u8,
) {
  set_time_limit(5m)
  upright = World(seed)
  var bent = copy upright, loads = List.filled(upright.tree.limbs.size, 0)
  for twig in upright.tree.boughs[Int(bough) % upright.tree.boughs.size] {
    loads[twig] = 4000 - Int(kilograms) * 15
  }

  bent.wood = wood_after(upright, loads, 1s, spring: 1)

  // The sun takes the left first, and then the right.
  for turn, side in [left, right, left, right] {
    bent.fruit.shake_off()
    if turn < 2 { wait_for_sun(edit bent) } else { bent.brush_edge(side) }
    ripe = Set.of(ripe_twigs(bent))
    expect ripe.size > 250
    for twig in upright.tree.twigs {
      at = upright.wood.poses[twig].tip
      if at.x * side < 20 { expect not ripe.has(twig) }
      if 35 < at.x * side < 45 and 35 < at.y < 60 { expect ripe.has(twig) }
    }
  }
}

test "a laden crown touches down, the nearest step off, and the rest are thrown and come back" {
  set_time_limit(4m)
  (seed, side) = each((u32(1), right), (u32(2), left))
  var world = world_at(:touchdown, seed: seed, side: side)
  touch = world.wood.poses[world.wood.lowest_of(world.tree.twigs)].tip
  expect 0 <= touch.y < 0.1 and touch.x * side > 20

  lowest = List
    .filled_by(herd.head_count, id => id)
    .filter(id => world.herd.goats[id].place is :perched(_, _) and world.stance_of(id).feet.y < 5)
  play_to(edit world, :whip)
  expect lowest.size > 20 and lowest.all(id => world.herd.goats[id].limb() is none)
  expect world.herd.census().in_tree > 9000

  play_for(edit world, 1s)
  expect world.herd.goats.count(
    goat => goat.place is :flying(flight) and flight.arc.velocity.x * side < 0
  ) > 8000
  expect world.fruit.ripe.is_empty()
  expect world.plumes.threads.size > 300
  for thread in world.plumes.threads[..20] {
    expect world.herd.goats.any(
      goat => goat.place is :flying(flight) and flight.arc == thread.strand.arc
    )
  }

  play_for(edit world, 25s)
  expect world.plume_count() == 1
  expect world.herd.census().in_tree > 17_000
  expect world.wood.height(world.wood.lowest_of(world.tree.twigs)) > 15
}

test "the tree doesn't rise under a load that would hold it down, and it throws 8,000 goats" {
  set_time_limit(5m)
  var world = world_at(:touchdown, seed: each(1, 2, 3, 42), side: each(left, right))
  expect world.seconds < 8.0 + 20.0 and is_held_down(world)

  play_to(edit world, :whip)
  expect not is_held_down(world)

  aboard = ids_aboard(world)
  play_for(edit world, 1s)
  expect crown_height(world.wood, world.tree) > 25
  expect aboard.count(
    id => world.herd.goats[id].place is :flying(flight) and flight.arc.at(2).y > 60
  ) >= 8000

  play_for(edit world, 5s)
  expect world.tipping.phase == :standing and world.plume_count() == 1
  expect world.plumes.threads.size > 200 and world.plumes.threads.all(thread => thread.plume == 1)
}

test "each goat that steps off is nearer to the earth than all that stay" {
  set_time_limit(2m)
  down = world_at(:touchdown)
  var world = copy down
  for _ in 0..20 {
    aboard = ids_aboard(world)
    world.tipping.advance(world.tree, world.wood, 0.1)
    outlook = Outlook { tree: down.tree, wood: down.wood, fruit: down.fruit }
    _ = shed_goats(edit world.herd, world.tipping, outlook, 0, edit world.dice)
    gone = aboard.filter(id => world.herd.goats[id].limb() is none)
    highest = gone.map(id => down.stance_of(id).feet.y).max() else panic("none stepped off")
    expect ids_aboard(world).all(id => down.stance_of(id).feet.y > highest)
  }
}
