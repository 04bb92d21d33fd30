// Helpers that weigh a world's goats afresh, and see what its wood would do under them.
import ../herd { GoatId }
import ../wood { Wood }
import ../world { World }

pub fn ids_aboard(world: World) -> List<GoatId> {
  List
    .filled_by(herd.head_count, id => GoatId(id))
    .filter(id => world.herd.goats[id].limb() is not none)
}

pub fn loads_of(world: World) -> List<Int> {
  var loads = List.filled(world.tree.limbs.size, 0)
  for goat in world.herd.goats {
    if goat.place is :climbing(limb, _) | :perched(limb, _) { loads[limb] += goat.weight }
  }

  loads
}

// What the wood would come to if these loads stayed on it.
pub fn wood_after(world: World, loads: [Int], time: Duration, spring: F32 = 0.5) -> Wood {
  var wood = world.wood
  for _ in 0..time.ms() / 25 { wood.bear(world.tree, loads, spring, 0.025) }
  wood
}

pub fn is_held_down(world: World, spring: F32 = 0.5) -> Bool {
  wood_after(world, loads_of(world), 10s, spring: spring).touches_earth()
}
