// What the page says about the world.
import ./herd { Census }
import ./world { World }

pub table Remark | words: Str {
  how_to_play    | "Brush one side of the crown to ripen its fruit."
  too_little     | "A few are tempted. Ripen more, to tempt them all."
  too_central    | "They're coming. Fruit far out on one side pulls hardest."
  too_stiff      | "They're coming, but this wood needs more spring to tip."
  tempted        | "They've smelled the fruit. Hold on."
  touchdown      | "The crown touches the earth, and the nearest step off."
  airborne       | "For a moment, every goat is the highest."
  returning      | "All on their feet, and none the wiser."
}

pub data News { census: Census, plumes: Size, remark: Remark }

pub fn of(world: World, spring: F32) -> News {
  census = world.herd.census()
  News { census, plumes: world.tipping.count, remark: remark_on(world, census, spring) }
}

fn remark_on(world: World, census: Census, spring: F32) -> Remark {
  if world.tipping.phase == :resting { return :touchdown }
  if world.tipping.phase == :whipping or census.in_air > 6000 { return :airborne }
  if not world.fruit.ripe.is_empty() { return remark_on_fruit(world, spring) }
  if world.tipping.count > 0 and census.on_ground > 4000 { :returning } else { :how_to_play }
}

fn remark_on_fruit(world: World, spring: F32) -> Remark {
  if world.fruit.temptation() < 0.7 { return :too_little }

  offset = world.fruit.ripe.sum(twig => world.wood.poses[twig].tip.x) / F32(world.fruit.ripe.size)
  if offset.abs() < 22 { :too_central } else if spring < 0.35 { :too_stiff } else { :tempted }
}
