// What the page says about the world.
import ./herd { Census }
import ./world { World }

pub table Remark | words: Str {
  how_to_play    | "Brush one side of the crown to ripen its fruit."
  too_little     | "A few are tempted. Ripen more, to tempt them all."
  too_central    | "They're coming. Fruit far out on one side pulls hardest."
  too_stiff      | "They're coming, but this wood needs more spring to tip."
  tempted        | "They've smelled the fruit. Hold on."
  stalled        | "It isn't tipping. Try more spring, or fruit farther out."
  touchdown      | "The crown touches the earth, and the nearest step off."
  airborne       | "For a moment, every goat is the highest."
  returning      | "All on their feet, and none the wiser."
  replay         | "Replaying that tipping. The sliders and brush wait."
}

pub data News { census: Census, plumes: Size, remark: Remark }

// How long "Hold on." may stand, in seconds of the world's time.
const patience = 15.0

// Follows one world. `tempted_since` is when it began to say "Hold on.", if nothing has come of
// that.
pub type Reporter { tempted_since: F64? = none }

pub fn Reporter.new() -> Reporter { Reporter {} }

pub fn Reporter.news_of(edit self, world: World, spring: F32) -> News {
  census = world.herd.census()
  var remark = remark_on(world, census, spring)

  // Back may have put the clock before it began.
  began = min(@tempted_since else world.seconds, world.seconds)
  @tempted_since = if remark == :tempted { began } else { none }
  if @tempted_since is some(since) and world.seconds - since >= patience { remark = :stalled }
  News { census, plumes: world.plume_count(), remark }
}

fn remark_on(world: World, census: Census, spring: F32) -> Remark {
  if world.is_replaying() { return :replay }
  if world.tipping.phase == :resting { return :touchdown }
  if world.tipping.phase == :whipping or census.in_air > 6000 { return :airborne }
  if not world.fruit.ripe.is_empty() { return remark_on_fruit(world, spring) }

  has_tipped = world.tipping.finished > world.inherited
  if has_tipped and census.on_ground > 4000 { :returning } else { :how_to_play }
}

fn remark_on_fruit(world: World, spring: F32) -> Remark {
  if world.fruit.temptation() < 0.7 { return :too_little }

  offset = world.fruit.ripe.sum(twig => world.wood.poses[twig].tip.x) / F32(world.fruit.ripe.size)
  if offset.abs() < 22 { :too_central } else if spring < 0.35 { :too_stiff } else { :tempted }
}
