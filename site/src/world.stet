// The tree and its herd, and the order in which things happen to them. Nothing here draws.
import shading { Vec2, vec2 }
import ./ambition { Ambition, Outlook }
import ./dice { Dice }
import ./flight { Arc, Flight }
import ./fruit { Fruit, Stroke }
import ./goat { Goat, Perch, Place }
import ./ground
import ./growth
import ./herd { GoatId, Herd, PackedHerd, head_count }
import ./plumes { Plume, Plumes, Thread }
import ./stance { Stance }
import ./sunbeam { Sunbeam }
import ./timing { Step }
import ./tipping { Tipping }
import ./towers
import ./tree { Tree }
import ./wood { PackedWood, Wood }

part world/instant
part world/rules

// What a person can adjust. Each runs from 0 to 1.
pub data Temper { stubbornness: F32 = 0.5, spring: F32 = 0.5 }

// `unbent` is the wood in the shape that it grew in, and `inherited` is how many plumes the sky had
// when this herd came.
pub type World {
  pub readonly tree: Tree,
  pub readonly wood: Wood,
  pub readonly fruit: Fruit,
  pub readonly herd: Herd,
  pub readonly ambition: Ambition,
  pub readonly tipping: Tipping = Tipping(),
  pub readonly plumes: Plumes = Plumes(),
  pub readonly inherited: u32 = 0,
  pub readonly seconds: F64 = 0.0,
  unbent: Wood,
  sunbeam: Sunbeam = Sunbeam(),
  dice: Dice,
}
  // The crown never sinks through the earth.
  claim @wood.is_sound(@tree)
  // Nothing refers to a limb that isn't there.
  claim @herd.fits(@tree) and @fruit.fits(@tree) and @tree.has_twig(@ambition.summit)
  claim @unbent.poses.size == @tree.limbs.size
  // Back takes the tippings to an earlier moment, but not the finished plumes.
  claim @inherited <= @tipping.finished <= @plumes.finished
  // Every plume that this herd has added to the count has a dozen threads or more.
  claim every plume: u32 {
    if @inherited < plume <= @plume_count() { plumes.size_of(plume, @plumes.threads) >= 12 }
  }

pub fn World.new(seed: u32) -> World {
  tree = growth.grow(seed)
  (wood, fruit) = (Wood(tree), Fruit(tree))
  var dice = Dice(seed +% 1), ambition = Ambition(tree, wood, Dice(seed +% 2))
  var goats = List<Goat>()
  for id in 0..head_count {
    goal = ambition.choose(id, Outlook { tree, wood, fruit })
    place = first_place(id, goal, tree, edit dice)
    goats.push(Goat { place, goal, weight: 30 + dice.below(21), pace: 9 + dice.below(7) })
  }

  World { tree, wood, fruit, herd: Herd(goats), ambition, unbent: wood, dice }
}

// A fresh herd under the plumes of earlier visits, which are given oldest first.
pub fn World.under(seed: u32, kept: [Plume]) -> World {
  claim result.tipping.phase == :standing and result.tipping.finished == kept.size
  claim result.plumes.comes_from(kept) and result.plumes.finished == kept.size

  inherited = u32(kept.size)
  World { ..World(seed), tipping: Tipping(finished: inherited), plumes: Plumes.of(kept), inherited }
}

// The world opens with half of the herd still on its way in, and the rest strung out up the tree.
fn first_place(id: GoatId, goal: Perch, tree: Tree, edit dice: Dice) -> Place {
  proved require goal.limb < tree.limbs.size
  claim result is :trotting(_) or (result is :climbing(limb, _) and limb < tree.limbs.size)

  if ambition.is_short_sighted(id) { return :climbing(goal.limb, goal.along()) }
  if dice.roll() < 0.7 {
    return :trotting(ground.to_micrometers(dice.between(-170, 170)))
  }

  var limb = goal.limb
  for _ in 0..dice.below(50) { limb = tree.limbs[limb].parent else break }
  :climbing(limb, dice.roll())
}

// Whether it has gone back to before the end of a tipping that's over, and has yet to get there.
pub fn World.is_replaying(self) -> Bool { @tipping.finished < @plumes.finished }

// The finished plumes, and one that's being drawn for the first time.
pub fn World.plume_count(self) -> u32 {
  @plumes.finished + (if @tipping.has_plume() and not @is_replaying() { 1 } else { 0 })
}

pub fn World.stance_of(self, id: GoatId) -> Stance {
  claim never panics

  stance.of(id, @herd.goats[id], @tree, @wood)
}

pub fn World.top_goat(self) -> GoatId {
  var top: GoatId = 0
  for id in 1..head_count {
    if @stance_of(id).feet.y > @stance_of(top).feet.y { top = id }
  }

  top
}

// How far to either side of the trunk there's any wood, goat or thread, and how high.
pub fn World.reach(self) -> Vec2 {
  var reach = @plumes.reach()
  for pose in @wood.poses { reach = reach.max(pose.tip.abs()) }
  for id in 0..head_count { reach = reach.max(@stance_of(id).feet.abs()) }
  reach
}

pub fn World.brush(edit self, stroke: Stroke) {
  claim never panics
  claim identical(self, World { ..old self, fruit: @fruit, sunbeam: @sunbeam })

  @fruit.ripen(stroke, @tree, @wood)
  @sunbeam.put_off()
}

// Ripens the twigs that grew at the outer edge of the crown, wherever they've been bent to. `side`
// is -1 for the left and 1 for the right.
pub fn World.brush_edge(edit self, side: F32) {
  claim never panics
  claim identical(self, World { ..old self, fruit: @fruit, sunbeam: @sunbeam })

  @fruit.ripen(Stroke.down_edge(side), @tree, @unbent)
  @sunbeam.put_off()
}

pub fn World.step(edit self, temper: Temper, step: Step) {
  claim terminates
  claim never panics except [tipping.run_out_of_numbers]
  claim @shares_tree_with(old self)

  // Whatever else is going on, all that the wood does is bear the goats that now stand on it.
  claim identical(@wood, borne(old @wood, @tree, @herd, temper, step))
  claim @lets_goats_come_back(old self, step)
  claim @tipping.follows(old @tipping, old @wood)
  claim sky_follows(@plumes, old @plumes, @tipping)

  seconds = timing.to_seconds(step)
  @seconds += seconds
  @ambition.find_top(@tree, @wood, temper.stubbornness, seconds)
  outlook = Outlook { tree: @tree, wood: @wood, fruit: @fruit }
  @ambition.stir(edit @herd, outlook, temper.stubbornness, seconds)
  @herd.walk(@tree, step)
  @tipping.advance(@tree, @wood, seconds)
  thrown = shed_goats(edit @herd, @tipping, outlook, F32(@seconds), edit @dice)
  draw_plume(edit @plumes, edit @tipping, thrown)
  seat_goats(edit @herd, edit @ambition, outlook, edit @dice)
  loads = @herd.loads(@tree.limbs.size)
  @tend_fruit(loads, seconds)
  @wood.bear(@tree, loads, temper.spring, seconds)
}

// The one way into the sky. It's kept up with the tipping's own plume, except in a replay, when it
// has all of that already.
fn draw_plume(edit sky: Plumes, edit tipping: Tipping, thrown: [Thread]) {
  proved require tipping.finished <= sky.finished + 1
  proved require every thread in thrown {
    tipping.phase == :whipping and thread.plume == tipping.finished + 1
  }

  claim tipping.phase == old tipping.phase and tipping.finished == old tipping.finished
  claim identical(tipping.threads, old tipping.threads + thrown)
  claim sky_follows(sky, old sky, tipping)

  // No thread is lost, even one that had to wait for the dozenth.
  claim if tipping.has_plume() and tipping.finished == old sky.finished {
    every thread in (if old tipping.has_plume() { thrown } else { tipping.threads }) {
      thread.is_among(sky.threads)
    }
  }

  drawn = tipping.plume().size
  tipping.gather(thrown)
  if tipping.finished == sky.finished { sky.add(tipping.plume()[drawn..]) }
  if tipping.finished > sky.finished { sky.finish() }
}

fn World.tend_fruit(edit self, loads: [Int], seconds: F32) {
  proved require loads.size == @tree.limbs.size
  claim never panics

  @sunbeam.advance(seconds)
  if @sunbeam.stroke() is some(stroke) { @fruit.ripen(stroke, @tree, @unbent) }
  if @tipping.phase == :whipping { @fruit.shake_off() }
  @fruit.graze(loads, seconds)
}

// Returns the threads of the goats that a whip has thrown.
fn shed_goats(
  edit herd: Herd,
  tipping: Tipping,
  outlook: Outlook,
  now: F32,
  edit dice: Dice,
) -> List<Thread> {
  proved require herd.fits(outlook.tree) and outlook.wood.poses.size == outlook.tree.limbs.size
  claim never panics
  claim herd.fits(outlook.tree) and herd.only_climbers_differ_from(old herd)
  claim every thread in result {
    tipping.phase == :whipping and thread.plume == tipping.finished + 1
  }

  var threads = List<Thread>()
  if tipping.phase == :standing { return threads }

  // Finding a goat's feet is slow, so whole limbs are ruled out first.
  (tree, wood) = (outlook.tree, outlook.wood)
  is_shedding =
    List.filled_by(tree.limbs.size, limb => tipping.may_shed(tree.limbs[limb], wood.poses[limb]))
  for id in 0..head_count {
    limb = herd.goats[id].limb() else continue
    if not is_shedding[limb] or tipping.is_holding_on(id) { continue }
    from = stance.of(id, herd.goats[id], tree, wood).feet
    velocity = tipping.departure(id, from, wood.poses[limb].velocity, edit dice) else continue
    spin = i16((velocity.x * -6).to_int_clamped(-700, 700))
    thrown = Flight.new(id, Arc { from, velocity }, spin)
    herd.launch(id, thrown)
    if tipping.phase == :whipping
        and Thread.of(tipping.finished + 1, id, thrown, now) is some(thread) {
      threads.push(thread)
    }
  }

  threads
}

// A goat that finds its perch full tries another, unless it loses its footing in the scuffle.
fn seat_goats(edit herd: Herd, edit ambition: Ambition, outlook: Outlook, edit dice: Dice) {
  proved require herd.fits(outlook.tree) and ambition.fits(outlook)
  claim never panics
  claim herd.fits(outlook.tree) and herd.only_climbers_differ_from(old herd)
  claim ambition.summit == old ambition.summit

  for id in towers.stack(edit herd, outlook.tree) {
    invariant herd.fits(outlook.tree) and herd.only_climbers_differ_from(old herd)

    if dice.roll() < 0.15 {
      from = stance.of(id, herd.goats[id], outlook.tree, outlook.wood).feet
      velocity = vec2(from.x * 0.3 + dice.between(-8, 8), dice.between(4, 14))
      herd.launch(id, Flight.new(id, Arc { from, velocity }, 300))
    }

    herd.send(id, ambition.choose(id, outlook))
  }
}
