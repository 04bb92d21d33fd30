// The tree and its herd, and the order in which things happen to them. Nothing here draws.
import shading { Vec2, vec2 }
import ./ambition { Ambition, Outlook }
import ./dice { Dice }
import ./flight { Arc, Flight, Step }
import ./fruit { Fruit, Stroke }
import ./goat { Goat, Perch, Place }
import ./ground
import ./growth
import ./herd { GoatId, Herd, PackedHerd, head_count }
import ./plumes { Plume, Plumes, Thread }
import ./stance { Stance }
import ./sunbeam { Sunbeam }
import ./tipping { Tipping }
import ./towers
import ./tree { Tree }
import ./wood { PackedWood, Wood }

part world/instant

// What a person can adjust. Each runs from 0 to 1.
pub data Temper { stubbornness: F32 = 0.5, spring: F32 = 0.5 }

// `unbent` is the wood in the shape that it grew in, and `inherited` is how many plumes the sky had
// when this herd came. `settled` is how many were finished when the world last went back.
pub type World {
  pub readonly tree: Tree,
  pub readonly wood: Wood,
  pub readonly fruit: Fruit,
  pub readonly herd: Herd,
  pub readonly ambition: Ambition,
  pub readonly tipping: Tipping = Tipping(),
  pub readonly plumes: Plumes = Plumes(),
  pub readonly inherited: u32 = 0,
  pub readonly seconds: F64 = 0.0,
  pub readonly settled: u32 = 0,
  unbent: Wood,
  sunbeam: Sunbeam = Sunbeam(),
  dice: Dice,
}
  // The crown never sinks through the earth.
  claim @wood.is_sound(@tree)
  // Nothing refers to a limb that isn't there.
  claim @herd.fits(@tree) and @fruit.fits(@tree) and @tree.has_twig(@ambition.summit)
  claim @unbent.poses.size == @tree.limbs.size
  claim @inherited <= @tipping.finished()
  // Every plume that this herd has added to the count has a dozen threads or more.
  claim every plume: u32 {
    if @inherited < plume <= max(@tipping.count, @settled) {
      plumes.size_of(plume, @plumes.threads) >= 12
    }
  }

pub fn World.new(seed: u32) -> World {
  tree = growth.grow(seed)
  (wood, fruit) = (Wood(tree), Fruit(tree))
  var dice = Dice(seed +% 1), ambition = Ambition(tree, wood, Dice(seed +% 2))
  var goats = List<Goat>()
  for id in 0..head_count {
    goal = ambition.choose(id, Outlook { tree, wood, fruit })
    place = first_place(id, goal, tree, edit dice)
    goats.push(Goat { place, goal, weight: 30 + dice.below(21), pace: 9 + dice.below(7) })
  }

  World { tree, wood, fruit, herd: Herd(goats), ambition, unbent: wood, dice }
}

// A fresh herd under the plumes of earlier visits, which are given oldest first.
pub fn World.under(seed: u32, kept: [Plume]) -> World {
  claim result.tipping.phase == :standing and result.tipping.count == kept.size
  claim result.plumes.comes_from(kept)

  inherited = u32(kept.size)
  World { ..World(seed), tipping: Tipping(count: inherited), plumes: Plumes.of(kept), inherited }
}

// The world opens with half of the herd still on its way in, and the rest strung out up the tree.
fn first_place(id: GoatId, goal: Perch, tree: Tree, edit dice: Dice) -> Place {
  proved require goal.limb < tree.limbs.size
  claim result is :trotting(_) or (result is :climbing(limb, _) and limb < tree.limbs.size)

  if ambition.is_short_sighted(id) { return :climbing(goal.limb, goal.along()) }
  if dice.roll() < 0.7 {
    return :trotting(ground.to_micrometers(dice.between(-170, 170)))
  }

  var limb = goal.limb
  for _ in 0..dice.below(50) { limb = tree.limbs[limb].parent else break }
  :climbing(limb, dice.roll())
}

// After going back, the sky may have plumes that the tree has yet to tip for again.
pub fn World.plume_count(self) -> u32 { max(@tipping.count, @settled) }

pub fn World.finished_plumes(self) -> u32 { max(@tipping.finished(), @settled) }

// Whether it has gone back to before the end of a tipping that's over, and has yet to get there.
pub fn World.is_replaying(self) -> Bool { @tipping.finished() < @settled }

pub fn World.stance_of(self, id: GoatId) -> Stance {
  claim never panics

  stance.of(id, @herd.goats[id], @tree, @wood)
}

pub fn World.top_goat(self) -> GoatId {
  var top: GoatId = 0
  for id in 1..head_count {
    if @stance_of(id).feet.y > @stance_of(top).feet.y { top = id }
  }

  top
}

// How far to either side of the trunk there's any wood, goat or thread, and how high.
pub fn World.reach(self) -> Vec2 {
  var reach = @plumes.reach()
  for pose in @wood.poses { reach = reach.max(pose.tip.abs()) }
  for id in 0..head_count { reach = reach.max(@stance_of(id).feet.abs()) }
  reach
}

pub fn World.brush(edit self, stroke: Stroke) {
  claim never panics
  claim identical(self, World { ..old self, fruit: @fruit, sunbeam: @sunbeam })

  @fruit.ripen(stroke, @tree, @wood)
  @sunbeam.put_off()
}

// Ripens the twigs that grew at the outer edge of the crown, wherever they've been bent to. `side`
// is -1 for the left and 1 for the right.
pub fn World.brush_edge(edit self, side: F32) {
  claim never panics
  claim identical(self, World { ..old self, fruit: @fruit, sunbeam: @sunbeam })

  @fruit.ripen(Stroke.down_edge(side), @tree, @unbent)
  @sunbeam.put_off()
}

pub fn World.step(edit self, temper: Temper, step: Step) {
  claim terminates
  claim never panics except [tipping.run_out_of_numbers]
  claim @shares_tree_with(old self)

  // Whatever else is going on, all that the wood does is bear the goats that now stand on it.
  claim identical(@wood, borne(old @wood, @tree, @herd, temper, step))

  // A straight, still limb isn't bent unless some goat stands on it, or on wood that it carries.
  claim every limb, pose in old @wood.poses {
    is_unladen = every goat in @herd.goats {
      if goat.limb() is some(under) { not @tree.carries(limb, under) }
    }

    if is_unladen and pose.is_at_rest() { @wood.poses[limb].is_at_rest() }
  }

  // A goat in the air or on the ground takes exactly one step, and is left alone until it's in the
  // tree. None gets from there to the ground without a whole flight.
  claim every id, before in old @herd.goats {
    (next, now) = (before.next_place(@tree, step), @herd.goats[id].place)
    if next is :flying(_) | :trotting(_) {
      identical(now, next)
    } else {
      now.is_in_tree_or_leaving()
    }
  }

  // Each touchdown begins one tipping. Threads are only added in its whip, and only to its own
  // plume. No plume ever goes.
  claim @tipping.follows(old @tipping, old @wood)
  claim @plumes.keeps_all_of(old @plumes)
  claim every plume: u32 {
    if plumes.size_of(plume, @plumes.threads) > plumes.size_of(plume, old @plumes.threads) {
      @tipping.phase == :whipping and plume == @tipping.count
    }
  }

  // Once its whip is over, a thread never moves or changes.
  claim every thread in @plumes.threads {
    thread.is_among(old @plumes.threads)
      or (@tipping.phase == :whipping and thread.plume == @tipping.count)
  }

  // Each tipping is over just once, when the tree stands again. Then its plume, if it has one, is
  // the newest, and no later whip draws on it or on any before it.
  claim if old @tipping.is_drawing() and @tipping.phase == :standing {
    @tipping.finished() == old @tipping.finished() + 1 and @tipping.finished() == @tipping.count
  } else {
    @tipping.finished() == old @tipping.finished()
  }

  claim identical(@plumes, old @plumes) or @tipping.count > @tipping.finished()

  // The sky doesn't change at all, even by thinning, for a whip that's too gentle to be counted.
  claim @tipping.is_drawing() or identical(@plumes, old @plumes)

  // A tipping that's played again draws nothing on the plume that it has already left.
  claim @settled == old @settled
  claim if @tipping.count <= @settled { identical(@plumes, old @plumes) }

  seconds = flight.to_seconds(step)
  @seconds += seconds
  @ambition.find_top(@tree, @wood, temper.stubbornness, seconds)
  outlook = Outlook { tree: @tree, wood: @wood, fruit: @fruit }
  @ambition.stir(edit @herd, outlook, temper.stubbornness, seconds)
  @herd.walk(@tree, step)
  @tipping.advance(@tree, @wood, seconds)
  threads = shed_goats(edit @herd, @tipping, outlook, F32(@seconds), edit @dice)
  if @tipping.phase == :whipping {
    drawn = @tipping.gather(threads)
    if @tipping.is_drawing() and @tipping.count > @settled { @plumes.add(@tipping.count, drawn) }
  }

  seat_goats(edit @herd, edit @ambition, outlook, edit @dice)
  loads = @herd.loads(@tree.limbs.size)
  @tend_fruit(loads, seconds)
  @wood.bear(@tree, loads, temper.spring, seconds)
}

fn borne(before: Wood, tree: Tree, herd: Herd, temper: Temper, step: Step) -> Wood {
  proved require before.is_sound(tree) and herd.fits(tree)

  var wood = before
  wood.bear(tree, herd.loads(tree.limbs.size), temper.spring, flight.to_seconds(step))
  wood
}

fn World.tend_fruit(edit self, loads: [Int], seconds: F32) {
  proved require loads.size == @tree.limbs.size
  claim never panics

  @sunbeam.advance(seconds)
  if @sunbeam.stroke() is some(stroke) { @fruit.ripen(stroke, @tree, @unbent) }
  if @tipping.phase == :whipping { @fruit.shake_off() }
  @fruit.graze(loads, seconds)
}

// Returns the threads of the goats that a whip has thrown.
fn shed_goats(
  edit herd: Herd,
  tipping: Tipping,
  outlook: Outlook,
  now: F32,
  edit dice: Dice,
) -> List<Thread> {
  proved require herd.fits(outlook.tree) and outlook.wood.poses.size == outlook.tree.limbs.size
  claim never panics
  claim herd.fits(outlook.tree) and herd.only_climbers_differ_from(old herd)
  claim every thread in result { thread.plume == tipping.touchdowns }

  var threads = List<Thread>()
  if tipping.phase == :standing { return threads }

  // Finding a goat's feet is slow, so whole limbs are ruled out first.
  (tree, wood) = (outlook.tree, outlook.wood)
  is_shedding =
    List.filled_by(tree.limbs.size, limb => tipping.may_shed(tree.limbs[limb], wood.poses[limb]))
  for id in 0..head_count {
    limb = herd.goats[id].limb() else continue
    if not is_shedding[limb] or tipping.is_holding_on(id) { continue }
    from = stance.of(id, herd.goats[id], tree, wood).feet
    velocity = tipping.departure(id, from, wood.poses[limb].velocity, edit dice) else continue
    spin = i16((velocity.x * -6).to_int_clamped(-700, 700))
    thrown = Flight.new(id, Arc { from, velocity }, spin)
    herd.launch(id, thrown)
    if tipping.phase == :whipping
        and Thread.of(tipping.touchdowns, id, thrown, now) is some(thread) {
      threads.push(thread)
    }
  }

  threads
}

// A goat that finds its perch full tries another, unless it loses its footing in the scuffle.
fn seat_goats(edit herd: Herd, edit ambition: Ambition, outlook: Outlook, edit dice: Dice) {
  proved require herd.fits(outlook.tree) and ambition.fits(outlook)
  claim never panics
  claim herd.fits(outlook.tree) and herd.only_climbers_differ_from(old herd)
  claim ambition.summit == old ambition.summit

  for id in towers.stack(edit herd, outlook.tree) {
    invariant herd.fits(outlook.tree) and herd.only_climbers_differ_from(old herd)

    if dice.roll() < 0.15 {
      from = stance.of(id, herd.goats[id], outlook.tree, outlook.wood).feet
      velocity = vec2(from.x * 0.3 + dice.between(-8, 8), dice.between(4, 14))
      herd.launch(id, Flight.new(id, Arc { from, velocity }, 300))
    }

    herd.send(id, ambition.choose(id, outlook))
  }
}
