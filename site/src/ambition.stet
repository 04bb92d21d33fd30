// What the goats want, which is to stand higher than the others.
import shading { Vec2, mix }
import ./dice { Dice }
import ./fruit { Fruit }
import ./goat { Perch, spots_on_a_limb }
import ./herd { GoatId, Herd, head_count }
import ./tree { Tree }
import ./wood { Wood }

// What a goat sees when it looks about.
pub data Outlook { tree: read Tree, wood: read Wood, fruit: read Fruit }

// `summit` is the highest twig of the top bough, and `beacon` glides after it. The goats take turns
// at looking up to see where it is, and `looks_due` carries the fraction of a turn from one step to
// the next.
pub type Ambition {
  pub readonly summit: Size,
  pub readonly beacon: Vec2,
  denial: F32 = 0,
  next_to_look: GoatId = 0,
  looks_due: F32 = 0,
  dice: Dice,
}

// Whether the summit, the wood and the fruit all belong to this tree.
pub spec fn Ambition.fits(self, outlook: Outlook) -> Bool {
  outlook.tree.has_twig(@summit)
    and outlook.wood.poses.size == outlook.tree.limbs.size
    and outlook.fruit.fits(outlook.tree)
}

pub fn Ambition.new(tree: Tree, wood: Wood, dice: Dice) -> Ambition {
  proved require wood.poses.size == tree.limbs.size
  claim tree.has_twig(result.summit)

  summit = wood.highest_of(tree.twigs)
  Ambition { summit, beacon: wood.poses[summit].tip, dice }
}

// When another bough has become the highest, a stubborn herd denies it for a while. That gives the
// goats time to arrive, and to weigh their bough right down.
pub fn Ambition.find_top(edit self, tree: Tree, wood: Wood, stubbornness: F32, seconds: F32) {
  proved require wood.poses.size == tree.limbs.size and tree.has_twig(@summit)
  claim never panics
  claim tree.has_twig(@summit)

  holder = wood.highest_of(tree.bough_of(@summit))
  rival = wood.highest_of(tree.twigs)
  @denial = if rival == holder { 0 } else { @denial + seconds }
  patience = mix(0.5, 12, stubbornness * stubbornness)
  (@summit, @denial) = if @denial > patience { (rival, 0) } else { (holder, @denial) }
  @beacon = @beacon.mix(wood.poses[@summit].tip, 5 * seconds)
}

// The more stubborn the goats are, from 0 to 1, the longer each goes without looking up.
pub fn Ambition.stir(
  edit self,
  edit herd: Herd,
  outlook: Outlook,
  stubbornness: F32,
  seconds: F32,
) {
  proved require @fits(outlook) and herd.fits(outlook.tree)
  claim never panics
  claim @summit == old @summit and herd.fits(outlook.tree)
  claim herd.only_climbers_differ_from(old herd)
  claim every id, goat in old herd.goats {
    herd.goats[id].pace == goat.pace and herd.goats[id].limb() == goat.limb()
  }

  @looks_due += F32(head_count) * seconds / mix(1, 7, stubbornness * stubbornness)
  looks = @looks_due.to_int_clamped(0, head_count)
  @looks_due -= F32(looks)
  for _ in 0..looks {
    id = @next_to_look
    if @is_restless(id, herd.goats[id].goal, outlook) { herd.send(id, @choose(id, outlook)) }
    @next_to_look = (id + 1) % head_count
  }
}

fn Ambition.is_restless(edit self, id: GoatId, goal: Perch, outlook: Outlook) -> Bool {
  if outlook.fruit.clusters[goal.limb].crop > 0 {
    return @dice.roll() > outlook.fruit.temptation() * 1.1
  }

  if is_short_sighted(id) {
    return @dice.roll() < 0.04 + outlook.fruit.temptation() * 0.15
  }

  if @dice.roll() < outlook.fruit.temptation() { return true }
  outlook.tree.limbs[goal.limb].bough != outlook.tree.limbs[@summit].bough
}

// Where this goat will go next.
pub fn Ambition.choose(edit self, id: GoatId, outlook: Outlook) -> Perch {
  proved require @fits(outlook)
  claim never panics
  claim @summit == old @summit and result.limb < outlook.tree.limbs.size

  limb = if not outlook.fruit.ripe.is_empty() and @dice.roll() < outlook.fruit.temptation() {
    @dice.pick(outlook.fruit.ripe)
  } else if is_short_sighted(id) {
    @dice.pick(outlook.tree.twigs)
  } else {
    top = outlook.tree.bough_of(@summit)
    outlook.wood.highest_of([@dice.pick(top), @dice.pick(top), @dice.pick(outlook.tree.twigs)])
  }

  Perch { limb, spot: @dice.below(spots_on_a_limb) }
}

// One goat in four takes any twig for the top, and is slow to learn better. They bead the whole
// crown.
pub fn is_short_sighted(id: GoatId) -> Bool { id % 4 == 0 }
