// How the tree bends. Each limb is hinged to its parent by a spring, and the goats that it carries
// pull on that hinge by their weight and their distance from it.
import shading { Vec2, direction, mix, smoothstep, sqrt, tanh, vec2 }
import ./tree { Limb, Tree }

part wood/earth
part wood/packed
part wood/swing

// Where a limb is now. `bend` is in radians at its own hinge, and `turn` adds those of all the
// limbs below it. `squash` is the share of its length that it has lost.
// `velocity` is its tip's.
pub data Pose {
  base: Vec2 = Vec2.zero(),
  tip: Vec2 = Vec2.zero(),
  velocity: Vec2 = Vec2.zero(),
  bend: F32 = 0,
  bend_speed: F32 = 0,
  squash: F32 = 0,
  turn: F32 = 0,
  turn_speed: F32 = 0,
}

// How far a limb is from the shape that it grew in.
type Sag { bend: F32 = 0, squash: F32 = 0 }

fn Pose.sag(self) -> Sag { Sag { bend: @bend, squash: @squash } }

pub type Wood { pub readonly poses: List<Pose> }

pub fn Wood.new(tree: Tree) -> Wood {
  claim result.is_sound(tree)

  var wood = Wood { poses: List.filled(tree.limbs.size, Pose {}) }
  wood.join_limbs(tree)
  if wood.first_astray() is not none { panic("the tree grew into the earth") }
  wood
}

// The wood is all in one piece, and the height of every tip is a number that's 0 or more.
pub spec fn Wood.is_sound(self, tree: Tree) -> Bool {
  are_joined(@poses, tree) and every pose in @poses { 0 <= pose.tip.y <= F32.max_value() }
}

// Each limb starts at its parent's tip, and only bends and squashes say where its own is.
spec fn are_joined(poses: [Pose], tree: Tree) -> Bool {
  poses.size == tree.limbs.size and every index, limb in tree.limbs {
    is_set_on(poses[index], if limb.parent is some(parent) { poses[parent] } else { Pose {} }, limb)
  }
}

spec fn is_set_on(pose: Pose, below: Pose, limb: Limb) -> Bool {
  span = direction(limb.angle + pose.turn) * (limb.length * (1 - pose.squash))
  identical(pose.turn, below.turn + pose.bend)
    and identical(pose.base, below.tip)
    and identical(pose.tip, below.tip + span)
}

// This is the only way that wood moves. `loads` has the kilograms on each limb, and `spring` runs
// from 0 for stiff wood to 1 for supple.
pub fn Wood.bear(edit self, tree: Tree, loads: [Int], spring: F32, seconds: F32) {
  proved require @is_sound(tree) and are_loads_of(tree, loads) and is_step(seconds)
  claim terminates
  claim never panics

  // No load puts any wood under the earth.
  claim @is_sound(tree)

  // Each limb is drawn toward the sag that its load gives it, and nowhere else.
  claim every limb, sag in (old self).sags(tree, loads, spring) {
    @poses[limb].is_drawn_toward(sag, (old @poses)[limb])
  }

  // A straight, still limb stays so unless it carries some weight.
  claim every index, limb in tree.limbs {
    if loads[index..limb.end].sum() == 0 and (old @poses)[index].is_at_rest() {
      @poses[index].is_at_rest()
    }
  }

  // The earth can only shorten a swing, and does nothing unless some wood would end up in it.
  spec free = swung(old self, tree, loads, spring, seconds)
  claim are_held_back(@poses, free.poses, (old @poses).map(pose => pose.sag()))
  claim if free.is_sound(tree) { identical(self, free) }

  spec start = @poses
  before = @poses.map(pose => pose.sag())
  @swing_freely(tree, loads, spring, seconds)
  for _ in 0..most_estimates {
    invariant are_joined(@poses, tree) and are_held_back(@poses, free.poses, before)
    invariant if free.is_sound(tree) { identical(self, free) }

    sunk = @deepest_in_earth() else break
    @stop_at_earth(tree, sunk, before)
  }

  @hold_out_of_earth(tree, before, proof_only(start))
  prove every limb, sag in (old self).sags(tree, loads, spring) {
    @poses[limb].is_drawn_toward(sag, start[limb])
  } by {
    held_back_is_still_drawn(@poses[limb], free.poses[limb], sag, start[limb])
  }
}

spec fn are_loads_of(tree: Tree, loads: [Int]) -> Bool {
  loads.size == tree.limbs.size
    and loads.sum() <= Int.max_value()
    and every load in loads { load >= 0 }
}

fn swung(before: Wood, tree: Tree, loads: [Int], spring: F32, seconds: F32) -> Wood {
  proved require before.poses.size == tree.limbs.size
    and are_loads_of(tree, loads)
    and is_step(seconds)

  var wood = before
  wood.swing_freely(tree, loads, spring, seconds)
  wood
}

// Moves each limb as if there were no earth.
fn Wood.swing_freely(edit self, tree: Tree, loads: [Int], spring: F32, seconds: F32) {
  proved require @poses.size == tree.limbs.size and are_loads_of(tree, loads) and is_step(seconds)
  claim terminates
  claim never panics
  claim are_joined(@poses, tree)
  claim every limb, sag in (old self).sags(tree, loads, spring) {
    @poses[limb].is_drawn_toward(sag, (old @poses)[limb])
      and @poses[limb].sets_off_toward(sag, (old @poses)[limb])
  }

  claim every index, limb in tree.limbs {
    if loads[index..limb.end].sum() == 0 and (old @poses)[index].is_at_rest() {
      @poses[index].is_at_rest()
    }
  }

  lean = @top_of_trunk(tree).turn.abs()
  for index, sag in @sags(tree, loads, spring) {
    edit pose = @poses[index]
    usual = swing_of(tree.limbs[index])
    is_straightening = (pose.bend - sag.bend) * pose.bend > 0
    swing = if tree.is_trunk(index) { trunk_swing(usual, lean, is_straightening) } else { usual }
    pose.swing_toward(sag, swing, seconds)
  }

  @join_limbs(tree)
}

// Where each limb would come to rest under these loads.
fn Wood.sags(self, tree: Tree, loads: [Int], spring: F32) -> List<Sag> {
  proved require @poses.size == tree.limbs.size and are_loads_of(tree, loads)
  claim never panics

  // A limb that carries no weight has nothing to bend it.
  claim result.size == tree.limbs.size
  claim every index, limb in tree.limbs {
    if loads[index..limb.end].sum() == 0 { result[index].bend == 0 and result[index].squash == 0 }
  }

  moments = @moments(tree, loads)
  List.filled_by(tree.limbs.size, index => {
    weight = loads[index..tree.limbs[index].end].sum()
    if weight == 0 { return Sag {} }

    overhang = moments[index] / F32(weight) - @poses[index].base.x
    sag_under(F32(weight), overhang, tree.limbs[index], tree.is_trunk(index), spring)
  })
}

// For each limb, the sum of each weight that it carries times that weight's x.
fn Wood.moments(self, tree: Tree, loads: [Int]) -> List<F32> {
  var moments = List.filled(loads.size, F32(0))
  for index, pose in reverse @poses {
    moments[index] += F32(loads[index]) * (pose.base.x + pose.tip.x) / 2
    if tree.limbs[index].parent is some(parent) { moments[parent] += moments[index] }
  }

  moments
}

// What each twig end would bear if the herd were spread evenly, in kilograms.
const fair_share: F32 = 1200

// `overhang` is how far the center of the weight is to the right of the hinge.
fn sag_under(weight: F32, overhang: F32, limb: Limb, is_trunk: Bool, spring: F32) -> Sag {
  // Both are scaled to the branch, so 1 is a fair share of goats at the far end of a level one.
  reach = 2.2 * sqrt(F32(limb.tips))
  burden = weight / (F32(limb.tips) * fair_share) * mix(0.35, 1.65, spring)
  leverage = overhang / reach
  if is_trunk {
    return Sag { bend: -limb.length / reach * trunk_curve(burden * leverage) }
  }

  // Argan wood is crooked, so even an upright bough bows under a crowd, and its kinks close up.
  uprightness = max(limb.angle.sin(), 0)
  suppleness = mix(0.38, 0.15, smoothstep(60, 250, F32(limb.tips)))
  curve = suppleness * tanh(burden * (leverage * 0.16 + limb.crook * uprightness * 0.26))
  Sag { bend: -limb.length / reach * curve, squash: 0.4 * uprightness * tanh(burden * 0.3) }
}

// The trunk hardly minds an ordinary crowd, but gives way once the herd is all on one side.
fn trunk_curve(strain: F32) -> F32 {
  mix(3.2, 11, smoothstep(0.22, 0.55, strain.abs())) * tanh(strain * 0.6)
}

// Sets each limb on the tip of its parent.
fn Wood.join_limbs(edit self, tree: Tree) {
  proved require @poses.size == tree.limbs.size
  claim are_joined(@poses, tree)
  claim every index, pose in old @poses {
    identical(@poses[index].sag(), pose.sag())
      and identical(@poses[index].bend_speed, pose.bend_speed)
  }

  for index, limb in tree.limbs {
    below = if limb.parent is some(parent) { @poses[parent] } else { Pose {} }
    edit pose = @poses[index]
    pose.turn = below.turn + pose.bend
    pose.turn_speed = below.turn_speed + pose.bend_speed
    span = direction(limb.angle + pose.turn) * (limb.length * (1 - pose.squash))
    pose.base = below.tip
    pose.tip = below.tip + span
    pose.velocity = below.velocity + vec2(-span.y, span.x) * pose.turn_speed
  }
}

pub fn Wood.height(self, limb: Size) -> F32 { @poses[limb].tip.y }

// Its `turn` is how far the whole crown leans to the left.
pub fn Wood.top_of_trunk(self, tree: Tree) -> read Pose {
  var limb = 0
  while limb + 1 < tree.limbs.size and tree.is_trunk(limb + 1) { limb += 1 }
  @poses[limb]
}

spec fn Wood.has_choice_of(self, limbs: [Size]) -> Bool {
  limbs.size > 0 and every limb in limbs { limb < @poses.size }
}

pub fn Wood.highest_of(self, limbs: [Size]) -> Size {
  proved require @has_choice_of(limbs)
  claim never panics
  claim limbs.has(result)

  limbs.max_by(limb => @height(limb)) else panic("there are no limbs to choose from")
}

pub fn Wood.lowest_of(self, limbs: [Size]) -> Size {
  proved require @has_choice_of(limbs)
  claim never panics
  claim limbs.has(result)

  limbs.min_by(limb => @height(limb)) else panic("there are no limbs to choose from")
}
