// How the tree bends. Each limb is hinged to its parent by a spring, and the goats that it carries
// pull on that hinge by their weight and their distance from it.
import shading { Vec2, direction, mix, smoothstep, sqrt, tanh, vec2 }
import ./tree { Limb, Tree }

// Where a limb is now. `bend` is in radians at its own hinge, and `turn` adds those of all the
// limbs below it. `squash` is the share of its length that it has lost.
// `velocity` is its tip's.
pub data Pose {
  base: Vec2 = Vec2.zero(),
  tip: Vec2 = Vec2.zero(),
  velocity: Vec2 = Vec2.zero(),
  bend: F32 = 0,
  bend_speed: F32 = 0,
  squash: F32 = 0,
  turn: F32 = 0,
  turn_speed: F32 = 0,
}

// How far a limb is from the shape that it grew in.
type Sag { bend: F32 = 0, squash: F32 = 0 }

pub type Wood { pub readonly poses: List<Pose> }

pub fn Wood.new(tree: Tree) -> Wood {
  claim result.is_sound(tree)

  var wood = Wood { poses: List.filled(tree.limbs.size, Pose {}) }
  wood.join_limbs(tree)
  if wood.first_astray() is not none { panic("the tree grew into the earth") }
  wood
}

// The wood is all in one piece, and the height of every tip is a number that's 0 or more.
pub spec fn Wood.is_sound(self, tree: Tree) -> Bool {
  are_joined(@poses, tree) and every pose in @poses { 0 <= pose.tip.y <= F32.max_value() }
}

// Each limb starts at its parent's tip, and only bends and squashes say where its own is.
spec fn are_joined(poses: [Pose], tree: Tree) -> Bool {
  poses.size == tree.limbs.size and every index, limb in tree.limbs {
    is_set_on(poses[index], if limb.parent is some(parent) { poses[parent] } else { Pose {} }, limb)
  }
}

spec fn is_set_on(pose: Pose, below: Pose, limb: Limb) -> Bool {
  span = direction(limb.angle + pose.turn) * (limb.length * (1 - pose.squash))
  identical(pose.turn, below.turn + pose.bend)
    and identical(pose.base, below.tip)
    and identical(pose.tip, below.tip + span)
}

// This is the only way that wood moves. `loads` has the kilograms on each limb, and `spring` runs
// from 0 for stiff wood to 1 for supple.
pub fn Wood.bear(edit self, tree: Tree, loads: [Int], spring: F32, seconds: F32) {
  proved require @is_sound(tree) and are_loads_of(tree, loads) and is_step(seconds)
  claim terminates
  claim never panics

  // No load puts any wood under the earth.
  claim @is_sound(tree)

  // Each limb is drawn toward the sag that its load gives it, and nowhere else.
  claim every limb, sag in (old self).sags(tree, loads, spring) {
    @poses[limb].is_drawn_toward(sag, (old @poses)[limb])
  }

  // A straight, still limb stays so unless it carries some weight.
  claim every index, limb in tree.limbs {
    if loads[index..limb.end].sum() == 0 and (old @poses)[index].is_at_rest() {
      @poses[index].is_at_rest()
    }
  }

  // The earth can only shorten a swing, and does nothing unless some wood would end up in it.
  spec free = swung(old self, tree, loads, spring, seconds)
  claim are_held_back(@poses, free.poses, (old @poses).map(pose => pose.sag()))
  claim if free.is_sound(tree) { identical(self, free) }

  spec start = @poses
  before = @poses.map(pose => pose.sag())
  @swing_freely(tree, loads, spring, seconds)
  for _ in 0..most_estimates {
    invariant are_joined(@poses, tree) and are_held_back(@poses, free.poses, before)
    invariant if free.is_sound(tree) { identical(self, free) }

    sunk = @deepest_in_earth() else break
    @stop_at_earth(tree, sunk, before)
  }

  @hold_out_of_earth(tree, before, proof_only(start))
  prove every limb, sag in (old self).sags(tree, loads, spring) {
    @poses[limb].is_drawn_toward(sag, start[limb])
  } by {
    held_back_is_still_drawn(@poses[limb], free.poses[limb], sag, start[limb])
  }
}

spec fn are_loads_of(tree: Tree, loads: [Int]) -> Bool {
  loads.size == tree.limbs.size
    and loads.sum() <= Int.max_value()
    and every load in loads { load >= 0 }
}

spec fn is_step(seconds: F32) -> Bool { 9e-7 <= seconds <= 0.035 }

fn swung(before: Wood, tree: Tree, loads: [Int], spring: F32, seconds: F32) -> Wood {
  proved require before.poses.size == tree.limbs.size
    and are_loads_of(tree, loads)
    and is_step(seconds)

  var wood = before
  wood.swing_freely(tree, loads, spring, seconds)
  wood
}

pub spec fn Pose.is_at_rest(self) -> Bool { @bend == 0 and @squash == 0 and @bend_speed == 0 }

// Whether a limb has moved as a spring does. One that's still at `rest` stays there. Otherwise it
// never gains speed away from `rest`, and only goes farther from it by the speed that it had.
spec fn Pose.is_drawn_toward(self, rest: Sag, was: Pose) -> Bool {
  (if was.is_at_rest() and rest.bend == 0 and rest.squash == 0 { @is_at_rest() })
    and if is_in_range(was, rest) {
      (if was.bend >= rest.bend {
        if was.bend_speed > 0 {
          @bend_speed <= was.bend_speed
        } else {
          @bend_speed <= rounding and @bend <= was.bend + rounding
        }
      })
        and (if was.bend <= rest.bend {
          if was.bend_speed < 0 {
            @bend_speed >= was.bend_speed
          } else {
            @bend_speed >= -rounding and @bend >= was.bend + -rounding
          }
        })
        and (if was.squash >= rest.squash { @squash <= was.squash })
        and (if was.squash <= rest.squash { @squash >= was.squash })
    }
}

// Whether a limb that was still, and a thousandth of a radian or more from `rest`, is now on its
// way.
spec fn Pose.sets_off_toward(self, rest: Sag, was: Pose) -> Bool {
  if is_in_range(was, rest) and was.bend_speed == 0 {
    (if was.bend - rest.bend >= 0.001 { @bend_speed < 0 })
      and (if rest.bend - was.bend >= 0.001 { @bend_speed > 0 })
  }
}

const rounding: F32 = 1e-30

// Proofs about rounding need limits. These are far beyond what play reaches.
spec fn is_in_range(pose: Pose, rest: Sag) -> Bool {
  -10 <= pose.bend <= 10
    and -10 <= rest.bend <= 10
    and -100 <= pose.bend_speed <= 100
    and -1 <= pose.squash <= 1
    and -1 <= rest.squash <= 1
}

// Whether each limb has made all, some or none of its `free` move from `before`.
spec fn are_held_back(poses: [Pose], free: [Pose], before: [Sag]) -> Bool {
  poses.size == free.size == before.size
    and every limb, pose in poses { pose.is_held_back(free[limb], before[limb]) }
}

spec fn Pose.is_held_back(self, free: Pose, before: Sag) -> Bool {
  opaque

  lies_between(@bend, before.bend, free.bend)
    and lies_between(@squash, before.squash, free.squash)
    and lies_between(@bend_speed, 0, free.bend_speed)
}

spec fn lies_between(x: F32, a: F32, b: F32) -> Bool {
  identical(x, a) or identical(x, b) or x == a or a <= x <= b or b <= x <= a
}

proof fn held_back_twice(last: Pose, first: Pose, free: Pose, before: Sag) {
  about last.is_held_back(first, before), first.is_held_back(free, before)

  require last.is_held_back(first, before) and first.is_held_back(free, before)

  claim last.is_held_back(free, before)
}

proof fn held_back_is_still_drawn(held: Pose, free: Pose, rest: Sag, was: Pose) {
  require held.is_held_back(free, was.sag()) and free.is_drawn_toward(rest, was)
  claim held.is_drawn_toward(rest, was)
}

// Moves each limb as if there were no earth.
fn Wood.swing_freely(edit self, tree: Tree, loads: [Int], spring: F32, seconds: F32) {
  proved require @poses.size == tree.limbs.size and are_loads_of(tree, loads) and is_step(seconds)
  claim terminates
  claim never panics
  claim are_joined(@poses, tree)
  claim every limb, sag in (old self).sags(tree, loads, spring) {
    @poses[limb].is_drawn_toward(sag, (old @poses)[limb])
      and @poses[limb].sets_off_toward(sag, (old @poses)[limb])
  }

  claim every index, limb in tree.limbs {
    if loads[index..limb.end].sum() == 0 and (old @poses)[index].is_at_rest() {
      @poses[index].is_at_rest()
    }
  }

  lean = @top_of_trunk(tree).turn.abs()
  for index, sag in @sags(tree, loads, spring) {
    edit pose = @poses[index]
    usual = swing_of(tree.limbs[index])
    is_straightening = (pose.bend - sag.bend) * pose.bend > 0
    swing = if tree.is_trunk(index) { trunk_swing(usual, lean, is_straightening) } else { usual }
    pose.swing_toward(sag, swing, seconds)
  }

  @join_limbs(tree)
}

fn Wood.deepest_in_earth(self) -> Size? {
  claim if result is some(limb) {
    limb < @poses.size and any pose in @poses { pose.tip.y < 0 }
  }

  var deepest = try @poses.find_where(pose => pose.tip.y < 0)
  for limb in deepest..@poses.size {
    if @height(limb) < @height(deepest) { deepest = limb }
  }

  deepest
}

// The earth stops wood this many meters up, so that rounding can't leave it underground.
const clearance: F32 = 0.01

// The earth gets this many tries in a step at stopping the wood just above it. In play it seldom
// needs more than two.
const most_estimates = 20

// Cuts short the swings that have just taken a limb into the earth. Only the limbs that carry it
// can have done that, and any of those that was lifting it goes on.
fn Wood.stop_at_earth(edit self, tree: Tree, sunk: Size, before: [Sag]) {
  proved require @poses.size == before.size == tree.limbs.size and sunk < @poses.size
  claim never panics
  claim are_joined(@poses, tree) and are_held_back(@poses, old @poses, before)

  tip = @poses[sunk].tip
  movers = tree.way_down(sunk).filter(limb => @poses[limb].sag() != before[limb])
  drops = movers.map(limb => max(@poses[limb].drop_of(tip, before[limb]), 0))
  (total, excess) = (drops.sum(), clearance - tip.y)
  share = if total > excess { 1 - excess / total } else { 0 }
  for k, limb in movers {
    invariant are_held_back(@poses, old @poses, before)

    // The drops are estimates. If they blame no limb, the earth stops them all.
    if drops[k] > 0 or total == 0 { @poses[limb].cut_short(before[limb], share) }
  }

  @join_limbs(tree)
}

// The first limb whose tip is in the earth, or has a height that isn't a number.
fn Wood.first_astray(self) -> Size? {
  @poses.find_where(pose => not (0 <= pose.tip.y <= F32.max_value()))
}

// If the estimates leave a tip astray, the limbs that carry it don't move at all in this step. That
// can't fail, since it puts the tip back where it was at the `start`.
fn Wood.hold_out_of_earth(edit self, tree: Tree, before: [Sag], start: ProofOnly<List<Pose>>) {
  proved require are_joined(@poses, tree) and Wood { poses: start }.is_sound(tree)
  proved require before.size == start.size
  proved require every limb, pose in start { identical(before[limb], pose.sag()) }
  claim terminates
  claim @is_sound(tree) and are_held_back(@poses, old @poses, before)
  claim if (old self).is_sound(tree) { identical(self, old self) }

  spec var is_free = List.filled(@poses.size, true)
  while @first_astray() is some(sunk) {
    invariant are_joined(@poses, tree) and is_free.size == @poses.size
    invariant every limb, pose in @poses { is_free[limb] or identical(pose.sag(), before[limb]) }
    decreases is_free.count(it => it)

    spec was_free = is_free
    prove any limb in 0..=sunk { tree.carries(limb, sunk) and is_free[limb] } by {
      tip_stays(@poses, start, tree, sunk, sunk)
    }

    for limb in 0..sunk + 1 {
      invariant @poses.size == tree.limbs.size and is_free.size == @poses.size
      invariant every other, pose in @poses {
        is_free[other] or identical(pose.sag(), before[other])
      }

      invariant is_free.count(it => it) <= was_free.count(it => it)
      invariant every other in limb..=sunk { is_free[other] == was_free[other] }
      invariant every other in 0..limb {
        if tree.carries(other, sunk) and was_free[other] {
          is_free.count(it => it) < was_free.count(it => it)
        }
      }

      if tree.carries(limb, sunk) {
        @poses[limb].go_back(before[limb])
        spec is_free[limb] = false
      }
    }

    @join_limbs(tree)
  }
}

// If none of the limbs that carry `top` has moved at its own hinge, none has moved at all.
proof fn tip_stays(now: [Pose], start: [Pose], tree: Tree, top: Size, limb: Size) {
  require are_joined(now, tree) and are_joined(start, tree)
  require limb < now.size and tree.carries(limb, top)
  decreases limb
  claim if every other in 0..=limb {
    if tree.carries(other, top) { identical(now[other].sag(), start[other].sag()) }
  } {
    identical(now[limb].tip, start[limb].tip) and identical(now[limb].turn, start[limb].turn)
  }

  if tree.limbs[limb].parent is some(parent) { tip_stays(now, start, tree, top, parent) }
}

fn Pose.sag(self) -> Sag { Sag { bend: @bend, squash: @squash } }

// About how far this limb has lowered a point that it carries, by moving from `before`.
fn Pose.drop_of(self, point: Vec2, before: Sag) -> F32 {
  full_rise = (@tip.y - @base.y) / (1 - @squash)
  (before.bend - @bend) * (point.x - @base.x) + (@squash - before.squash) * full_rise
}

// Keeps only a share of the move from `before`.
fn Pose.cut_short(edit self, before: Sag, share: F32) {
  claim @is_held_back(old self, before)

  @bend = part_way(before.bend, @bend, share)
  @squash = part_way(before.squash, @squash, share)
  @bend_speed = part_way(0, @bend_speed, share)
}

// Unlike `mix`, this can't be rounded past either end.
fn part_way(from: F32, to: F32, share: F32) -> F32 {
  claim lies_between(result, from, to)

  point = from + (to - from) * share
  if from <= point <= to or to <= point <= from { point } else { from }
}

fn Pose.go_back(edit self, before: Sag) {
  (@bend, @squash, @bend_speed) = (before.bend, before.squash, 0)
}

// Where each limb would come to rest under these loads.
fn Wood.sags(self, tree: Tree, loads: [Int], spring: F32) -> List<Sag> {
  proved require @poses.size == tree.limbs.size and are_loads_of(tree, loads)
  claim never panics

  // A limb that carries no weight has nothing to bend it.
  claim result.size == tree.limbs.size
  claim every index, limb in tree.limbs {
    if loads[index..limb.end].sum() == 0 { result[index].bend == 0 and result[index].squash == 0 }
  }

  moments = @moments(tree, loads)
  List.filled_by(tree.limbs.size, index => {
    weight = loads[index..tree.limbs[index].end].sum()
    if weight == 0 { return Sag {} }

    overhang = moments[index] / F32(weight) - @poses[index].base.x
    sag_under(F32(weight), overhang, tree.limbs[index], tree.is_trunk(index), spring)
  })
}

// For each limb, the sum of each weight that it carries times that weight's x.
fn Wood.moments(self, tree: Tree, loads: [Int]) -> List<F32> {
  var moments = List.filled(loads.size, F32(0))
  for index, pose in reverse @poses {
    moments[index] += F32(loads[index]) * (pose.base.x + pose.tip.x) / 2
    if tree.limbs[index].parent is some(parent) { moments[parent] += moments[index] }
  }

  moments
}

// What each twig end would bear if the herd were spread evenly, in kilograms.
const fair_share: F32 = 1200

// `overhang` is how far the center of the weight is to the right of the hinge.
fn sag_under(weight: F32, overhang: F32, limb: Limb, is_trunk: Bool, spring: F32) -> Sag {
  // Both are scaled to the branch, so 1 is a fair share of goats at the far end of a level one.
  reach = 2.2 * sqrt(F32(limb.tips))
  burden = weight / (F32(limb.tips) * fair_share) * mix(0.35, 1.65, spring)
  leverage = overhang / reach
  if is_trunk {
    return Sag { bend: -limb.length / reach * trunk_curve(burden * leverage) }
  }

  // Argan wood is crooked, so even an upright bough bows under a crowd, and its kinks close up.
  uprightness = max(limb.angle.sin(), 0)
  suppleness = mix(0.38, 0.15, smoothstep(60, 250, F32(limb.tips)))
  curve = suppleness * tanh(burden * (leverage * 0.16 + limb.crook * uprightness * 0.26))
  Sag { bend: -limb.length / reach * curve, squash: 0.4 * uprightness * tanh(burden * 0.3) }
}

// The trunk hardly minds an ordinary crowd, but gives way once the herd is all on one side.
fn trunk_curve(strain: F32) -> F32 {
  mix(3.2, 11, smoothstep(0.22, 0.55, strain.abs())) * tanh(strain * 0.6)
}

// How a limb gets to where its load puts it. `rate` is in radians a second, and a `damping` of 1 is
// just enough to prevent any overshoot.
type Swing { rate: F32, damping: F32 }

spec fn Swing.is_steady(self) -> Bool { 1 <= @rate <= 7 and 0.2 <= @damping <= 0.9 }

// Thick wood is slow and steady, and twigs quiver.
fn swing_of(limb: Limb) -> Swing {
  claim 1.4 <= result.rate <= 6.1 and 0.24 <= result.damping <= 0.81

  bulk = smoothstep(0, 4, limb.tip_radius)
  Swing { rate: mix(6, 1.5, bulk), damping: mix(0.25, 0.8, bulk) }
}

// A trunk that leans far over is quick, like a drawn bow. It snaps back when its load lightens, and
// until then it keeps the crown pressed to the earth as the lowest boughs empty and lift.
fn trunk_swing(usual: Swing, lean: F32, is_straightening: Bool) -> Swing {
  claim if 1.4 <= usual.rate <= 6.1 and 0.24 <= usual.damping <= 0.81 { result.is_steady() }

  if not is_straightening {
    return Swing { ..usual, rate: mix(usual.rate, 4, smoothstep(0.38, 0.52, lean)) }
  }

  snap = smoothstep(0.12, 0.3, lean)
  Swing { rate: mix(usual.rate, 4, snap), damping: mix(usual.damping, 0.3, snap) }
}

fn Pose.swing_toward(edit self, rest: Sag, swing: Swing, seconds: F32) {
  proved require swing.is_steady() and is_step(seconds)
  claim @is_drawn_toward(rest, old self) and @sets_off_toward(rest, old self)

  Swing { rate, damping } = swing
  @bend_speed += ((rest.bend - @bend) * rate - @bend_speed * 2 * damping) * rate * seconds
  @bend += @bend_speed * seconds
  @squash += (rest.squash - @squash) * rate * 0.4 * seconds
}

// Sets each limb on the tip of its parent.
fn Wood.join_limbs(edit self, tree: Tree) {
  proved require @poses.size == tree.limbs.size
  claim are_joined(@poses, tree)
  claim every index, pose in old @poses {
    identical(@poses[index].sag(), pose.sag())
      and identical(@poses[index].bend_speed, pose.bend_speed)
  }

  for index, limb in tree.limbs {
    below = if limb.parent is some(parent) { @poses[parent] } else { Pose {} }
    edit pose = @poses[index]
    pose.turn = below.turn + pose.bend
    pose.turn_speed = below.turn_speed + pose.bend_speed
    span = direction(limb.angle + pose.turn) * (limb.length * (1 - pose.squash))
    pose.base = below.tip
    pose.tip = below.tip + span
    pose.velocity = below.velocity + vec2(-span.y, span.x) * pose.turn_speed
  }
}

pub fn Wood.height(self, limb: Size) -> F32 { @poses[limb].tip.y }

// Its `turn` is how far the whole crown leans to the left.
pub fn Wood.top_of_trunk(self, tree: Tree) -> read Pose {
  var limb = 0
  while limb + 1 < tree.limbs.size and tree.is_trunk(limb + 1) { limb += 1 }
  @poses[limb]
}

pub fn Wood.touches_earth(self) -> Bool { @poses.any(pose => pose.tip.y < 5 * clearance) }

pub fn Wood.highest_of(self, limbs: [Size]) -> Size {
  limbs.max_by(limb => @height(limb)) else panic("there are no limbs to choose from")
}

pub fn Wood.lowest_of(self, limbs: [Size]) -> Size {
  limbs.min_by(limb => @height(limb)) else panic("there are no limbs to choose from")
}
