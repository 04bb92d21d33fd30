// How the earth stops the wood that swings into it.
part of wood

// The earth stops wood this many meters up, so that rounding can't leave it underground.
const clearance: F32 = 0.01

pub fn Wood.touches_earth(self) -> Bool {
  // Wood that the earth has stopped counts, and wood that's a hand's breadth up doesn't.
  claim if any pose in @poses { pose.tip.y <= 0.02 } { result }
  claim if every pose in @poses { pose.tip.y >= 0.1 } { not result }

  @poses.any(pose => pose.tip.y < 5 * clearance)
}

// The earth gets this many tries in a step at stopping the wood just above it. In play it seldom
// needs more than two.
const most_estimates = 20

fn Wood.deepest_in_earth(self) -> Size? {
  claim if result is some(limb) {
    limb < @poses.size and any pose in @poses { pose.tip.y < 0 }
  }

  var deepest = try @poses.find_where(pose => pose.tip.y < 0)
  for limb in deepest..@poses.size {
    if @height(limb) < @height(deepest) { deepest = limb }
  }

  deepest
}

// Cuts short the swings that have just taken a limb into the earth. Only the limbs that carry it
// can have done that, and any of those that was lifting it goes on.
fn Wood.stop_at_earth(edit self, tree: Tree, sunk: Size, before: [Sag]) {
  proved require @poses.size == before.size == tree.limbs.size and sunk < @poses.size
  claim never panics
  claim are_joined(@poses, tree) and are_held_back(@poses, old @poses, before)

  tip = @poses[sunk].tip
  movers = tree.way_down(sunk).filter(limb => @poses[limb].sag() != before[limb])
  drops = movers.map(limb => max(@poses[limb].drop_of(tip, before[limb]), 0))
  (total, excess) = (drops.sum(), clearance - tip.y)
  share = if total > excess { 1 - excess / total } else { 0 }
  for k, limb in movers {
    // The drops are estimates. If they blame no limb, the earth stops them all.
    if drops[k] > 0 or total == 0 { @poses[limb].cut_short(before[limb], share) }
  }

  @join_limbs(tree)
}

// About how far this limb has lowered a point that it carries, by moving from `before`.
fn Pose.drop_of(self, point: Vec2, before: Sag) -> F32 {
  full_rise = (@tip.y - @base.y) / (1 - @squash)
  (before.bend - @bend) * (point.x - @base.x) + (@squash - before.squash) * full_rise
}

// Keeps only a share of the move from `before`.
fn Pose.cut_short(edit self, before: Sag, share: F32) {
  claim @is_held_back(old self, before)

  @bend = part_way(before.bend, @bend, share)
  @squash = part_way(before.squash, @squash, share)
  @bend_speed = part_way(0, @bend_speed, share)
}

// Unlike `mix`, this can't be rounded past either end.
fn part_way(from: F32, to: F32, share: F32) -> F32 {
  claim lies_between(result, from, to)

  point = from + (to - from) * share
  if from <= point <= to or to <= point <= from { point } else { from }
}

// The first limb whose tip is in the earth, or has a height that isn't a number.
fn Wood.first_astray(self) -> Size? {
  @poses.find_where(pose => not (0 <= pose.tip.y <= F32.max_value()))
}

// If the estimates leave a tip astray, the limbs that carry it don't move at all in this step. That
// can't fail, since it puts the tip back where it was at the `start`.
fn Wood.hold_out_of_earth(edit self, tree: Tree, before: [Sag], start: ProofOnly<List<Pose>>) {
  proved require are_joined(@poses, tree) and Wood { poses: start }.is_sound(tree)
  proved require before.size == start.size
  proved require every limb, pose in start { identical(before[limb], pose.sag()) }
  claim terminates
  claim @is_sound(tree) and are_held_back(@poses, old @poses, before)
  claim if (old self).is_sound(tree) { identical(self, old self) }

  // The loop ends because each round holds at least one limb that was still free.
  spec var is_free = List.filled(@poses.size, true)
  while @first_astray() is some(sunk) {
    invariant are_joined(@poses, tree) and is_free.size == @poses.size
    invariant every limb, pose in @poses { is_free[limb] or identical(pose.sag(), before[limb]) }
    decreases is_free.count(it => it)

    spec was_free = is_free
    prove any limb in 0..=sunk { tree.carries(limb, sunk) and is_free[limb] } by {
      tip_stays(@poses, start, tree, sunk, sunk)
    }

    for limb in 0..sunk + 1 {
      invariant every other, pose in @poses {
        is_free[other] or identical(pose.sag(), before[other])
      }

      invariant is_free.count(it => it) <= was_free.count(it => it)
      invariant every other in 0..limb {
        if tree.carries(other, sunk) and was_free[other] {
          is_free.count(it => it) < was_free.count(it => it)
        }
      }

      if tree.carries(limb, sunk) {
        @poses[limb].go_back(before[limb])
        spec is_free[limb] = false
      }
    }

    @join_limbs(tree)
  }
}

fn Pose.go_back(edit self, before: Sag) {
  (@bend, @squash, @bend_speed) = (before.bend, before.squash, 0)
}

// Whether each limb has made all, some or none of its `free` move from `before`.
spec fn are_held_back(poses: [Pose], free: [Pose], before: [Sag]) -> Bool {
  poses.size == free.size == before.size
    and every limb, pose in poses { pose.is_held_back(free[limb], before[limb]) }
}

spec fn Pose.is_held_back(self, free: Pose, before: Sag) -> Bool {
  opaque

  lies_between(@bend, before.bend, free.bend)
    and lies_between(@squash, before.squash, free.squash)
    and lies_between(@bend_speed, 0, free.bend_speed)
}

spec fn lies_between(x: F32, a: F32, b: F32) -> Bool {
  identical(x, a) or identical(x, b) or x == a or a <= x <= b or b <= x <= a
}

proof fn held_back_twice(last: Pose, first: Pose, free: Pose, before: Sag) {
  about last.is_held_back(first, before), first.is_held_back(free, before)

  require last.is_held_back(first, before) and first.is_held_back(free, before)

  claim last.is_held_back(free, before)
}

proof fn held_back_is_still_drawn(held: Pose, free: Pose, rest: Sag, was: Pose) {
  require held.is_held_back(free, was.sag()) and free.is_drawn_toward(rest, was)
  claim held.is_drawn_toward(rest, was)
}

// If none of the limbs that carry `top` has moved at its own hinge, none has moved at all.
proof fn tip_stays(now: [Pose], start: [Pose], tree: Tree, top: Size, limb: Size) {
  require are_joined(now, tree) and are_joined(start, tree)
  require limb < now.size and tree.carries(limb, top)
  decreases limb
  claim if every other in 0..=limb {
    if tree.carries(other, top) { identical(now[other].sag(), start[other].sag()) }
  } {
    identical(now[limb].tip, start[limb].tip) and identical(now[limb].turn, start[limb].turn)
  }

  if tree.limbs[limb].parent is some(parent) { tip_stays(now, start, tree, top, parent) }
}
