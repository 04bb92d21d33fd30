// Grows a tree from a seed. Buds are scattered through a dome. A branch heads for the middle of its
// buds, shares them between two smaller branches, and so on until each twig has one.
import shading { Vec2, direction, mix, noise, vec2 }
import ./dice { Dice }
import ./tree { Limb, Sapling, Tree }

const crown_center = vec2(0, 46)
const crown_half_width: F32 = 54
const crown_rise: F32 = 33
const crown_drop: F32 = 13
const bud_spacing: F32 = 2.3
const limb_length: F32 = 1.7
const most_tips_on_a_bough = 105

// The place that a branch starts from.
type Fork { limb: Size?, bough: Size?, at: Vec2, heading: Vec2, radius: F32, crook: F32 = 0 }

pub fn grow(seed: u32) -> Tree {
  var dice = Dice(seed), tree = Sapling {}
  buds = scatter_buds(edit dice)
  heading = direction(dice.between(1.3, 1.85))
  foot = Fork { limb: none, bough: none, at: Vec2.zero(), heading, radius: girth(buds.size) * 1.5 }
  add_branch(edit tree, foot, buds, edit dice)
  Tree(tree)
}

fn scatter_buds(edit dice: Dice) -> List<Vec2> {
  lumps = vec2(dice.between(0, 99), dice.between(0, 99))
  var buds = List<Vec2>()
  for row in -10..=18 {
    for column in -28..=28 {
      jitter = vec2(dice.between(-0.4, 0.4), dice.between(-0.4, 0.4))
      offset = (vec2(F32(column), F32(row)) + jitter) * bud_spacing
      in_dome = offset / vec2(crown_half_width, if offset.y > 0 { crown_rise } else { crown_drop })
      edge = 0.91 + noise(in_dome.normalize_or_zero() * 3 + lumps) * 0.16
      if in_dome.length() < edge { buds.push(crown_center + offset) }
    }
  }

  // The crown is centered over the foot, so that an even herd doesn't pull the tree over.
  off_center = vec2(middle_of(buds).x, 0)
  buds.map(bud => bud - off_center)
}

fn add_branch(edit tree: Sapling, take fork: Fork, buds: [Vec2], edit dice: Dice) {
  // All the wood of one bough bows the same way, which is outward.
  if fork.bough is none and fork.limb is not none { fork.crook = middle_of(buds).x.sign() }

  if fork.bough is none and buds.size <= most_tips_on_a_bough {
    fork.bough = tree.boughs.size
    tree.boughs.push([])
  }

  first = tree.limbs.size
  share = if buds.size == 1 { 1 } else { dice.between(0.36, 0.46) - girth(buds.size) * 0.012 }
  next = add_limbs(edit tree, fork, fork.at.mix(middle_of(buds), share), buds.size, edit dice)
  last = tree.limbs.size
  if buds.size > 1 {
    across = parting(buds, next.at)
    in_order = buds.sorted_by(bud => bud.dot(across))
    cut = (F32(buds.size) * dice.between(0.36, 0.64)).round().to_int_clamped(1, buds.size - 1)
    add_branch(edit tree, next, in_order[..cut], edit dice)
    add_branch(edit tree, next, in_order[cut..], edit dice)
  }

  for limb in first..last { tree.limbs[limb].end = tree.limbs.size }
}

// Adds a crooked run of limbs that ends near `goal`, and returns the fork at its end.
fn add_limbs(edit tree: Sapling, take fork: Fork, goal: Vec2, tips: Size, edit dice: Dice) -> Fork {
  distance = max((goal - fork.at).length(), 1)
  count = (distance / limb_length).round().to_int_clamped(1, 99)
  (length, phase) = (distance / F32(count), dice.between(0, 7))
  for k in 0..count {
    wave = (phase + F32(k) * 1.5 / (1 + girth(tips) * 0.5)).sin()
    twist = (wave * 0.6 + dice.between(-0.3, 0.3)) / (1 + girth(tips) * 0.15)
    wanted = (goal - fork.at).normalize_or_zero().rotate(direction(twist))
    heading = fork.heading.mix(wanted, 0.6).normalize_or_zero()
    limb = Limb {
      parent: fork.limb,
      end: tree.limbs.size + 1,
      tips,
      bough: fork.bough,
      length,
      angle: heading.y.atan2(heading.x),
      crook: fork.crook,
      base_radius: min(fork.radius, girth(tips) * 1.5),
      tip_radius: mix(min(fork.radius, girth(tips) * 1.5), girth(tips), 0.4),
    }

    index = add_limb(edit tree, limb)
    fork = Fork {
      ..fork,
      limb: index,
      at: fork.at + heading * length,
      heading,
      radius: limb.tip_radius,
    }
  }

  fork
}

fn add_limb(edit tree: Sapling, limb: Limb) -> Size {
  index = tree.limbs.size
  tree.limbs.push(limb)
  if limb.is_twig() and limb.bough is some(bough) {
    tree.twigs.push(index)
    tree.boughs[bough].push(index)
  }

  index
}

// The direction in which to part some buds. It's the way that they spread most, but it favors left
// and right over near and far, so that branches seldom cross.
fn parting(buds: [Vec2], from: Vec2) -> Vec2 {
  middle = middle_of(buds)
  outward = (middle - from).normalize_or_zero()
  spreads = buds.map(bud => bud - middle - outward * ((bud - middle).dot(outward) * 0.55))
  spreads.max_by(spread => spread.length_squared()) else panic("a branch has buds")
}

fn middle_of(buds: [Vec2]) -> Vec2 {
  var sum = Vec2.zero()
  for bud in buds { sum += bud }
  sum / F32(buds.size)
}

// The radius of a branch that feeds this many twig ends.
fn girth(tips: Size) -> F32 { 0.085 * F32(tips).pow(0.6) }
