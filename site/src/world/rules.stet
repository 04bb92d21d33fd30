// What a step of the world is proved to do. Only its claims use these.
part of world

// The wood after it has borne this herd for one step.
fn borne(before: Wood, tree: Tree, herd: Herd, temper: Temper, step: Step) -> Wood {
  proved require before.is_sound(tree) and herd.fits(tree)

  // A straight, still limb isn't bent unless some goat stands on it, or on wood that it carries.
  claim every limb, pose in before.poses {
    is_unladen = every goat in herd.goats {
      if goat.limb() is some(under) { not tree.carries(limb, under) }
    }

    if is_unladen and pose.is_at_rest() { result.poses[limb].is_at_rest() }
  }

  var wood = before
  wood.bear(tree, herd.loads(tree.limbs.size), temper.spring, timing.to_seconds(step))
  wood
}

// A goat in the air or on the ground takes exactly one step, and is left alone until it's in the
// tree. None gets from there to the ground without a whole flight.
spec fn World.lets_goats_come_back(self, before: World, step: Step) -> Bool {
  every id, goat in before.herd.goats {
    (next, now) = (goat.next_place(@tree, step), @herd.goats[id].place)
    if next is :flying(_) | :trotting(_) {
      identical(now, next)
    } else {
      now.is_in_tree_or_leaving()
    }
  }
}

// A plume is finished once, as its tipping first ends, and is only drawn on in that tipping's whip.
// At any other time the sky doesn't change at all, even by thinning. That includes a replay, and a
// whip that's too gentle to be counted.
spec fn sky_follows(sky: Plumes, before: Plumes, tipping: Tipping) -> Bool {
  if tipping.finished > before.finished {
    sky.finished == tipping.finished and identical(sky.threads, before.threads)
  } else if tipping.finished == before.finished
      and tipping.phase == :whipping
      and tipping.has_plume() {
    sky.only_draws_on(before)
  } else {
    identical(sky, before)
  }
}
