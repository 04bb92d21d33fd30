// Where in the world a goat is, and which way it faces.
import shading { Vec2, direction, fract, mix, vec2 }
import ./goat { Goat }
import ./ground
import ./herd { GoatId }
import ./tree { Tree }
import ./wood { Wood }

// From a goat's hooves to its back, in meters.
pub const back_height = ground.to_meters(goat.rung)

// `forward` is 1 long, and points from tail to nose. `facing` is 1 for a goat that would face right
// if it stood level, and -1 for left.
pub data Stance { feet: Vec2, forward: Vec2, facing: F32 }

pub fn of(id: GoatId, goat: Goat, tree: Tree, wood: Wood) -> Stance {
  match goat.place {
    :trotting(micrometers) => {
      x = ground.to_meters(micrometers)
      level(vec2(x, ground.trail_y(id, x)), -x)
    }
    :climbing(limb, along) => climbing(id, goat, limb, along, tree, wood)
    :perched(limb, _) => {
      level(feet_on(id, goat, limb, goat.goal.along(), tree, wood), ground.side_of(id))
    }
    :flying(flight) => {
      upright = level(flight.place(), flight.arc.velocity.x)
      Stance { ..upright, forward: direction(F32(flight.tilt()).to_radians()) * upright.facing }
    }
  }
}

fn level(feet: Vec2, toward: F32) -> Stance {
  facing: F32 = if toward < 0 { -1 } else { 1 }
  Stance { feet, forward: vec2(facing, 0), facing }
}

fn feet_on(id: GoatId, climber: Goat, index: Size, along: F32, tree: Tree, wood: Wood) -> Vec2 {
  (limb, pose) = (tree.limbs[index], wood.poses[index])
  middle = pose.base.mix(pose.tip, along)
  on_top = vec2(0, limb.tip_radius * 0.7)
  height = ground.to_meters(climber.height)
  if climber.height >= goat.rung { return middle + on_top + vec2(0, height - back_height) }

  // Goats spread across thick wood, and close up into single file as it narrows. Each one's lane
  // starts where its trail ends.
  lane = vec2(fract(F32(id) * 0.754878) * 2 - 1, ground.side_of(id)) * 0.72
  at_base = match limb.parent {
    some(parent) => lane * tree.limbs[parent].tip_radius
    none => vec2(0, ground.trail_y(id, 0))
  }

  middle + at_base.mix(lane * limb.tip_radius, along).mix(on_top, height / back_height)
}

fn climbing(id: GoatId, climber: Goat, index: Size, along: F32, tree: Tree, wood: Wood) -> Stance {
  (limb, pose) = (tree.limbs[index], wood.poses[index])
  feet = feet_on(id, climber, index, along, tree, wood)

  // On upright wood it favors one side, so that it doesn't spin round at every kink.
  way: F32 = if goat.exit_from(tree, index, climber.goal) < along { -1 } else { 1 }
  heading = (pose.tip - pose.base) * (way / limb.length)
  facing = level(feet, heading.x + limb.crook * way * 0.4).facing
  Stance { feet, forward: (heading + vec2(facing * 0.9, 0)).normalize_or_zero(), facing }
}
