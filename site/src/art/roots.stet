// The roots. Each is a ribbon that starts as a ridge of the trunk, flares out at its foot, winds
// over the plain and sinks into it.
import gpu
import graphics { RenderPass }
import shading { Rgba, Vec2, Vec4, abs, direction, mix, noise, rgb, sin, smoothstep, sqrt, vec2 }
import ./stage { Stage, coverage, toward_sun }
import ./timber { Stick }

const pieces = 40

// The roots leave the trunk at this limb, and move with it.
const collar = 4

// A ribbon is this many times as wide as its root, to leave room for its shade on the ground.
const margin: F32 = 1.7

// The plain is seen from a little above, which flattens it.
const flattening = vec2(1, 0.42)

// `bearing` is in radians round the trunk, where 0 is right and a negative one is nearer the
// viewer. `reach` and `girth` are in meters.
data Root { bearing: F32, reach: F32, girth: F32 }

// From far to near.
const all: List<Root> = [
  Root { bearing: 0.1, reach: 24, girth: 2.5 },
  Root { bearing: -3.2, reach: 25, girth: 2.6 },
  Root { bearing: -0.55, reach: 22, girth: 2.2 },
  Root { bearing: -2.55, reach: 23, girth: 2.3 },
  Root { bearing: -1.15, reach: 19, girth: 2.1 },
  Root { bearing: -1.85, reach: 17, girth: 2.0 },
]

// `offset` is how far it is from the root's heart in the direction `sideways`, and `height` is how
// far that heart is above the earth.
data Corner { at: Vec2, sideways: Vec2, along: F32, offset: F32, radius: F32, height: F32 }

pub fn draw(edit pass: RenderPass, limbs: [Stick], stage: Stage) {
  (roots, trunk) = (gpu.Buffer.of(all), limbs[collar])
  pass.draw(
    :triangle_strip,
    2 * (pieces + 1),
    all.size,
    :alpha,
    (number, root) => roots.items()[root].corner(number, trunk, stage),
    (_, corner, root) => roots.items()[root].color_at(corner, stage),
  )
}

fn Root.corner(self, number: Size, trunk: Stick, stage: Stage) -> (Vec4, Corner) {
  along = F32(number >> 1) / F32(pieces)
  (heart, height) = @heart(along, trunk)
  sideways = (@heart(along + 0.01, trunk).0 - heart).normalize_or_zero().perpendicular()
  radius = @girth * mix(1, 0.4, smoothstep(0.15, 0.9, along))
  offset = (F32(number % 2) * 2 - 1) * margin * radius
  at = heart + sideways * offset
  (stage.view.project(at), Corner { at, sideways, along, offset, radius, height })
}

// Where the middle of the root is in the picture, and its height, from 0 to 1 along it.
fn Root.heart(self, along: F32, trunk: Stick) -> (Vec2, F32) {
  on_trunk = (1 - along).powi(3)
  winding = sin(along * 11 + @bearing * 9) * along * 0.13
  distance = mix(trunk.tip_radius * 0.8 - @girth, @reach, along * (0.25 + along * 0.75))
  plan = direction(@bearing + winding) * flattening * distance
  dive = smoothstep(0.45, 1.1, along) * @girth * 0.62
  height = trunk.tip.y * on_trunk - dive
  (plan + vec2(trunk.tip.x * on_trunk, height), height)
}

fn Root.color_at(self, corner: Corner, stage: Stage) -> Rgba {
  Corner { at, sideways, along, offset, radius, height } = corner
  across = offset / radius
  bulge = sqrt(max(1 - across * across, 0))
  above_soil = height + radius * (across * sideways.y * 0.7 + bulge * 0.7) - timber.clods_at(at)

  // Grit drifts over the root as it goes under.
  grit =
    smoothstep(0.45, 0.8, along) * smoothstep(0.9, 0.1, above_soil + noise(at * vec2(5, 9)) * 0.25)
  wood = coverage(max((abs(across) - 1) * radius, -above_soil), stage.pixel) * (1 - grit)

  run = (along + @bearing) * @reach
  bark = timber.bark(across, run, across * sideways.dot(toward_sun), radius / stage.pixel)
  contact = smoothstep(radius * 1.3, 0, height) * smoothstep(0.84, 0.6, along)
  shade = smoothstep(margin, 0.7, abs(across)) * contact * 0.6
  color = rgb(0.07, 0.012, 0.02).mix(timber.soiled(bark, above_soil), wood)

  // Its start fades into the trunk, which hides the joint.
  color.with_alpha(mix(shade, 1, wood) * smoothstep(0, 0.17, along))
}
