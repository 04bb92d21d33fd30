// The tree's wood, and the long shadow that it casts.
import shading { Quad, Rgba, Vec2, noise, rgb, saturate, smoothstep, srgb, vec2 }
import ../world { World }
import ./stage { Stage, coverage, sunlight, to_stroke, toward_sun }

const dark_bark = srgb(0x2e1c22)
const pale_bark = srgb(0x70493c)

// A limb as it's drawn. `run` is how far its base is from the ground along the wood, which keeps
// the bark's grain unbroken, and `luck` is a random number of its own.
pub data Stick {
  base: Vec2,
  tip: Vec2,
  base_radius: F32,
  tip_radius: F32,
  run: F32 = 0,
  luck: F32 = 0,
  blush: F32 = 0,
  is_twig: Bool = false,
}

pub fn sticks(world: World) -> List<Stick> {
  var all = List<Stick>()
  for index, limb in world.tree.limbs {
    pose = world.wood.poses[index]
    run = if limb.parent is some(below) {
      all[below].run + world.tree.limbs[below].length
    } else {
      0
    }

    all.push(Stick {
      base: pose.base,
      tip: pose.tip,
      base_radius: limb.base_radius,
      tip_radius: limb.tip_radius,
      run,
      luck: shading.random(index),
      blush: world.fruit.clusters[index].blush,
      is_twig: limb.is_twig(),
    })
  }

  all
}

pub const roots: List<Stick> = root(-17, 0.6) + root(16, 0.9) + root(-10, -1.8) + root(11, -1.6)

// A root curves down from inside the trunk, and runs out along the ground to (x, y).
fn root(x: F32, y: F32) -> List<Stick> {
  List.filled_by(8, k => {
    (near, far) = (1 - F32(k) / 8, 1 - F32(k + 1) / 8)
    Stick {
      base: vec2(x * (1 - near), y + near.powi(3) * 5),
      tip: vec2(x * (1 - far), y + far.powi(3) * 5),
      base_radius: 0.15 + near * near * 3.2,
      tip_radius: 0.15 + far * far * 3.2,
      run: x.abs() * (1 - near),
    }
  })
}

pub fn Stick.quad(self, stage: Stage) -> Quad {
  Quad.stroke(@base, @tip, @base_radius + stage.pixel)
}

pub fn Stick.color_at(self, at: Vec2, stage: Stage) -> Rgba? {
  soil_line = noise(vec2(at.x * 0.7, 3)) * 1.3 - 3
  outside = max(to_stroke(at, @base, @tip, @base_radius, @tip_radius), soil_line - at.y)
  if outside > stage.pixel { return none }

  heading = (@tip - @base).normalize_or_zero()
  along = (at - @base).dot(heading)
  radius = shading.mix(@base_radius, @tip_radius, saturate(along / (@tip - @base).length()))
  across = heading.cross(at - @base) / radius
  sunward = across * heading.cross(toward_sun)
  ridges = grain(across, (@run + along) * 0.16, smoothstep(2, 9, radius / stage.pixel))
  bark = dark_bark.mix(pale_bark, ridges * (0.55 + sunward * 0.35))
  rim = sunlight * (smoothstep(0.45, 1, sunward) * (0.1 + ridges * 0.3))

  // The round base fades into the limb below, which hides the joint.
  joint = if @run == 0 { 1 } else { smoothstep(-0.5 * radius, 0, along) }
  (bark + rim).with_alpha(coverage(outside, stage.pixel) * joint)
}

// Furrows that wind slowly round the limb. They fade with `detail` when they're too fine to see.
fn grain(across: F32, along: F32, detail: F32) -> F32 {
  around = across * (1 + across * across * 0.5) + along * 0.25
  coarse = smoothstep(0.25, 0.65, noise(vec2(around * 5, along)))
  shading.mix(0.5, coarse * 0.65 + noise(vec2(around * 17, along * 7)) * 0.35, detail)
}

fn on_ground(at: Vec2) -> Vec2 { vec2(at.x + at.y * 0.8, -1 - at.y * 0.27) }

pub fn Stick.shadow_quad(self) -> Quad {
  size = @base_radius * 1.5 + 3
  Quad { center: on_ground(@tip), across: vec2(size, 0), down: vec2(-0.5, 0.3) * size }
}

pub fn Stick.shadow_at(self, uv: Vec2) -> Rgba {
  rgb(0.07, 0.012, 0.04)
    .with_alpha(smoothstep(0.5, 0.1, (uv - 0.5).length()) * (0.08 + @base_radius * 0.04))
}
