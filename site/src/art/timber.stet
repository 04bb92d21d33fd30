// The tree's wood, and the long shadow that it casts.
import shading { Quad, Rgb, Rgba, Vec2, noise, rgb, saturate, smoothstep, srgb, vec2 }
import ../sight { Sight }
import ./stage { Stage, coverage, sunlight, to_stroke, toward_sun }

const dark_bark = srgb(0x2e1c22)
const pale_bark = srgb(0x70493c)
const dust = srgb(0x4e1e1c)

// A limb as it's drawn. `run` is how far its base is from the ground along the wood, which keeps
// the bark's grain unbroken, and `luck` is a random number of its own.
pub data Stick {
  base: Vec2,
  tip: Vec2,
  base_radius: F32,
  tip_radius: F32,
  run: F32 = 0,
  luck: F32 = 0,
  blush: F32 = 0,
  is_twig: Bool = false,
}

pub fn sticks(seen: Sight) -> List<Stick> {
  world = seen.world
  var all = List<Stick>()
  for index, limb in world.tree.limbs {
    (base, tip) = seen.ends_of(index)
    run = if limb.parent is some(below) {
      all[below].run + world.tree.limbs[below].length
    } else {
      0
    }

    all.push(Stick {
      base,
      tip,
      base_radius: limb.base_radius,
      tip_radius: limb.tip_radius,
      run,
      luck: shading.random(index),
      blush: world.fruit.clusters[index].blush,
      is_twig: limb.is_twig(),
    })
  }

  all
}

pub fn Stick.quad(self, stage: Stage) -> Quad {
  Quad.stroke(@base, @tip, @base_radius + stage.pixel)
}

pub fn Stick.color_at(self, at: Vec2, stage: Stage) -> Rgba? {
  // The trunk is round, so it meets the earth in a curve.
  above_soil = at.y + 1.5 + 1.6 * smoothstep(7, 0, at.x.abs()) - clods_at(at)
  outside = max(to_stroke(at, @base, @tip, @base_radius, @tip_radius), -above_soil)
  if outside > stage.pixel { return none }

  heading = (@tip - @base).normalize_or_zero()
  along = (at - @base).dot(heading)
  radius = shading.mix(@base_radius, @tip_radius, saturate(along / (@tip - @base).length()))
  across = heading.cross(at - @base) / radius
  color = bark(across, @run + along, across * heading.cross(toward_sun), radius / stage.pixel)

  // The round base fades into the limb below, which hides the joint.
  joint = if @run == 0 { 1 } else { smoothstep(-0.5 * radius, 0, along) }
  soiled(color, above_soil).with_alpha(coverage(outside, stage.pixel) * joint)
}

// `sunward` runs from -1 on the shaded edge to 1 on the lit one. The wood's radius is `pixels`.
pub fn bark(across: F32, run: F32, sunward: F32, pixels: F32) -> Rgb {
  ridges = grain(across, run * 0.16, smoothstep(2, 9, pixels))
  rim = sunlight * (smoothstep(0.45, 1, sunward) * (0.1 + ridges * 0.3))
  dark_bark.mix(pale_bark, ridges * (0.55 + sunward * 0.35)) + rim
}

// How high the soil is heaped against wood that enters it, in meters.
pub fn clods_at(at: Vec2) -> F32 { noise(at * 1.3) * 0.25 + noise(at * 6) * 0.08 - 0.15 }

// Bark is dusty where it meets the earth.
pub fn soiled(color: Rgb, above_soil: F32) -> Rgb {
  color.mix(dust, smoothstep(0.45, 0, above_soil) * 0.7)
}

// Furrows that wind slowly round the limb. They fade with `detail` when they're too fine to see.
fn grain(across: F32, along: F32, detail: F32) -> F32 {
  around = across * (1 + across * across * 0.5) + along * 0.25
  coarse = smoothstep(0.25, 0.65, noise(vec2(around * 5, along)))
  shading.mix(0.5, coarse * 0.65 + noise(vec2(around * 17, along * 7)) * 0.35, detail)
}

fn on_ground(at: Vec2) -> Vec2 { vec2(at.x + at.y * 0.8, -1 - at.y * 0.27) }

pub fn Stick.shadow_quad(self) -> Quad {
  size = @base_radius * 1.5 + 3
  Quad { center: on_ground(@tip), across: vec2(size, 0), down: vec2(-0.5, 0.3) * size }
}

pub fn Stick.shadow_at(self, uv: Vec2) -> Rgba {
  rgb(0.07, 0.012, 0.04)
    .with_alpha(smoothstep(0.5, 0.1, (uv - 0.5).length()) * (0.08 + @base_radius * 0.04))
}
