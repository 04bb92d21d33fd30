// The evening sky, the mountains and the red plain.
import shading {
  Rgb, Vec2, abs, exp, floor, fract, mix, noise, random, rgb, sin, smoothstep, srgb, vec2,
}
import ../ground { horizon }
import ./stage { Stage, coverage, sun, sunlight, to_oval }

const zenith = srgb(0x141a3c)
const high_sky = srgb(0x2f3a6e)
const middle_sky = srgb(0x7a5c8c)
const low_sky = srgb(0xdd8a7c)
const skyline = srgb(0xffc587)
const far_earth = srgb(0xd4714a)
const dust = srgb(0xe08a58)
const earth = srgb(0xb2452a)
const near_earth = srgb(0x6e2420)

pub fn color_at(at: Vec2, stage: Stage) -> Rgb {
  if at.y < horizon - stage.pixel { return plain(at, stage) }
  above = if at.y < horizon + 24 { mountains(sky(at, stage), at, stage) } else { sky(at, stage) }
  above.mix(far_earth, coverage(at.y - horizon, stage.pixel))
}

fn sky(at: Vec2, stage: Stage) -> Rgb {
  // The warm bands rise higher on the side where the sun is.
  height = at.y - horizon + smoothstep(-120, 160, at.x) * 14
  from_sun = (at - sun).length()
  clear = skyline
    .mix(low_sky, smoothstep(2, 38, height))
    .mix(middle_sky, smoothstep(16, 68, height))
    .mix(high_sky, smoothstep(42, 98, height))
    .mix(zenith, smoothstep(76, 145, height))
  glowing = clear + sunlight * (exp(-from_sun / 13) * 0.6) + rgb(0.8, 0.8, 1) * stars(at, stage)
  with_sun = glowing.mix(rgb(1, 0.93, 0.68), coverage(from_sun - 5.2, stage.pixel + 0.3))
  cloud_color = rgb(0.62, 0.26, 0.3).mix(rgb(1, 0.56, 0.3), exp(-from_sun / 70))
  with_sun.mix(cloud_color, clouds(at, stage.time))
}

fn clouds(at: Vec2, time: F32) -> F32 {
  band = smoothstep(18, 32, at.y) * smoothstep(74, 36, at.y)
  if band == 0 { return 0 }

  drifted = vec2(at.x - time * 0.35, at.y + at.x * 0.03)
  streaks = noise(drifted * vec2(0.014, 0.2)) * 0.7 + noise(drifted * vec2(0.05, 0.7)) * 0.3
  smoothstep(0.55, 0.8, streaks) * band * 0.6
}

fn stars(at: Vec2, stage: Stage) -> F32 {
  (offset, luck) = scatter(at / 5)
  twinkle = 0.75 + 0.25 * sin(stage.time * 1.7 + luck * 400)
  size = min(stage.pixel * 1.3, 0.3)
  smoothstep(size, 0, offset.length() * 5) * luck.powi(6) * twinkle * smoothstep(70, 125, at.y)
}

// Three ranges, each nearer, lower and darker than the last. Ordinary argans dot the nearest.
fn mountains(behind: Rgb, at: Vec2, stage: Stage) -> Rgb {
  height = at.y - horizon
  haze = rgb(0.56, 0.24, 0.25).mix(rgb(1, 0.5, 0.24), exp(-abs(at.x - sun.x) / 55))
  var color = behind
  for range in 0..3 {
    nearness = F32(range) / 2
    peak = mix(17, 4, nearness)
    ridge = ridge_at(at.x * mix(0.03, 0.02, nearness), F32(range) * 7.3 + 2) * peak
    rock = rgb(0.25, 0.13, 0.25).mix(rgb(0.27, 0.07, 0.08), nearness)
    mist = mix(0.42, 0.2, nearness) + smoothstep(peak * 0.8, 0, height) * 0.3
    color = color.mix(rock.mix(haze, mist), coverage(height - ridge, stage.pixel + 0.06))
  }

  color.mix(rgb(0.12, 0.05, 0.06).mix(haze, 0.15), coverage(to_far_tree(at), stage.pixel + 0.06))
}

fn ridge_at(x: F32, seed: F32) -> F32 {
  crest = 1 - abs(noise(vec2(x, seed)) * 2 - 1)
  0.15 + crest * 0.65 + noise(vec2(x * 4, seed)) * 0.22 + noise(vec2(x * 13, seed)) * 0.06
}

fn to_far_tree(at: Vec2) -> F32 {
  luck = random(floor(at.x / 5).to_int_clamped(-9999, 9999))
  if luck < 0.6 { return 9 }

  size = luck * luck
  local = vec2((fract(at.x / 5) - 0.35 - fract(luck * 37) * 0.3) * 5, at.y - horizon) / size
  crown = to_oval(local - vec2(0, 1.35), vec2(1.4, 0.65)) + noise(at * 2.5) * 0.3 - 0.12
  min(crown, max(abs(local.x) - 0.14, local.y - 1)) * size
}

fn plain(at: Vec2, stage: Stage) -> Rgb {
  // The ground's pattern shrinks toward the horizon.
  depth = horizon - at.y
  flat = vec2(at.x * 30, 2600) / (depth + 16)
  patches = noise(flat * 0.05) * 0.5 + noise(flat * 0.21) * 0.3 + noise(flat * 1.1) * 0.2
  grit = (noise(at * vec2(9, 22)) - 0.5) * smoothstep(0.1, 0.02, stage.pixel)
  soil = far_earth.mix(earth, smoothstep(0, 13, depth)).mix(near_earth, smoothstep(12, 50, depth))
  sheen = sunlight * (exp(-abs(at.x - sun.x) / 45 - depth / 9) * 0.3)
  trodden = soil.mix(dust, wear_at(at) * patches * 0.4)
  scrub(pebbles(trodden * (0.76 + patches * 0.48 + grit * 0.14) + sheen, at, stage), at, stage)
}

// How far the hooves have worn the ground to dust, from 0 to 1.
fn wear_at(at: Vec2) -> F32 {
  var wear: F32 = 0
  for trail in 0..ground.trail_count {
    off_trail = abs(at.y - ground.middle_of(F32(trail), at.x)) / ground.half_width_of(F32(trail))
    wear = max(wear, smoothstep(1, 0.2, off_trail))
  }

  wear
}

// Tufts of dry grass, each a fan of blades.
fn scrub(soil: Rgb, at: Vec2, stage: Stage) -> Rgb {
  cell = vec2(13, 6)
  (offset, luck) = scatter(at / cell)
  local = offset * cell
  size = luck * smoothstep(horizon + 6, -26, at.y - local.y) * 1.45
  if luck < 0.45 or size < 0.15 { return soil }

  shadow = smoothstep(0.1, -0.1, to_oval(local - vec2(size * 0.7, -0.15), vec2(1.4, 0.25) * size))
  blade = 0.6 + 0.4 * sin(local.x / (local.length() + 0.001) * 19 + luck * 40)
  outside = max(local.length() - size * blade, abs(local.x) * 0.3 - local.y)
  straw = rgb(0.1, 0.05, 0.02).mix(rgb(0.62, 0.36, 0.1), local.length() / size)
  (soil * (1 - shadow * 0.35)).mix(straw, coverage(outside, stage.pixel * 2))
}

fn pebbles(soil: Rgb, at: Vec2, stage: Stage) -> Rgb {
  cell = vec2(3.4, 1.5)
  (offset, luck) = scatter(at / cell)
  size = luck.powi(7) * 0.3 * smoothstep(horizon + 4, -20, at.y) + 0.01
  local = offset * cell
  shadow = coverage(to_oval(local - vec2(size, size * -0.4), vec2(1.7, 0.4) * size), stage.pixel)
  stone = coverage(to_oval(local, vec2(1, 0.62) * size), stage.pixel)
  lit = soil * (1.1 + smoothstep(-size, size, local.y - local.x * 0.6) * 0.7)
  strength = smoothstep(0, stage.pixel, size)
  (soil * (1 - shadow * strength * 0.45)).mix(lit, stone * strength)
}

// Puts one point in each square of a grid. Returns the offset from this square's point, and a
// random number that belongs to it.
fn scatter(at: Vec2) -> (Vec2, F32) {
  luck = random((floor(at.x) + floor(at.y) * 1013).to_int_clamped(-9_999_999, 9_999_999))
  (at.map(fract) - vec2(fract(luck * 61), fract(luck * 977)) * 0.5 - 0.25, luck)
}
