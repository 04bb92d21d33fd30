// One goat up close. It's about 1 long, faces right, and has its hooves at y = 0.
import shading {
  Rgb, Rgba, Vec2, abs, direction, fract, mix, sin, smoothstep, srgb, transparent, vec2,
}
import ./stage { coverage, sunlight, to_oval, to_stroke }

pub const back_height: F32 = 0.6

const white_coat = srgb(0xfff3e0)
const brown_coat = srgb(0xb06c35)
const black_coat = srgb(0x1d171e)
const horn = srgb(0xd9b782)
const amber = srgb(0xffd666)
const ink = srgb(0x1a0f14)

pub type Gait = standing | running | flying

pub data Look { luck: F32, gait: Gait, smugness: F32, time: F32 }

pub fn coat_of(luck: F32) -> Rgb {
  if luck < 0.36 { white_coat } else if luck < 0.68 { brown_coat } else { black_coat }
}

// Shapes are painted one over another. `color` is premultiplied.
type Paint { color: Rgba = transparent, pixel: F32 }

fn Paint.fill(edit self, outside: F32, color: Rgb) {
  @color = @color.mix(color.opaque(), coverage(outside, @pixel))
}

// An edge keeps a goat distinct in a crowd. It's darker than a pale coat, and paler than a black
// one.
fn Paint.fill_with_edge(edit self, outside: F32, color: Rgb) {
  @fill(outside - 0.012, edge_of(color))
  @fill(outside, color)
}

fn edge_of(color: Rgb) -> Rgb { color * 0.16 + sunlight * 0.07 }

pub fn color_at(at: Vec2, look: Look, pixel: F32) -> Rgba? {
  var paint = Paint { pixel }
  coat = coat_of(look.luck)
  beat = look.time * 34 + look.luck * 900
  body_at = at - vec2(0, if look.gait == :running { abs(sin(beat)) * 0.04 } else { 0 })
  paint.fill_with_edge(to_legs(body_at - vec2(0.06, 0), look, beat + 3.1), coat * 0.45)

  shading = mix(0.62, 1, smoothstep(0.25, 0.55, at.y))
  sheen = sunlight * (smoothstep(0.5, 0.64, at.y) * 0.025)
  paint.fill_with_edge(
    min(to_body(body_at, look), to_legs(body_at, look, beat)),
    coat * shading + sheen,
  )

  // A smug goat carries its nose in the air.
  chin = mix(-0.3, 0.42, look.smugness) + sin(look.time * 2 + look.luck * 300) * 0.06
  paint_head(edit paint, (body_at - vec2(0.33, 0.8)).rotate(direction(-chin)), look, coat + sheen)
  if paint.color.a < 0.01 { return none }
  (paint.color.rgb() / paint.color.a).with_alpha(paint.color.a)
}

fn to_body(at: Vec2, look: Look) -> F32 {
  wag = sin(look.time * 16 + look.luck * 500) * 0.03
  barrel = to_stroke(at, vec2(-0.19, 0.45), vec2(0.14, 0.44), 0.15, 0.16)
  neck = to_stroke(at, vec2(0.19, 0.5), vec2(0.31, 0.78), 0.11, 0.07)
  tail = to_stroke(at, vec2(-0.3, 0.54), vec2(wag - 0.41, 0.69), 0.045, 0.012)
  min(min(barrel, neck), tail)
}

// A foreleg and a hind leg. They swing on the `beat` at a run, and are stretched out in the air.
fn to_legs(at: Vec2, look: Look, beat: F32) -> F32 {
  swing: F32 = match look.gait {
    :standing => 0
    :running => sin(beat) * 0.6
    :flying => 0.8 + sin(beat * 0.3) * 0.2
  }

  reach = direction(swing - 1.57) * 0.34
  (shoulder, hip) = (vec2(0.15, 0.37), vec2(-0.24, 0.37))
  fore = to_stroke(at, shoulder, shoulder + reach, 0.055, 0.024)
  min(fore, to_stroke(at, hip, hip + reach * vec2(-1, 1), 0.07, 0.024))
}

// Here `at` is measured from the middle of the skull, with the nose along x.
fn paint_head(edit paint: Paint, at: Vec2, look: Look, coat: Rgb) {
  chewing = sin(look.time * 14 + look.luck * 700) * 0.008
  paint.fill_with_edge(to_horn(at - vec2(0.04, 0)), horn * 0.5)
  paint.fill_with_edge(to_horn(at), horn * (0.9 + sin((at.y - at.x) * 110) * 0.1))
  paint.fill_with_edge(
    to_stroke(at, vec2(0.13, -0.08), vec2(0.08 + chewing, -0.22), 0.036, 0.004),
    coat * 0.75,
  )
  paint.fill_with_edge(to_stroke(at, Vec2.zero(), vec2(0.18, -0.03), 0.105, 0.06), coat)
  paint.fill_with_edge(
    to_oval((at - vec2(-0.13, -0.01)).rotate(direction(-0.45)), vec2(0.09, 0.034)),
    coat * 0.8,
  )

  // The mouth curls up at its corner.
  lines = if coat.g < 0.05 { srgb(0xb08e80) } else { ink }
  smirk = max(0.19 - at.x, 0).powi(2) * mix(1, 3.6, look.smugness) - 0.058 + chewing * 0.4
  paint.fill(max(abs(at.y - smirk) - 0.005, abs(at.x - 0.158) - 0.07), lines)
  paint.fill(to_oval(at - vec2(0.213, -0.008), vec2(0.016, 0.009)), lines)
  paint_eye(edit paint, at - vec2(0.045, 0.026), look, lines)
}

// An arc that sweeps back from the brow, and narrows to a point.
fn to_horn(at: Vec2) -> F32 {
  around = at - vec2(-0.16, 0.07)
  max(abs(around.length() - 0.16) - (around.x + 0.13) * 0.11, -around.y)
}

// The pupil is a level bar, and the lid droops with smugness. In the air it's wide open.
fn paint_eye(edit paint: Paint, at: Vec2, look: Look, lines: Rgb) {
  is_blinking = fract(look.time * 0.6 + look.luck * 77) < 0.03
  lid = if look.gait == :flying {
    0.05
  } else if is_blinking {
    -0.02
  } else {
    mix(0.022, 0.003, look.smugness)
  }

  eye = max(to_oval(at, vec2(0.038, 0.03)), at.y - lid)
  paint.fill(eye - 0.004, ink)
  paint.fill(eye, amber)
  paint.fill(max(to_stroke(at, vec2(-0.016, -0.008), vec2(0.012, -0.008), 0.008, 0.008), eye), ink)
  paint.fill(to_stroke(at, vec2(-0.046, lid), vec2(0.042, lid), 0.006, 0.005), lines)
}
