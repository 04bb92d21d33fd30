// The argan fruit. It's small and green until the brush swells it and turns it gold.
import shading { Quad, Rgba, Vec2, mix, smoothstep, srgb, vec2 }
import ./stage { Stage, coverage, to_oval }
import ./timber { Stick }

const unripe = srgb(0x66803f)
const gold = srgb(0xffc81e)
const blush = srgb(0xff7a1a)

fn ripeness(twig: Stick) -> F32 { smoothstep(0, 0.5, twig.blush) }

fn size(twig: Stick) -> F32 { mix(0.16, 0.42 + twig.luck * 0.16, ripeness(twig)) }

pub fn quad(twig: Stick) -> Quad {
  Quad.square(twig.tip - vec2(0, size(twig)), size(twig) * 1.3)
}

pub fn color_at(at: Vec2, twig: Stick, stage: Stage) -> Rgba {
  local = (at - twig.tip) / size(twig) + vec2(0, 1)
  outside = to_oval(local, vec2(0.72 + local.y * 0.1, 1)) * size(twig)
  from_gleam = (local - vec2(-0.3, 0.4)).length()
  skin = unripe.mix(gold.mix(blush, smoothstep(0.5, 1.5, from_gleam)), ripeness(twig))
  (skin + smoothstep(0.3, 0.1, from_gleam) * 0.3).with_alpha(coverage(outside, stage.pixel))
}

// Ripe fruit lights up the leaves around it, so that a brushed patch shows through a crowd.
pub fn glow_quad(twig: Stick) -> Quad { Quad.square(twig.tip, ripeness(twig) * 4.5) }

pub fn glow_at(uv: Vec2) -> Rgba {
  gold.mix(blush, 0.3).with_alpha(smoothstep(0.5, 0, (uv - 0.5).length()) * 0.014)
}
