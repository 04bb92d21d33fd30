// The leaves. Every twig has one in each layer, from dark ones at the back to sunlit ones in front.
import math { tau }
import shading { Quad, Rgba, Vec2, abs, direction, fract, mix, sin, smoothstep, srgb, vec2 }
import ./stage { Stage, coverage, toward_sun }
import ./timber { Stick }

pub const layer_count = 16

const deep_green = srgb(0x17332f)
const leaf_green = srgb(0x3f6b42)
const sunlit_green = srgb(0x9aa347)

// A random number for one leaf. Each `draw` gives a different one.
fn luck(twig: Stick, layer: F32, draw: F32) -> F32 {
  fract(twig.luck * (layer * 37 + draw * 101 + 13))
}

fn half_length(layer: F32) -> F32 { mix(0.85, 0.5, layer / F32(layer_count)) }

pub fn quad(twig: Stick, layer: F32, stage: Stage) -> Quad {
  heading = (twig.tip - twig.base).normalize_or_zero()
  outward = heading.rotate(direction(luck(twig, layer, 0) * tau))
  flutter = sin(stage.time * 1.8 + twig.tip.x * 0.2 + layer) * 0.12
  span = outward.rotate(direction(luck(twig, layer, 1) - 0.5 + flutter)) * half_length(layer)

  // Inner twigs scatter their leaves to fill the gaps. At the edge, one would be seen to float.
  scatter = smoothstep(0.1, 0.25, twig.tip_radius) * mix(2.6, 0.9, layer / F32(layer_count))
  stem = twig.base.mix(twig.tip, luck(twig, layer, 3)) + outward * (scatter * luck(twig, layer, 2))
  Quad { center: stem + span, across: span, down: span.perpendicular() * 0.5 }
}

pub fn color_at(uv: Vec2, twig: Stick, layer: F32, stage: Stage) -> Rgba {
  local = (uv * 2 - 1) * vec2(1, 0.5)
  outside =
    (abs(local.y) - (0.9 - local.x * local.x) * (0.36 + local.x * 0.08)) * half_length(layer)
  frontness = layer / F32(layer_count)
  exposure = smoothstep(-35, 50, (twig.tip - vec2(0, 45)).dot(toward_sun + vec2(0.3, 0.5)))
  green = deep_green
    .mix(leaf_green, frontness * 0.7 + exposure * 0.3)
    .mix(sunlit_green, luck(twig, layer, 4).powi(2) * exposure * (0.25 + frontness * 0.7))
  (green * (if local.y > 0 { 1.1 } else { 0.85 })).with_alpha(coverage(outside, stage.pixel))
}
