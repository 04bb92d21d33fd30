// What's drawn over the picture: a star above the twig that the herd takes for the top, and the
// outline of the brush.
import shading { Quad, Rgba, Vec2, abs, exp, sin, smoothstep, sqrt, srgb }
import ./stage { Stage, coverage }

const starlight = srgb(0xffe9a8)

pub data Circle { center: Vec2, radius: F32 }

pub fn Circle.quad(self) -> Quad { Quad.square(@center, @radius * 1.2) }

pub fn Circle.star_at(self, at: Vec2, stage: Stage) -> Rgba {
  local = (at - @center).abs() / (@radius * (0.92 + sin(stage.time * 3) * 0.08))
  points = coverage(sqrt(local.x) + sqrt(local.y) - 1, stage.pixel * 2 / @radius)
  halo = exp(local.length() * -3.5) * smoothstep(1.1, 0.6, local.length()) * 0.6
  starlight.with_alpha(max(points, halo))
}

pub fn Circle.outline_at(self, at: Vec2, stage: Stage) -> Rgba {
  outside = (at - @center).length() - @radius
  line = coverage(abs(outside) - stage.hairline * 0.6, stage.pixel)
  starlight.with_alpha(max(line * 0.7, coverage(outside, stage.pixel) * 0.03))
}
