// The herd as it's drawn. From far off each goat is a bead, and from nearer it gets its portrait.
import shading { Quad, Rgba, Vec2, fract, mix, smoothstep, vec2 }
import ../goat { height_at }
import ../sight { Sight }
import ../stance
import ./portrait { Gait, Look }
import ./stage { Stage, coverage, to_oval }

// A goat's quad is this many of its own lengths from the center to a side.
const half_size: F32 = 0.75
const center_height: F32 = 0.58

pub data Sprite { feet: Vec2, forward: Vec2, facing: F32, gait: Gait, luck: F32 }

pub fn sprites(seen: Sight) -> List<Sprite> {
  List.filled_by(seen.world.herd.goats.size, id => {
    pose = seen.stance_of(id)
    goat = seen.world.herd.goats[id]
    gait: Gait = match goat.place {
      :perched(_, level) if goat.height == height_at(level) => :standing
      :trotting(_) | :climbing(_, _) | :perched(_, _) => :running
      :flying(_) => :flying
    }

    Sprite {
      feet: pose.feet,
      forward: pose.forward,
      facing: pose.facing,
      gait,
      luck: fract(F32(id) * 0.0414214),
    }
  })
}

// In meters. Goats on the near side of the plain look larger.
fn Sprite.length(self) -> F32 {
  stance.back_height / portrait.back_height * mix(1, 1.6, smoothstep(0, -24, @feet.y))
}

pub fn Sprite.quad(self) -> Quad {
  forward = @forward * @length()
  up = vec2(-forward.y, forward.x) * @facing
  Quad { center: @feet + up * center_height, across: forward * half_size, down: up * -half_size }
}

pub fn Sprite.color_at(self, uv: Vec2, stage: Stage) -> Rgba? {
  at = vec2(uv.x * 2 - 1, 1 - uv.y * 2) * half_size + vec2(0, center_height)
  pixel = stage.pixel / @length()
  if pixel > 0.16 {
    bead =
      min(to_oval(at - vec2(-0.02, 0.4), vec2(0.36, 0.21)), (at - vec2(0.38, 0.76)).length() - 0.11)
    coat = portrait.coat_of(@luck) * mix(0.7, 1.1, smoothstep(0.2, 0.6, at.y))
    return coat.with_alpha(coverage(bead, pixel))
  }

  // The higher a goat stands, the more pleased with itself it is.
  smugness = if @gait == :standing { smoothstep(10, 75, @feet.y) } else { 0.1 }
  portrait.color_at(at, Look { luck: @luck, gait: @gait, smugness, time: stage.time }, pixel)
}
