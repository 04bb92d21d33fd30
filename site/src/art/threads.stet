// A thread is drawn as a thin ribbon along its arc, as far as its goat has flown.
import gpu
import graphics { RenderPass }
import shading { Rgb, Vec2, Vec4, abs, exp, mix, saturate, smoothstep, srgb }
import ../plumes { Thread }
import ./stage { Stage }

const pieces = 40

// A plume shades from one of these to the next across its fan, and each plume starts further on.
const silks: [Rgb; 7] = [
  srgb(0xffd45e),
  srgb(0xff5f9e),
  srgb(0xb18cff),
  srgb(0x4fc3ff),
  srgb(0x52f0c4),
  srgb(0xd8f56a),
  srgb(0xff7f45),
]

// `across` runs from -1 to 1 over the ribbon's width.
data Corner { color: Rgb, strength: F32, across: F32 }

pub fn draw(edit pass: RenderPass, all: [Thread], stage: Stage) {
  if all.is_empty() { return }

  threads = gpu.Buffer.of(all)
  pass.draw(
    :triangle_strip,
    2 * (pieces + 1),
    all.size,
    :alpha,
    (number, thread) => corner_of(threads.items()[thread], number, stage),
    (_, corner, _) => corner.color.with_alpha(corner.strength * saturate(1 - abs(corner.across))),
  )
}

fn corner_of(thread: Thread, number: Size, stage: Stage) -> (Vec4, Corner) {
  (along, across) = (F32(number >> 1) / F32(pieces), F32(number % 2) * 2 - 1)
  age = stage.time - thread.thrown_at

  // The pieces are closer together early on, where the arc turns most.
  seconds = min(along * (0.4 + along * 0.6) * thread.strand.seconds, age)
  at = thread.strand.arc.at(seconds)
  sideways = (thread.strand.arc.at(seconds + 0.02) - at).normalize_or_zero().perpendicular()

  strength = strength_of(thread, seconds, stage)
  corner = Corner { color: color_of(thread), strength, across }
  (stage.view.project(at + sideways * (across * stage.hairline)), corner)
}

// A thread is brightest while it's new, and fades out at both ends. A few are bolder than the rest.
fn strength_of(thread: Thread, seconds: F32, stage: Stage) -> F32 {
  boldness = mix(0.1, 0.75, shading.random(thread.strand.rank).powi(5))
  freshness = 0.5 + exp((thread.thrown_at - stage.time) / 30)
  ends = smoothstep(0, 0.4, seconds) * smoothstep(0.85, 0.3, seconds / thread.strand.seconds)

  // In a small picture more threads share each pixel, so each has to be fainter.
  saturate(boldness * freshness) * ends * min(0.2 / stage.hairline, 1)
}

fn color_of(thread: Thread) -> Rgb {
  first = (thread.strand.palette % 7 * 3 + 4) % 7
  silks[first].mix(silks[(first + 1) % 7], smoothstep(0.1, 0.8, thread.strand.nerve))
}
