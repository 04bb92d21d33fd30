// Draws the world, from far to near.
import browser
import gpu
import graphics { Extent, Frame, RenderPass, Sampler, Texture }
import shading { Camera2d, black, vec2 }
import ../herd { GoatId }
import ../sight { Sight }
import ../world { World }
import ./berries
import ./foliage
import ./goats
import ./landscape
import ./markers { Circle }
import ./roots
import ./stage { Stage }
import ./threads
import ./timber

pub fn draw(
  canvas: HTMLCanvasElement,
  seen: Sight,
  view: Camera2d,
  brush: Circle?,
  followed: GoatId?,
) {
  frame = Frame.new(canvas)
  stage = stage_for(seen, view, frame.width)
  frame.render_to_screen(black, (edit pass) => {
    draw_scene(edit pass, seen, followed, stage)
    draw_markers(edit pass, seen.world, brush, stage)
  })
}

// The world alone, with no star and no brush, off the screen.
pub fn still(seen: Sight, view: Camera2d, width: Extent, height: Extent) -> Texture {
  graphics.create_texture_by_drawing(
    width,
    height,
    black.opaque(),
    (edit pass) => draw_scene(edit pass, seen, none, stage_for(seen, view, width)),
    format: :rgba8,
    sampler: Sampler { mipmaps: false },
  )
}

fn stage_for(seen: Sight, view: Camera2d, width: Extent) -> Stage {
  pixel_size = view.size.x / F32(width)
  hairline = max(pixel_size, view.size.y.abs() / 1100)
  Stage { view, pixel: pixel_size, hairline, time: seen.seconds() }
}

fn draw_scene(edit pass: RenderPass, seen: Sight, followed: GoatId?, stage: Stage) {
  pass.camera = stage.view
  pass.fill(pixel => landscape.color_at(pixel.position_2d(), stage))
  threads.draw(edit pass, seen.world.plumes.threads, stage)
  draw_tree(edit pass, seen, stage)
  draw_goats(edit pass, seen, followed, stage)
}

fn draw_tree(edit pass: RenderPass, seen: Sight, stage: Stage) {
  limbs = timber.sticks(seen)
  wood = gpu.Buffer.of(limbs)
  twigs = gpu.Buffer.of(limbs.filter(limb => limb.is_twig))
  pass.draw_quads(
    wood,
    :alpha,
    limb => limb.shadow_quad(),
    (pixel, limb) => limb.shadow_at(pixel.uv),
  )
  for index in 0..foliage.layer_count {
    layer = F32(index)
    pass.draw_quads(
      twigs,
      :alpha,
      twig => foliage.quad(twig, layer, stage),
      (pixel, twig) => foliage.color_at(pixel.uv, twig, layer, stage),
    )
  }

  pass.draw_quads(
    twigs,
    :alpha,
    twig => berries.glow_quad(twig),
    (pixel, _) => berries.glow_at(pixel.uv),
  )
  pass.draw_quads(
    wood,
    :alpha,
    limb => limb.quad(stage),
    (pixel, limb) => limb.color_at(pixel.position_2d(), stage),
  )
  roots.draw(edit pass, limbs, stage)
  pass.draw_quads(
    twigs,
    :alpha,
    twig => berries.quad(twig),
    (pixel, twig) => berries.color_at(pixel.position_2d(), twig, stage),
  )
}

// A goat that the camera follows is drawn last, so that the crowd can't hide it.
fn draw_goats(edit pass: RenderPass, seen: Sight, followed: GoatId?, stage: Stage) {
  var sprites = goats.sprites(seen)
  if followed is some(id) { sprites.swap(id, sprites.size - 1) }
  pass.draw_quads(
    gpu.Buffer.of(sprites),
    :alpha,
    goat => goat.quad(),
    (pixel, goat) => goat.color_at(pixel.uv, stage),
  )
}

fn draw_markers(edit pass: RenderPass, world: World, brush: Circle?, stage: Stage) {
  radius = min(2.6, stage.view.size.y.abs() * 0.04)
  top = Circle { center: world.ambition.beacon + vec2(0, 2.6 + radius), radius }
  pass.draw_quads(
    gpu.Buffer.of([top]),
    :alpha,
    star => star.quad(),
    (pixel, star) => star.star_at(pixel.position_2d(), stage),
  )

  outline = brush else return
  pass.draw_quads(
    gpu.Buffer.of([outline]),
    :alpha,
    ring => ring.quad(),
    (pixel, ring) => ring.outline_at(pixel.position_2d(), stage),
  )
}
