// What a mouse or fingers do to the picture.
import shading { Vec2, vec2 }
import extra/gestures
import ./camera { Camera }
import ./world { World }

// What the camera keeps to. It's `free` once a person has moved it.
pub type Subject = scene | free

pub var lens = Camera(1.6)
pub var subject = Subject.scene
var pointers = gestures.Pointers.new()

pub fn press(event: PointerEvent) { @pointers.press(event) }

// Two fingers move the camera, and so does a drag with Shift held.
pub fn move(event: PointerEvent) {
  if @pointers.move(event) is some(motion) and (motion.pointer_count > 1 or event.shift) {
    steer(motion, event)
  }
}

pub fn lift(event: PointerEvent) { @pointers.cancel(event) }

pub fn turn_wheel(event: PointerEvent) {
  event.prevent_default()
  steer(gestures.wheel(event, always_zooms: true), event)
}

fn steer(motion: gestures.Motion, event: PointerEvent) {
  from = uv_of(motion.x - motion.dx, motion.y - motion.dy, event)
  @lens.drag(from, uv_of(motion.x, motion.y, event), F32(motion.scale))
  @subject = :free
}

fn uv_of(x: F64, y: F64, event: PointerEvent) -> Vec2 {
  vec2(F32(x / max(event.width, 1.0)), F32(y / max(event.height, 1.0)))
}

pub fn reset(aspect: F32) {
  @lens = Camera(aspect)
  @subject = :scene
}

// Moves the camera on by one frame. It stands back for the first plume.
pub fn track(world: World, aspect: F32, seconds: F32) {
  @lens.aspect = aspect
  has_tipped = world.tipping.count > 0 or world.tipping.phase != :standing
  match @subject {
    :scene if has_tipped => @lens.glide(camera.sky_shot(aspect), seconds)
    :scene => @lens.glide(camera.tree_shot(aspect), seconds)
    :free => {}
  }
}
