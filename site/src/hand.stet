// What a mouse or fingers do to the picture.
import shading { Vec2, vec2 }
import extra/gestures
import ./art/markers { Circle }
import ./camera { Camera }
import ./fruit { Stroke }
import ./herd { GoatId }
import ./world { World }

// What the camera keeps to. It's `free` once a person has moved it. A `top_goat` becomes a `goat`
// at the next frame, and `feet` is where that one was last seen.
pub type Subject = scene | free | top_goat | goat(id: GoatId, feet: Vec2)

pub var lens = Camera(1.6)
pub var subject = Subject.scene
var pointers = gestures.Pointers.new()

// Where the brush is in the window, and where its stroke had got to at the last frame.
var cursor: Vec2? = none
var stroke_start: Vec2? = none
var is_panning = false
var is_hovering = false
var keyed_stroke: Stroke? = none

pub fn press(event: PointerEvent) {
  @pointers.press(event)
  @is_panning = @pointers.count() > 1 or event.button != 0 or event.shift
  @cursor = uv_of(event.x, event.y, event)

  // A finger may be the first of a pinch, so it doesn't paint until it moves or lifts.
  if not @is_panning and not event.touch { @stroke_start = @cursor }
}

// A plain drag paints. Two fingers move the camera, as does a drag with Shift or another button.
pub fn move(event: PointerEvent) {
  if @pointers.move(event) is some(motion) {
    if @is_panning {
      steer(motion, event)
    } else if @stroke_start is none {
      @stroke_start = @cursor
    }
  }

  @cursor = uv_of(event.x, event.y, event)
  @is_hovering = true
}

pub fn lift(event: PointerEvent) {
  if @pointers.lift(event) and not @is_panning { @stroke_start = @cursor }
}

pub fn cancel(event: PointerEvent) { @pointers.cancel(event) }

// This is the brush for someone who has only a keyboard.
pub fn ripen_side(side: F32) { @keyed_stroke = Stroke.down_edge(side) }

pub fn leave() { @is_hovering = false }

// The brush keeps its size in the window, so zooming in makes it finer.
fn brush_radius() -> F32 { min(@lens.shot.height * 0.095, 13) }

pub fn brush() -> Circle? {
  if not @is_hovering { return none }
  Circle { center: @lens.place_at(try @cursor), radius: brush_radius() }
}

// What has been painted since the last call.
pub fn take_stroke() -> Stroke? {
  if @keyed_stroke.take() is some(stroke) { return stroke }

  from = @lens.place_at(try @stroke_start.take())
  Stroke { from, to: @lens.place_at(try @cursor), radius: brush_radius() }
}

pub fn turn_wheel(event: PointerEvent) {
  event.prevent_default()
  steer(gestures.wheel(event, always_zooms: true), event)
}

fn steer(motion: gestures.Motion, event: PointerEvent) {
  from = uv_of(motion.x - motion.dx, motion.y - motion.dy, event)
  @lens.drag(from, uv_of(motion.x, motion.y, event), F32(motion.scale))
  @subject = :free
}

fn uv_of(x: F64, y: F64, event: PointerEvent) -> Vec2 {
  vec2(F32(x / max(event.width, 1.0)), F32(y / max(event.height, 1.0)))
}

pub fn look_at(chosen: Subject) { @subject = chosen }

pub fn followed_goat() -> GoatId? {
  if @subject is :goat(id, _) { id } else { none }
}

pub fn reset(aspect: F32) {
  @lens = Camera(aspect)
  @subject = :scene
}

// Moves the camera on by one frame. It stands back for the first plume.
pub fn track(world: World, aspect: F32, seconds: F32) {
  @lens.aspect = aspect
  has_tipped = world.tipping.count > 0 or world.tipping.phase != :standing
  match @subject {
    :scene if has_tipped => @lens.glide(camera.sky_shot(aspect), seconds)
    :scene => @lens.glide(camera.tree_shot(aspect), seconds)
    :free => {}
    :top_goat => {
      id = world.top_goat()
      @subject = :goat(id, world.stance_of(id).feet)
    }
    :goat(id, last_seen) => {
      // The camera rides along as well as gliding, or a thrown goat would leave it behind.
      feet = world.stance_of(id).feet
      @lens.shot.center += feet - last_seen
      @lens.glide(camera.close_up(feet), seconds)
      @subject = :goat(id, feet)
    }
  }
}
