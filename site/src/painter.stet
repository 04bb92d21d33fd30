// Tells the pointers that paint from those that move the camera. Places are a camera's `uv`s.
import shading { Vec2, vec2 }
import extra/gestures { Motion, Pointers }

// One straight movement of the brush.
pub data Mark { from: Vec2, to: Vec2 }

// `cursor` is where the brush is, and `start` is where its stroke had got to at the last frame.
pub type Painter {
  pointers: Pointers = Pointers(),
  is_panning: Bool = false,
  cursor: Vec2 = Vec2.zero(),
  start: Vec2? = none,
}

pub fn Painter.new() -> Painter { Painter {} }

pub fn Painter.press(edit self, event: PointerEvent) {
  @pointers.press(event)
  @is_panning = @pointers.count() > 1 or event.button != 0 or event.shift
  @cursor = uv_of(event.x, event.y, event)

  // A finger may be the first of a pinch, so it doesn't paint until it moves or lifts.
  if not @is_panning and not event.touch { @start = @cursor }
}

// A plain drag paints. Two fingers move the camera, as does a drag with Shift or another button,
// and then this returns how.
pub fn Painter.move(edit self, event: PointerEvent) -> Motion? {
  motion = @pointers.move(event)
  if motion is not none and not @is_panning and @start is none { @start = @cursor }
  @cursor = uv_of(event.x, event.y, event)
  if @is_panning { motion } else { none }
}

pub fn Painter.lift(edit self, event: PointerEvent) {
  if @pointers.lift(event) and not @is_panning { @start = @cursor }
}

pub fn Painter.cancel(edit self, event: PointerEvent) { @pointers.cancel(event) }

// What has been painted since the last call.
pub fn Painter.take_marks(edit self) -> List<Mark> {
  from = @start.take() else return []
  [Mark { from, to: @cursor }]
}

pub fn uv_of(x: F64, y: F64, event: PointerEvent) -> Vec2 {
  vec2(F32(x / max(event.width, 1.0)), F32(y / max(event.height, 1.0)))
}
