// Tells the pointers that paint from those that move the camera. Places are a camera's `uv`s.
import shading { Vec2, vec2 }
import extra/gestures { Motion, Pointers }

// One straight movement across the window.
pub data Mark { from: Vec2, to: Vec2 }

// `width` and `height` are the window's, in the motion's own units.
pub fn Mark.of(motion: Motion, width: F64, height: F64) -> Mark {
  from = uv_of(motion.x - motion.dx, motion.y - motion.dy, width, height)
  Mark { from, to: uv_of(motion.x, motion.y, width, height) }
}

// Each mark is noted as it's made, since any number of events can come between two frames. A
// press that begins in a pause `is_dry`, and paints nothing even if it outlasts the pause.
pub type Painter {
  pointers: Pointers = Pointers(),
  is_panning: Bool = false,
  is_dry: Bool = false,
  pub is_paused: Bool = false,
  marks: List<Mark> = [],
}

pub fn Painter.new() -> Painter { Painter {} }

pub fn Painter.press(edit self, event: PointerEvent) {
  claim if @is_paused { identical(@marks, old @marks) }

  @pointers.press(event)
  @is_panning = @pointers.count() > 1 or event.button != 0 or event.shift
  @is_dry = @is_paused

  // A finger may be the first of a pinch, so it doesn't paint until it moves or lifts.
  if not @is_panning and not event.touch { @dab(place_of(event)) }
}

// A plain drag paints. Two fingers move the camera, as does a drag with Shift or another button,
// and then this returns how.
pub fn Painter.move(edit self, event: PointerEvent) -> Motion? {
  claim if @is_paused or @is_dry { identical(@marks, old @marks) }

  motion = try @pointers.move(event)
  if @is_panning { return motion }

  if not @is_dry { @note(Mark.of(motion, event.width, event.height)) }
  none
}

pub fn Painter.lift(edit self, event: PointerEvent) {
  claim if @is_paused or @is_dry { identical(@marks, old @marks) }

  if @pointers.lift(event) and not @is_panning and not @is_dry { @dab(place_of(event)) }
}

pub fn Painter.cancel(edit self, event: PointerEvent) { @pointers.cancel(event) }

pub fn Painter.dab(edit self, at: Vec2) {
  claim if @is_paused { identical(@marks, old @marks) }

  @note(Mark { from: at, to: at })
}

fn Painter.note(edit self, mark: Mark) {
  if not @is_paused { @marks.push(mark) }
}

// What has been painted since the last call.
pub fn Painter.take_marks(edit self) -> List<Mark> { replace(edit @marks, []) }

pub fn place_of(event: PointerEvent) -> Vec2 { uv_of(event.x, event.y, event.width, event.height) }

fn uv_of(x: F64, y: F64, width: F64, height: F64) -> Vec2 {
  vec2(F32(x / max(width, 1.0)), F32(y / max(height, 1.0)))
}
