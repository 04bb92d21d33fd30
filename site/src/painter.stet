// Tells the pointers that paint from those that move the camera. Places are a camera's `uv`s.
import shading { Vec2, vec2 }
import extra/gestures { Motion, Pointers }

// One straight movement across the window.
pub data Swipe { from: Vec2, to: Vec2 }

// A dab, which doesn't move.
pub fn Swipe.at(place: Vec2) -> Swipe { Swipe { from: place, to: place } }

// `width` and `height` are the window's, in the motion's own units.
pub fn Swipe.of(motion: Motion, width: F64, height: F64) -> Swipe {
  from = uv_of(motion.x - motion.dx, motion.y - motion.dy, width, height)
  Swipe { from, to: uv_of(motion.x, motion.y, width, height) }
}

pub type Drag = paint(Swipe) | steer(Motion)

// A press that begins in a pause `is_dry`, and paints nothing even if it outlasts the pause.
pub type Painter { pointers: Pointers = Pointers(), is_panning: Bool = false, is_dry: Bool = false }

pub fn Painter.new() -> Painter { Painter {} }

// Returns what it paints, as `lift` does.
pub fn Painter.press(edit self, event: PointerEvent, is_paused: Bool) -> Swipe? {
  claim if is_paused { result is none and @is_dry }

  @pointers.press(event)
  @is_panning = @pointers.count() > 1 or event.button != 0 or event.shift
  @is_dry = is_paused

  // A finger may be the first of a pinch, so it doesn't paint until it moves or lifts.
  if @is_panning or @is_dry or event.touch { none } else { Swipe.at(place_of(event)) }
}

// A plain drag paints. Two fingers move the camera, as does a drag with Shift or another button.
pub fn Painter.move(edit self, event: PointerEvent) -> Drag? {
  claim if @is_dry { result is not :paint(_) }

  motion = try @pointers.move(event)
  if @is_panning { return :steer(motion) }
  if @is_dry { none } else { :paint(Swipe.of(motion, event.width, event.height)) }
}

pub fn Painter.lift(edit self, event: PointerEvent) -> Swipe? {
  claim if @is_dry { result is none }

  is_tap = @pointers.lift(event)
  if is_tap and not @is_panning and not @is_dry { Swipe.at(place_of(event)) } else { none }
}

pub fn Painter.cancel(edit self, event: PointerEvent) { @pointers.cancel(event) }

pub fn place_of(event: PointerEvent) -> Vec2 { uv_of(event.x, event.y, event.width, event.height) }

fn uv_of(x: F64, y: F64, width: F64, height: F64) -> Vec2 {
  vec2(F32(x / max(width, 1.0)), F32(y / max(height, 1.0)))
}
