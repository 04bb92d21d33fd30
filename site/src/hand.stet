// Turns what a mouse, fingers or keys do on the picture into requests and moves of the camera.
import shading { Vec2, vec2 }
import extra/gestures
import ./art/markers { Circle }
import ./fruit { Stroke }
import ./painter { Painter, Swipe }
import ./requests
import ./viewfinder

var brushwork = Painter()

// Where the brush is in the window, if it's over the picture.
var cursor: Vec2? = none

pub fn press(event: PointerEvent) {
  if @brushwork.press(event, requests.is_paused) is some(dab) { requests.add(:swipe(dab)) }
}

pub fn move(event: PointerEvent) {
  match @brushwork.move(event) {
    :paint(swipe) => requests.add(:swipe(swipe))
    :steer(motion) => steer(motion, event.width, event.height)
    none => {}
  }

  @cursor = painter.place_of(event)
}

pub fn lift(event: PointerEvent) {
  if @brushwork.lift(event) is some(dab) { requests.add(:swipe(dab)) }
}

pub fn cancel(event: PointerEvent) { @brushwork.cancel(event) }

// Left and right ripen that edge of the crown. The other keys move the camera, and hold the brush
// in the middle of the window.
pub fn press_key(event: KeyEvent) {
  middle = vec2(0.5, 0.5)
  match event.key {
    "ArrowLeft" if not event.shift => requests.add(:edge(-1))
    "ArrowRight" if not event.shift => requests.add(:edge(1))
    "Enter" | " " => {
      requests.add(:swipe(Swipe.at(middle)))
      @cursor = middle
    }
    else => {
      motion = gestures.key(event, 1.0, 1.0) else return
      steer(motion, 1.0, 1.0)
      @cursor = middle
    }
  }
}

pub fn leave() { @cursor = none }

// The brush keeps its size in the window, so zooming in makes it finer.
fn brush_radius() -> F32 { min(viewfinder.lens.shot.height * 0.095, 13) }

pub fn brush() -> Circle? {
  Circle { center: viewfinder.lens.place_at(try @cursor), radius: brush_radius() }
}

// What a swipe paints in the world, as the camera stands now.
pub fn stroke_of(swipe: Swipe) -> Stroke {
  lens = viewfinder.lens
  Stroke { from: lens.place_at(swipe.from), to: lens.place_at(swipe.to), radius: brush_radius() }
}

pub fn turn_wheel(event: PointerEvent) {
  event.prevent_default()
  steer(gestures.wheel(event, always_zooms: true), event.width, event.height)
}

fn steer(motion: gestures.Motion, width: F64, height: F64) {
  Swipe { from, to } = Swipe.of(motion, width, height)
  viewfinder.drag(from, to, F32(motion.scale))
}
