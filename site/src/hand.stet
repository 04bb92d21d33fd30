// What a mouse, fingers or keys do to the picture.
import shading { Vec2, vec2 }
import extra/gestures
import ./art/markers { Circle }
import ./camera { Camera, Clearing, Shot }
import ./fruit { Stroke }
import ./herd { GoatId }
import ./painter { Painter, Swipe }
import ./requests
import ./sight { Sight }
import ./world { World }

// What the camera keeps to. It's `free` once a person has moved it. A `top_goat` becomes a `goat`
// at the next frame, and `feet` is where that one was last seen.
pub type Subject = scene | free | top_goat | goat(id: GoatId, feet: Vec2)

pub var lens = Camera(1.6)
pub var subject = Subject.scene
var brushwork = Painter()

// The camera stands back for the first plume, and stays there even if Back undoes that tipping.
var has_seen_tipping = false

// Where the brush is in the window, if it's over the picture.
var cursor: Vec2? = none

pub fn press(event: PointerEvent) {
  if @brushwork.press(event, requests.is_paused) is some(dab) { requests.add(:swipe(dab)) }
}

pub fn move(event: PointerEvent) {
  match @brushwork.move(event) {
    :paint(swipe) => requests.add(:swipe(swipe))
    :steer(motion) => steer(motion, event.width, event.height)
    none => {}
  }

  @cursor = painter.place_of(event)
}

pub fn lift(event: PointerEvent) {
  if @brushwork.lift(event) is some(dab) { requests.add(:swipe(dab)) }
}

pub fn cancel(event: PointerEvent) { @brushwork.cancel(event) }

// Left and right ripen that edge of the crown. The other keys move the camera, and hold the brush
// in the middle of the window.
pub fn press_key(event: KeyEvent) {
  middle = vec2(0.5, 0.5)
  match event.key {
    "ArrowLeft" if not event.shift => requests.add(:edge(-1))
    "ArrowRight" if not event.shift => requests.add(:edge(1))
    "Enter" | " " => {
      requests.add(:swipe(Swipe.at(middle)))
      @cursor = middle
    }
    else => {
      motion = gestures.key(event, 1.0, 1.0) else return
      steer(motion, 1.0, 1.0)
      @cursor = middle
    }
  }
}

pub fn leave() { @cursor = none }

// The brush keeps its size in the window, so zooming in makes it finer.
fn brush_radius() -> F32 { min(@lens.shot.height * 0.095, 13) }

pub fn brush() -> Circle? {
  Circle { center: @lens.place_at(try @cursor), radius: brush_radius() }
}

// What a swipe paints in the world, as the camera stands now.
pub fn stroke_of(swipe: Swipe) -> Stroke {
  Stroke { from: @lens.place_at(swipe.from), to: @lens.place_at(swipe.to), radius: brush_radius() }
}

pub fn turn_wheel(event: PointerEvent) {
  event.prevent_default()
  steer(gestures.wheel(event, always_zooms: true), event.width, event.height)
}

fn steer(motion: gestures.Motion, width: F64, height: F64) {
  Swipe { from, to } = Swipe.of(motion, width, height)
  @lens.drag(from, to, F32(motion.scale))
  @subject = :free
}

pub fn look_at(chosen: Subject) { @subject = chosen }

pub fn followed_goat() -> GoatId? {
  if @subject is :goat(id, _) { id } else { none }
}

pub fn reset(world: World, aspect: F32, clearing: Clearing) {
  @has_seen_tipping = has_tipped(world)
  @lens = Camera {
    shot: scene_shot(aspect, clearing),
    aspect,
    reach: world.plumes.reach(),
    clearing,
  }

  @subject = :scene
}

fn has_tipped(world: World) -> Bool {
  world.tipping.finished > 0 or world.tipping.phase != :standing
}

fn scene_shot(aspect: F32, clearing: Clearing) -> Shot {
  usual = if @has_seen_tipping { camera.sky_shot(aspect) } else { camera.tree_shot(aspect) }
  usual.within(clearing)
}

// Moves the camera on by one frame.
pub fn track(seen: Sight, aspect: F32, clearing: Clearing, seconds: F32) {
  world = seen.world
  (@lens.aspect, @lens.clearing) = (aspect, clearing)
  if has_tipped(world) { @has_seen_tipping = true }

  // Only a whip adds threads.
  if world.tipping.phase == :whipping { @lens.reach = world.plumes.reach() }
  match @subject {
    :scene => @lens.glide(scene_shot(aspect, clearing), seconds)
    :free => {}
    :top_goat => {
      id = world.top_goat()
      @subject = :goat(id, seen.stance_of(id).feet)
    }
    :goat(id, last_seen) => {
      // The camera rides along as well as gliding, or a thrown goat would leave it behind.
      feet = seen.stance_of(id).feet
      @lens.shot.center += feet - last_seen
      @lens.glide(camera.close_up(feet), seconds)
      @subject = :goat(id, feet)
    }
  }
}
