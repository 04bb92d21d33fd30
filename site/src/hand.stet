// What a mouse, fingers or keys do to the picture.
import shading { Vec2, vec2 }
import extra/gestures
import ./art/markers { Circle }
import ./camera { Camera, Clearing, Shot }
import ./fruit { Stroke }
import ./herd { GoatId }
import ./painter { Mark, Painter }
import ./sight { Sight }
import ./world { World }

// What the camera keeps to. It's `free` once a person has moved it. A `top_goat` becomes a `goat`
// at the next frame, and `feet` is where that one was last seen.
pub type Subject = scene | free | top_goat | goat(id: GoatId, feet: Vec2)

pub var lens = Camera(1.6)
pub var subject = Subject.scene
var brushwork = Painter()

// The camera stands back for the first plume, and stays there even if Back undoes that tipping.
var has_seen_tipping = false

// A pause stops the world and the brush, but not the camera.
pub live is_paused = @brushwork.is_paused

pub fn set_paused(is_stopped: Bool) { @brushwork.is_paused = is_stopped }

// Where the brush is in the window, if it's over the picture.
var cursor: Vec2? = none

// The edges of the crown that keys have asked for since the last frame.
var keyed_sides: List<F32> = []

pub fn press(event: PointerEvent) { @brushwork.press(event) }

pub fn move(event: PointerEvent) {
  if @brushwork.move(event) is some(motion) { steer(motion, event.width, event.height) }
  @cursor = painter.place_of(event)
}

pub fn lift(event: PointerEvent) { @brushwork.lift(event) }

pub fn cancel(event: PointerEvent) { @brushwork.cancel(event) }

// Left and right ripen that edge of the crown. The other keys move the camera, and hold the brush
// in the middle of the window.
pub fn press_key(event: KeyEvent) {
  middle = vec2(0.5, 0.5)
  match event.key {
    "ArrowLeft" if not event.shift => ask_for_side(-1)
    "ArrowRight" if not event.shift => ask_for_side(1)
    "Enter" | " " => {
      @brushwork.dab(middle)
      @cursor = middle
    }
    else => {
      motion = gestures.key(event, 1.0, 1.0) else return
      steer(motion, 1.0, 1.0)
      @cursor = middle
    }
  }
}

fn ask_for_side(side: F32) {
  if not @is_paused { @keyed_sides.push(side) }
}

pub fn take_sides() -> List<F32> { replace(edit @keyed_sides, []) }

pub fn leave() { @cursor = none }

// The brush keeps its size in the window, so zooming in makes it finer.
fn brush_radius() -> F32 { min(@lens.shot.height * 0.095, 13) }

pub fn brush() -> Circle? {
  Circle { center: @lens.place_at(try @cursor), radius: brush_radius() }
}

// What has been painted since the last call.
pub fn take_strokes() -> List<Stroke> {
  marks = @brushwork.take_marks()
  marks.map(mark => Stroke {
    from: @lens.place_at(mark.from),
    to: @lens.place_at(mark.to),
    radius: brush_radius(),
  })
}

// Back undoes even what the world hasn't been given yet.
pub fn drop_strokes() {
  _ = @brushwork.take_marks()
  @keyed_sides.clear()
}

pub fn turn_wheel(event: PointerEvent) {
  event.prevent_default()
  steer(gestures.wheel(event, always_zooms: true), event.width, event.height)
}

fn steer(motion: gestures.Motion, width: F64, height: F64) {
  Mark { from, to } = Mark.of(motion, width, height)
  @lens.drag(from, to, F32(motion.scale))
  @subject = :free
}

pub fn look_at(chosen: Subject) { @subject = chosen }

pub fn followed_goat() -> GoatId? {
  if @subject is :goat(id, _) { id } else { none }
}

pub fn reset(world: World, aspect: F32, clearing: Clearing) {
  @has_seen_tipping = has_tipped(world)
  @lens = Camera {
    shot: scene_shot(aspect, clearing),
    aspect,
    reach: world.plumes.reach(),
    clearing,
  }

  @subject = :scene
}

fn has_tipped(world: World) -> Bool {
  world.tipping.finished > 0 or world.tipping.phase != :standing
}

fn scene_shot(aspect: F32, clearing: Clearing) -> Shot {
  usual = if @has_seen_tipping { camera.sky_shot(aspect) } else { camera.tree_shot(aspect) }
  usual.within(clearing)
}

// Moves the camera on by one frame.
pub fn track(seen: Sight, aspect: F32, clearing: Clearing, seconds: F32) {
  world = seen.world
  (@lens.aspect, @lens.clearing) = (aspect, clearing)
  if has_tipped(world) { @has_seen_tipping = true }

  // Only a whip adds threads.
  if world.tipping.phase == :whipping { @lens.reach = world.plumes.reach() }
  match @subject {
    :scene => @lens.glide(scene_shot(aspect, clearing), seconds)
    :free => {}
    :top_goat => {
      id = world.top_goat()
      @subject = :goat(id, seen.stance_of(id).feet)
    }
    :goat(id, last_seen) => {
      // The camera rides along as well as gliding, or a thrown goat would leave it behind.
      feet = seen.stance_of(id).feet
      @lens.shot.center += feet - last_seen
      @lens.glide(camera.close_up(feet), seconds)
      @subject = :goat(id, feet)
    }
  }
}
