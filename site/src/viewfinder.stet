// The page's camera, and what it follows.
import shading { Vec2 }
import ./camera { Camera, Clearing, Shot }
import ./herd { GoatId }
import ./sight { Sight }
import ./world { World }

// What the camera keeps to. It's `free` once a person has moved it. A `top_goat` becomes a `goat`
// at the next frame, and `feet` is where that one was last seen.
pub type Subject = scene | free | top_goat | goat(id: GoatId, feet: Vec2)

pub var lens = Camera(1.6)
pub var subject = Subject.scene

// The camera stands back for the first plume, and stays there even if Back undoes that tipping.
var has_seen_tipping = false

// A person moves the camera, as in `Camera.drag`.
pub fn drag(from: Vec2, to: Vec2, scale: F32) {
  @lens.drag(from, to, scale)
  @subject = :free
}

pub fn look_at(chosen: Subject) { @subject = chosen }

pub fn followed_goat() -> GoatId? {
  if @subject is :goat(id, _) { id } else { none }
}

pub fn reset(world: World, aspect: F32, clearing: Clearing) {
  @has_seen_tipping = has_tipped(world)
  @lens = Camera {
    shot: scene_shot(aspect, clearing),
    aspect,
    reach: world.plumes.reach(),
    clearing,
  }

  @subject = :scene
}

fn has_tipped(world: World) -> Bool {
  world.tipping.finished > 0 or world.tipping.phase != :standing
}

fn scene_shot(aspect: F32, clearing: Clearing) -> Shot {
  usual = if @has_seen_tipping { camera.sky_shot(aspect) } else { camera.tree_shot(aspect) }
  usual.within(clearing)
}

// Moves the camera on by one frame.
pub fn track(seen: Sight, aspect: F32, clearing: Clearing, seconds: F32) {
  world = seen.world
  (@lens.aspect, @lens.clearing) = (aspect, clearing)
  if has_tipped(world) { @has_seen_tipping = true }

  // Only a whip adds threads.
  if world.tipping.phase == :whipping { @lens.reach = world.plumes.reach() }
  match @subject {
    :scene => @lens.glide(scene_shot(aspect, clearing), seconds)
    :free => {}
    :top_goat => {
      id = world.top_goat()
      @subject = :goat(id, seen.stance_of(id).feet)
    }
    :goat(id, last_seen) => {
      // The camera rides along as well as gliding, or a thrown goat would leave it behind.
      feet = seen.stance_of(id).feet
      @lens.shot.center += feet - last_seen
      @lens.glide(camera.close_up(feet), seconds)
      @subject = :goat(id, feet)
    }
  }
}
