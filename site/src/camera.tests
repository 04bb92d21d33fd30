import ./flight { Arc, Flight }
import ./plumes { Plumes, Thread }

test "zooming keeps the place under the pointer where it is, and slows time" {
  var camera = Camera(1.6)
  pointer = vec2(0.6, 0.3)
  before = camera.place_at(pointer)
  expect camera.time_scale() == 1

  camera.drag(pointer, pointer, 13)
  expect (camera.place_at(pointer) - before).length() < 0.001
  expect camera.shot.height == 10 and camera.time_scale() < 0.25
}

test "no run of gestures loses the scene" (gestures: List<(i8, i8, u8)>) {
  var camera = Camera(1.6)
  for (across, down, scale) in gestures {
    camera.drag(vec2(0.5, 0.5), vec2(F32(across), F32(down)) / 50, F32(scale) / 20)
    corner = camera.place_at(vec2(1, 1))
    expect 3 <= camera.shot.height <= 168
    expect corner.x.abs() < 135 and -34 < corner.y < 135
  }
}

test "a glide ends at its goal" {
  var camera = Camera(1.6)
  goal = each(sky_shot(1.6), Shot { center: vec2(20, 75), height: 6 })
  for _ in 0..240 { camera.glide(goal, 0.02) }
  expect (camera.shot.center - goal.center).length() < 0.01
  expect camera.shot.height.is_near(goal.height, 0.01)
}

test "in any window, zooming out brings all of every thread into view" (
  throws: List<(i8, u8, i8, i8)>,
  width: u8,
  height: u8,
) {
  var plumes = Plumes()
  for (x, y, across, up) in throws {
    arc = Arc { from: vec2(F32(x), F32(y)) / 2, velocity: vec2(F32(across), F32(up)) * 2 }
    plumes.add([Thread.of(1, 0, Flight.new(0, arc, 0), 0) else panic("goat 0 leaves a thread")])
  }

  aspect = (F32(width) + 30) / (F32(height) + 30)
  var camera = Camera { shot: close_up(vec2(30, 60)), aspect, reach: plumes.reach() }
  for _ in 0..40 { camera.drag(vec2(0.9, 0.1), vec2(0.9, 0.1), 0.8) }

  (top_left, bottom_right) = (camera.place_at(vec2(0, 0)), camera.place_at(vec2(1, 1)))
  for thread in plumes.threads {
    for k in 0..=100 {
      at = thread.strand.arc.at(thread.strand.seconds * F32(k) / 100)
      expect top_left.x < at.x < bottom_right.x and bottom_right.y < at.y < top_left.y
    }
  }
}

fn expect_tree_in_clearing(camera: Camera) {
  Clearing { top, bottom } = camera.clearing
  expect camera.place_at(vec2(0, top)).y > 84 and camera.place_at(vec2(0, bottom)).y < -9
  expect camera.place_at(vec2(0, top)).x < -65 and camera.place_at(vec2(1, top)).x > 65
}

test "in any upright window, the tree is clear of the words and controls, even zoomed right out" (
  wider: u8,
  taller: u8,
  words: u8,
  controls: u8,
  reach: (u8, u8),
) {
  width = 320 + F32(wider) * 4
  height = max(width, 454) + F32(taller) * 4
  clearing = Clearing { top: F32(words % 180) / height, bottom: 1 - F32(controls % 180) / height }
  aspect = width / height
  for usual in [tree_shot(aspect), sky_shot(aspect)] {
    shot = usual.within(clearing)
    var camera = Camera { shot, aspect, reach: vec2(F32(reach.0), F32(reach.1)), clearing }
    expect_tree_in_clearing(camera)

    // Taking hold of the camera doesn't jolt it.
    camera.drag(vec2(0.5, 0.5), vec2(0.5, 0.5), 1)
    expect (camera.shot.center - shot.center).length() < 0.01

    for _ in 0..40 { camera.drag(vec2(0.9, 0.1), vec2(0.9, 0.1), 0.8) }
    expect_tree_in_clearing(camera)
    expect camera.place_at(vec2(1, 0)).x > camera.reach.x
    expect camera.place_at(vec2(1, 0)).y > camera.reach.y
  }
}

test "a window with room to spare keeps its usual shots" {
  clearing = Clearing { top: 125.0 / 800, bottom: 668.0 / 800 }
  shot = each(tree_shot(390.0 / 800), sky_shot(390.0 / 800))
  expect shot.within(clearing) == shot
}
