test "zooming keeps the place under the pointer where it is, and slows time" {
  var camera = Camera(1.6)
  pointer = vec2(0.6, 0.3)
  before = camera.place_at(pointer)
  expect camera.time_scale() == 1

  camera.drag(pointer, pointer, 13)
  expect (camera.place_at(pointer) - before).length() < 0.001
  expect camera.shot.height == 10 and camera.time_scale() < 0.25
}

test "no run of gestures loses the scene" (gestures: List<(i8, i8, u8)>) {
  var camera = Camera(1.6)
  for (across, down, scale) in gestures {
    camera.drag(vec2(0.5, 0.5), vec2(F32(across), F32(down)) / 50, F32(scale) / 20)
    corner = camera.place_at(vec2(1, 1))
    expect 3 <= camera.shot.height <= 168
    expect corner.x.abs() < 135 and -34 < corner.y < 135
  }
}

test "a glide ends at its goal" {
  var camera = Camera(1.6)
  goal = each(sky_shot(1.6), Shot { center: vec2(20, 75), height: 6 })
  for _ in 0..240 { camera.glide(goal, 0.02) }
  expect (camera.shot.center - goal.center).length() < 0.01
  expect camera.shot.height.is_near(goal.height, 0.01)
}
