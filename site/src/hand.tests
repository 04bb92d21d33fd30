import test_tabs { css, wait }
import ./viewing { color_of, is_fruit, open_world, paint, patch, pixel_of, tally, watch }

with test_tabs

test "the brush has an outline, and turns the fruit gold along its stroke alone" {
  set_time_limit(20m)
  tab = open_world()
  expect patch(tab, 30.0, 52.0, 11.0).count(is_fruit) == 0

  paint(tab, (30.0, 30.0), (30.0, 85.0))
  watch(tab, 500ms)
  along_the_stroke =
    patch(tab, 30.0, 45.0, 11.0) + patch(tab, 30.0, 52.0, 11.0) + patch(tab, 30.0, 59.0, 11.0)
  expect along_the_stroke.count(is_fruit) >= 8
  expect patch(tab, -30.0, 52.0, 11.0).count(is_fruit) == 0
  expect color_of(tab, 30.0, 97.3).r > color_of(tab, 30.0, 99.0).r + 60
}

test "the brush ripens nothing where it wasn't pressed, however late the next frame is" {
  set_time_limit(20m)
  is_pinch = each(false, true)
  tab = open_world()

  // The world waits for the GPU, so all that follows comes between two of its steps. The crown
  // lies between these two places in the sky.
  tab.lose_gpu(1s)
  wait(100ms)
  (left, right) = (pixel_of(-90.0, 52.0), pixel_of(90.0, 52.0))
  if is_pinch {
    tab.finger_down(css("canvas"), left.0, left.1, finger: 1)
    tab.finger_move(css("canvas"), left.0 - 30.0, left.1, finger: 1)
    tab.finger_down(css("canvas"), right.0, right.1, finger: 2)
  } else {
    paint(tab, (-90.0, 52.0), (-90.0, 52.0))
    tab.point_at(css("canvas"), right.0, right.1)
  }

  before = tally(tab)
  wait(4s)
  expect tally(tab) != before
  expect tab.texts(css(".remark")) == ["Brush one side of the crown to ripen its fruit."]
}

test "the left arrow ripens the left side" {
  set_time_limit(20m)
  tab = open_world()
  tab.press_in(css("canvas"), "left")
  watch(tab, 500ms)
  expect (patch(tab, -38.0, 45.0, 11.0) + patch(tab, -36.0, 54.0, 11.0)).count(is_fruit) >= 4
  expect patch(tab, 38.0, 48.0, 11.0).count(is_fruit) == 0
}

test "a pinch zooms in on what's between the fingers, and the wheel zooms out again" {
  set_time_limit(20m)
  tab = open_world()
  expect color_of(tab, -84.0, 42.0).g < 200

  (column, row) = pixel_of(-84.0, 28.0)
  tab.finger_down(css("canvas"), column, row - 15.0, finger: 1)
  tab.finger_down(css("canvas"), column, row + 15.0, finger: 2)
  tab.finger_move(css("canvas"), column, row - 120.0, finger: 1)
  tab.finger_move(css("canvas"), column, row + 120.0, finger: 2)
  tab.cancel_touch()
  watch(tab, 100ms)
  expect color_of(tab, -84.0, 42.0).g > 210

  for _ in 0..12 { tab.scroll_by(css("canvas"), 0.0, 100.0) }
  watch(tab, 100ms)
  expect color_of(tab, -84.0, 42.0).g < 200
}

test "keys alone zoom, pan and ripen a chosen place" {
  set_time_limit(20m)
  tab = open_world()
  tab.focus(css("canvas"))

  // The window is now 104 meters by 65, and an arrow moves it by a tenth. These lead to the sun.
  tab.press("+")
  for _ in 0..8 { tab.press("shift+left") }
  for _ in 0..2 { tab.press("down") }
  tab.press("enter")
  watch(tab, 300ms)
  expect tab.color_at(css("canvas"), 504.0, 280.0).g > 210
  expect tab.is_visible("Brush one side of the crown to ripen its fruit.")

  // And these lead to the left of the crown.
  for _ in 0..5 { tab.press("shift+right") }
  for _ in 0..4 { tab.press("up") }
  tab.press("enter")
  watch(tab, 500ms)
  expect patch(tab, 0.0, 39.0, 16.0).count(is_fruit) >= 3
  expect tab.is_visible("A few are tempted. Ripen more, to tempt them all.")
}
