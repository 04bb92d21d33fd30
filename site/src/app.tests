import test_tabs { BrowserTab, TestColor, css, open_blank_tab, open_tab, wait }

with test_tabs

// The window shows 240 meters by 150, at 4 pixels to the meter.
fn open_world() -> BrowserTab {
  tab = open_blank_tab()
  tab.add_gpu()
  tab.resize(960, 600)
  tab.set_frame_rate(30)
  tab.visit("/")
  wait(100ms)
  tab
}

// The color at a place in the world, in meters from the foot of the tree.
fn color_of(tab: BrowserTab, x: F64, y: F64) -> TestColor {
  tab.color_at(css("canvas"), 480.0 + x * 4.0, 468.0 - y * 4.0)
}

test "without WebGPU, the page says that it needs it" {
  expect open_tab("/").is_visible("This page needs WebGPU.")
}

test "the evening has a blue sky, a low sun and red ground" {
  tab = open_world()
  (sky, sun, earth) =
    (color_of(tab, 80.0, 105.0), color_of(tab, -84.0, 30.0), color_of(tab, 0.0, -16.0))
  expect sky.b > sky.r + 20 and sky.b < 130
  expect sun.r > 240 and sun.g > 210
  expect earth.r > 120 and earth.r > 2 * earth.g
}
