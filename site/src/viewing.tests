// Helpers for the tests that open the page and look at its picture.
import test_tabs { BrowserTab, TestColor, css, open_blank_tab, wait }

pub fn open_world() -> BrowserTab {
  tab = open_blank_tab()
  tab.add_gpu()
  tab.resize(1040, 650)
  tab.set_frame_rate(30)
  tab.set_gpu_drawing(false)
  tab.visit("/")
  watch(tab, 136ms)
  tab
}

// Lets time pass, and draws only the last frame, since a test's GPU is slow.
pub fn watch(tab: BrowserTab, time: Duration) {
  wait(time)
  tab.set_gpu_drawing(true)
  wait(34ms)
  tab.set_gpu_drawing(false)
}

// The pixel that shows a place in the world. The window is 208 meters by 130, at 5 pixels a meter.
pub fn pixel_of(x: F64, y: F64) -> (F64, F64) { (520.0 + x * 5.0, 520.0 - y * 5.0) }

pub fn color_of(tab: BrowserTab, x: F64, y: F64) -> TestColor {
  (column, row) = pixel_of(x, y)
  tab.color_at(css("canvas"), column, row)
}

// The colors at 49 places in a square that's centered there, and is `size` meters wide.
pub fn patch(tab: BrowserTab, x: F64, y: F64, size: F64) -> List<TestColor> {
  gap = size / 6.0
  List.filled_by(49, k => color_of(tab, x + F64(k % 7 - 3) * gap, y + F64(k / 7 - 3) * gap))
}

pub fn is_leaf(color: TestColor) -> Bool { color.g > color.r and color.g > color.b }

pub fn is_bark(color: TestColor) -> Bool {
  color.g < color.r < 115 and color.r > 45 and color.b < 65
}

pub fn is_white_goat(color: TestColor) -> Bool { color.r > 195 and color.g > 180 and color.b > 160 }

pub fn is_fruit(color: TestColor) -> Bool { color.r > 225 and color.g > 150 and color.b < 90 }

// Drags the brush in a straight line between two places in the world.
pub fn paint(tab: BrowserTab, from: (F64, F64), to: (F64, F64)) {
  (start, end) = (pixel_of(from.0, from.1), pixel_of(to.0, to.1))
  tab.point_at(css("canvas"), start.0, start.1)
  tab.pointer_down()
  tab.point_at(css("canvas"), end.0, end.1)
  tab.pointer_up()
}
