// Helpers for the tests that open the page and look at its picture.
import shading { vec2 }
import test_tabs { BrowserTab, TestColor, becomes_true, css, open_blank_tab, wait }
import ./flight { Arc }
import ./kept { Label }
import ./plumes { Plume, Strand }

pub fn open_world() -> BrowserTab {
  tab = open_undrawn()
  watch(tab, 136ms)
  tab
}

pub data Screen {
  width: Int = 1040,
  height: Int = 650,
  frame_rate: Int = 30,
  is_touch: Bool = false,
}

// The page, before its first frame.
pub fn open_undrawn(screen: Screen = Screen {}) -> BrowserTab {
  tab = open_blank_tab()
  tab.add_gpu()
  if screen.is_touch { tab.add_touch_screen() }
  tab.resize(screen.width, screen.height)
  tab.set_frame_rate(screen.frame_rate)
  tab.set_gpu_drawing(false)
  tab.visit("/")
  tab
}

// The page on seed 1, which has this many kept plumes.
pub fn open_under(count: u32, screen: Screen = Screen {}) -> BrowserTab {
  tab = open_undrawn(screen: screen)
  store_sky(tab, 1, count)
  reload(tab)
  tab
}

// The goats in the tree, on the ground and in the air, and then the plumes.
pub fn tally(tab: BrowserTab) -> List<Int> {
  tab.texts(css(".tally dd")).map(text => text.replace(",", "").to_int() else panic("not a number"))
}

pub fn plume_count(tab: BrowserTab) -> Int { tally(tab)[3] }

pub fn reload(tab: BrowserTab) {
  tab.reload()
  wait(100ms)
}

pub fn enter_seed(tab: BrowserTab, seed: u32) {
  tab.type("Seed", "{seed}")
  tab.press("enter")
  wait(100ms)
}

// Skies has to be open, and `answer` is a button of the question that follows.
pub fn forget(tab: BrowserTab, seed: u32, answer: Str) {
  tab.click("Forget seed {seed}")
  expect tab.is_visible("Forget seed {seed}'s sky?")
  tab.click(css("dialog.confirm button", text: answer))
  wait(100ms)
}

// The wait is a whole number of frames at 25 a second, so that later ones keep their length.
pub fn press_back(tab: BrowserTab, times: Int) {
  for _ in 0..times { tab.click("Back") }
  wait(80ms)
}

// Ripens the right edge, and returns within a quarter of a second of the next plume being counted.
pub fn start_whip(tab: BrowserTab) {
  before = plume_count(tab)
  tab.press_in(css("canvas"), "right")
  expect becomes_true(40s, () => plume_count(tab) > before)
}

pub fn tip(tab: BrowserTab) {
  start_whip(tab)
  wait(2s)
}

// A fan of threads that's quicker to come by than a real plume.
pub fn sample_plume(palette: u32) -> Plume {
  Plume {
    strands: List.filled_by(400, rank => {
      velocity = vec2(F32(rank % 100) / -2 - F32(palette % 4) * 20, 70 + F32(rank) / 10)
      arc = Arc { from: vec2(40, 40), velocity }
      Strand { arc, seconds: 8, nerve: F32(rank) / 400, palette, rank: u32(rank) }
    }),
  }
}

pub fn key_of(seed: u32, number: u32) -> Text {
  Label { seed, ended: Moment.from_seconds(Int(seed) * 1000 + number) }.key("sample")
}

// Stores a sky as an earlier visit would have. A higher seed was tipped more recently.
pub fn store_sky(tab: BrowserTab, seed: u32, count: u32) {
  for number in 1..=count {
    tab.store_file(key_of(seed, number), kept.encode(seed, sample_plume(number)))
  }
}

// Lets time pass, and draws only the last frame, since a test's GPU is slow.
pub fn watch(tab: BrowserTab, time: Duration) {
  wait(time)
  tab.set_gpu_drawing(true)
  wait(34ms)
  tab.set_gpu_drawing(false)
}

// The pixel that shows a place in the world. The window is 208 meters by 130, at 5 pixels a meter.
pub fn pixel_of(x: F64, y: F64) -> (F64, F64) { (520.0 + x * 5.0, 520.0 - y * 5.0) }

pub fn color_of(tab: BrowserTab, x: F64, y: F64) -> TestColor {
  (column, row) = pixel_of(x, y)
  tab.color_at(css("canvas"), column, row)
}

// The colors at 49 places in a square that's centered there, and is `size` meters wide.
pub fn patch(tab: BrowserTab, x: F64, y: F64, size: F64) -> List<TestColor> {
  gap = size / 6.0
  List.filled_by(49, k => color_of(tab, x + F64(k % 7 - 3) * gap, y + F64(k / 7 - 3) * gap))
}

// The colors along a line across the high sky.
pub fn high_sky(tab: BrowserTab) -> List<TestColor> {
  List.filled_by(150, k => tab.color_at(css("canvas"), 150.0 + F64(k) * 5.0, 110.0))
}

pub fn is_leaf(color: TestColor) -> Bool { color.g > color.r and color.g > color.b }

pub fn is_bark(color: TestColor) -> Bool {
  color.g < color.r < 115 and color.r > 45 and color.b < 65
}

pub fn is_white_goat(color: TestColor) -> Bool { color.r > 195 and color.g > 180 and color.b > 160 }

pub fn is_fruit(color: TestColor) -> Bool { color.r > 225 and color.g > 150 and color.b < 90 }

// Drags the brush in a straight line between two places in the world.
pub fn paint(tab: BrowserTab, from: (F64, F64), to: (F64, F64)) {
  (start, end) = (pixel_of(from.0, from.1), pixel_of(to.0, to.1))
  tab.point_at(css("canvas"), start.0, start.1)
  tab.pointer_down()
  tab.point_at(css("canvas"), end.0, end.1)
  tab.pointer_up()
}
