// Where the words, the controls and the tree fall in windows of every shape. A kept plume makes the
// camera stand back, so most of these open with one and without.
import test_tabs { BoundingBox, BrowserTab, TestColor, css, wait }
import ./viewing { Screen, is_leaf, is_white_goat, open_under, tally }

with test_tabs

const slow_screen = Screen { frame_rate: 10 }
const touch_screen = Screen { frame_rate: 10, is_touch: true }

// Waits for the camera to glide to where it belongs in the new window.
fn reshape(tab: BrowserTab, width: Int, height: Int) {
  tab.resize(width, height)
  wait(3s)
}

fn expect_controls_in_reach(tab: BrowserTab) {
  window = tab.bounding_box(css("canvas"))
  expect not tab.overflows_horizontally(css("footer, footer label"))
  for part in tab.bounding_boxes(css("footer label, footer input, footer button")) {
    expect 0 <= part.x and part.x + part.width <= window.width
    expect part.y + part.height <= window.height
  }

  controls = tab.bounding_boxes(css("footer label, footer button"))
  expect controls.size == 9
  for k, control in controls {
    expect control.width >= 32 and control.height >= 32
    expect not controls[..k].any(other => other.overlaps(control))
  }
}

fn draw(tab: BrowserTab) {
  tab.set_gpu_drawing(true)
  wait(100ms)
  tab.set_gpu_drawing(false)
}

// The colors along the middle of one row of the canvas, across this share of its width.
fn row_of(tab: BrowserTab, row: F64, share: F64) -> List<TestColor> {
  width = tab.bounding_box(css("canvas")).width
  List.filled_by(
    40,
    k => tab.color_at(css("canvas"), width * (0.5 + share * F64(k - 20) / 40.0), row),
  )
}

// The controls have to leave the foot of the tree in sight, which is as low as the crown comes. In
// the first few seconds a crowd streams up the trunk from there, so it has to begin above them.
fn expect_foot_in_view(tab: BrowserTab) {
  draw(tab)
  (window, bottom) = (tab.bounding_box(css("canvas")), tab.bounding_box(css("footer")).y)
  trunk = 0.03 * min(window.height / window.width, 1.0)
  expect not [1.0, 2.0, 3.0].any(up => row_of(tab, bottom - up, trunk).any(is_white_goat))

  rows = List.filled_by(40, k => bottom * (1.0 - F64(k + 1) / 80.0))
  expect rows.any(row => row_of(tab, row, trunk).any(is_white_goat))
}

// The crown starts below the words, and there's bare earth in front of the roots before the
// controls begin. Only an upright window has to show that much.
fn expect_whole_tree(tab: BrowserTab) {
  draw(tab)
  words = tab.bounding_boxes(css("header, .tally, .troubles p")).map(box => box.y + box.height)
  (top, bottom) = (words.max() else panic("there's a title"), tab.bounding_box(css("footer")).y)
  rows = List.filled_by(((bottom - top) / 2.0).to_int_clamped(), k => bottom - 1.0 - F64(k) * 2.0)
  expect rows.any(
    row => row_of(tab, row, 0.1).all(color => color.r > 115 and color.r > 2 * color.g)
  )
  expect rows.any(row => row_of(tab, row, 0.5).count(is_leaf) > 5)
  expect not row_of(tab, top, 0.6).any(is_leaf) and not row_of(tab, top - 5.0, 0.6).any(is_leaf)
}

// The middle of a plume is 100 meters up. This is where the camera shows it, having stood back.
fn middle_of_plume(tab: BrowserTab) -> BoundingBox {
  (window, figures) = (tab.bounding_box(css("canvas")), tab.bounding_box(css(".tally")))
  var shot = camera.sky_shot(F32(window.width / window.height))
  if window.width <= window.height {
    shot = shot.within(Clearing {
      top: F32((figures.y + figures.height) / window.height),
      bottom: F32(tab.bounding_box(css("footer")).y / window.height),
    })
  }

  row = (0.5 - (100 - shot.center.y) / shot.height) * window.height
  BoundingBox { x: window.width / 2.0, y: row, width: 1.0, height: 1.0 }
}

test "on a phone that's held sideways, the controls don't hide where the crown touches down" {
  set_time_limit(20m)
  expect_foot_in_view(open_under(each(0, 1), screen: Screen { width: 800, height: 360 }))
}

test "on phones, tablets and laptops, either way up, the words and controls keep out of the way" {
  set_time_limit(20m)
  tab = open_under(each(0, 1), screen: slow_screen)
  wait(200ms)
  tab.click("Pause")

  // Some of these have lost a strip to the browser's own bars.
  screens = [(568, 320), (667, 375), (750, 310), (844, 390), (932, 430), (1024, 768), (1366, 600)]
  for (long, short) in screens {
    for (width, height) in [(long, short), (max(short, 360), long)] {
      reshape(tab, width, height)
      expect_foot_in_view(tab)
      expect_controls_in_reach(tab)

      figures = tab.bounding_box(css(".tally"))
      expect not figures.overlaps(middle_of_plume(tab))
      expect not figures.overlaps(tab.bounding_box(css("header")))
    }
  }
}

test "on a touch screen, every control is in reach, and none covers another or the tree" {
  set_time_limit(20m)
  tab = open_under(each(0, 1), screen: touch_screen)
  wait(200ms)
  tab.tap("Pause")
  for (long, short) in [(568, 320), (568, 360), (750, 310), (780, 360), (844, 390), (1024, 600)] {
    for (width, height) in [(long, short), (short, long)] {
      reshape(tab, width, height)
      expect_foot_in_view(tab)
      expect_controls_in_reach(tab)
    }
  }
}

test "on a phone, Pause, Back and Go on leave the tree in view and stay where they are" {
  set_time_limit(20m)
  tab = open_under(each(0, 1), screen: touch_screen)
  for (width, height) in [(390, 800), (800, 360), (360, 640), (568, 320), (1280, 800)] {
    tab.resize(width, height)
    tab.reload()
    wait(600ms)
    boxes = tab.bounding_boxes(css("footer, footer button"))
    for button in ["Pause", "Back", "Go on"] {
      before = tally(tab)
      tab.tap(button)
      wait(300ms)
      if button == "Back" { expect tally(tab) != before }
      expect tab.bounding_boxes(css("footer, footer button")) == boxes
    }

    expect_foot_in_view(tab)
  }
}

test "on a short upright phone, the whole tree shows between the words and the controls" {
  set_time_limit(20m)
  (width, height) = each((360, 512), (320, 454))
  tab = open_under(each(0, 1), screen: Screen { ..touch_screen, width, height })
  wait(200ms)
  expect_whole_tree(tab)

  pause = tab.bounding_box("Pause")
  tab.tap("Pause")
  wait(300ms)
  expect tab.bounding_box("Go on") == pause
}

// A tall window, and then the shortest or the squarest for each of the layouts.
test "in upright windows of every shape, the whole tree shows, and every control is in reach" {
  set_time_limit(20m)
  tab = open_under(each(0, 1), screen: Screen { ..touch_screen, width: 390, height: 800 })
  wait(200ms)
  for (width, height) in [(390, 800), (320, 700), (350, 454), (453, 454), (640, 641), (900, 901)] {
    reshape(tab, width, height)
    expect_whole_tree(tab)
    expect_controls_in_reach(tab)
  }
}
