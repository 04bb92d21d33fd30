import test_tabs { BoundingBox, BrowserTab, TestColor, css, open_blank_tab, wait }
import ./viewing { is_leaf, open_world, store_sky, tally }

with test_tabs

// The controls have to leave the foot of the tree in sight, which is as low as the crown comes.
fn expect_clear_picture(tab: BrowserTab, width: Int, height: Int) {
  tab.resize(width, height)
  aspect = F32(width) / F32(height)
  controls = tab.bounding_box(css("footer"))
  for shot in [camera.tree_shot(aspect), camera.sky_shot(aspect)] {
    expect controls.y > (0.5 + shot.center.y / shot.height) * F64(height)
  }
}

test "on a phone that's held sideways, the controls don't hide where the crown touches down" {
  set_time_limit(20m)
  expect_clear_picture(open_world(), 800, 360)
}

test "on phones, tablets and laptops, either way up, the words and controls keep out of the way" {
  set_time_limit(20m)
  tab = open_world()

  // Some of these have lost a strip to the browser's own bars.
  screens = [(568, 320), (667, 375), (750, 310), (844, 390), (932, 430), (1024, 768), (1366, 600)]
  for (long, short) in screens {
    for (width, height) in [(long, short), (max(short, 360), long)] {
      expect_clear_picture(tab, width, height)
      for control in tab.bounding_boxes(css("footer input, footer button")) {
        expect 0 <= control.x and control.x + control.width <= F64(width)
      }

      // The middle of a plume is 100 meters up.
      shot = camera.sky_shot(F32(width) / F32(height))
      row = (0.5 - (100 - shot.center.y) / shot.height) * F64(height)
      plume = BoundingBox { x: F64(width) / 2.0, y: row, width: 1.0, height: 1.0 }
      figures = tab.bounding_box(css(".tally"))
      expect not figures.overlaps(plume) and not figures.overlaps(tab.bounding_box(css("header")))
    }
  }
}

test "on a touch screen, every control is in reach, and none covers another or the tree" {
  set_time_limit(20m)
  tab = open_blank_tab()
  tab.add_gpu()
  tab.add_touch_screen()
  tab.set_frame_rate(4)
  tab.set_gpu_drawing(false)
  tab.visit("/")
  for (long, short) in [(568, 320), (568, 360), (750, 310), (780, 360), (844, 390), (1024, 600)] {
    for (width, height) in [(long, short), (short, long)] {
      expect_clear_picture(tab, width, height)
      expect not tab.overflows_horizontally(css("footer, footer label"))

      controls = tab.bounding_boxes(css("footer label, footer button"))
      expect controls.size == 9
      for k, control in controls {
        expect 0 <= control.x and control.x + control.width <= F64(width)
        expect control.width >= 32 and control.height >= 32
        expect not controls[..k].any(other => other.overlaps(control))
      }
    }
  }
}

test "on a phone, Pause, Back and Go on leave the tree in view and stay where they are" {
  set_time_limit(20m)
  tab = open_blank_tab()
  tab.add_gpu()
  tab.add_touch_screen()
  tab.set_frame_rate(30)
  tab.set_gpu_drawing(false)
  tab.visit("/")
  for (width, height) in [(390, 800), (800, 360), (360, 640), (568, 320), (1280, 800)] {
    tab.resize(width, height)
    wait(600ms)
    boxes = tab.bounding_boxes(css("footer, footer button"))
    for button in ["Pause", "Back", "Go on"] {
      before = tally(tab)
      tab.tap(button)
      wait(300ms)
      if button == "Back" { expect tally(tab) != before }
      expect tab.bounding_boxes(css("footer, footer button")) == boxes
      expect_clear_picture(tab, width, height)
    }
  }
}

fn open_upright(width: Int, height: Int, plumes: u32) -> BrowserTab {
  tab = open_blank_tab()
  tab.add_gpu()
  tab.add_touch_screen()
  tab.resize(width, height)
  tab.set_frame_rate(10)
  tab.set_gpu_drawing(false)
  tab.visit("/")
  store_sky(tab, 1, plumes)
  tab.reload()
  wait(300ms)
  tab
}

// The colors along the middle of one row of the canvas, across this share of its width.
fn row_of(tab: BrowserTab, row: F64, share: F64) -> List<TestColor> {
  width = tab.bounding_box(css("canvas")).width
  List.filled_by(
    40,
    k => tab.color_at(css("canvas"), width * (0.5 + share * F64(k - 20) / 40.0), row),
  )
}

// This goes by the picture. The crown starts below the words, and there's bare earth in front of
// the roots before the controls begin, which is lower than the crown ever comes.
fn expect_whole_tree(tab: BrowserTab) {
  tab.set_gpu_drawing(true)
  wait(100ms)
  tab.set_gpu_drawing(false)
  words = tab.bounding_boxes(css("header, .tally, .troubles p")).map(box => box.y + box.height)
  (top, bottom) = (words.max() else panic("there's a title"), tab.bounding_box(css("footer")).y)
  rows = List.filled_by(((bottom - top) / 2.0).to_int_clamped(), k => bottom - 1.0 - F64(k) * 2.0)
  expect rows.any(
    row => row_of(tab, row, 0.1).all(color => color.r > 115 and color.r > 2 * color.g)
  )
  expect rows.any(row => row_of(tab, row, 0.5).count(is_leaf) > 5)
  expect not row_of(tab, top, 0.6).any(is_leaf) and not row_of(tab, top - 5.0, 0.6).any(is_leaf)
}

test "on a short upright phone, the whole tree shows between the words and the controls" {
  set_time_limit(20m)
  (width, height) = each((360, 512), (320, 454))
  tab = open_upright(width, height, each(0, 1))
  expect_whole_tree(tab)

  pause = tab.bounding_box("Pause")
  tab.tap("Pause")
  wait(300ms)
  expect tab.bounding_box("Go on") == pause
}

// A tall window, and then the shortest or the squarest for each of the layouts.
test "in upright windows of every shape, the whole tree shows, and every control is in reach" {
  set_time_limit(20m)
  tab = open_upright(390, 800, each(0, 1))
  for (width, height) in [(390, 800), (320, 700), (350, 454), (453, 454), (640, 641), (900, 901)] {
    tab.resize(width, height)
    wait(3s)
    expect_whole_tree(tab)
    for control in tab.bounding_boxes(css("footer input, footer button")) {
      expect 0 <= control.x and control.x + control.width <= F64(width)
      expect control.y + control.height <= F64(height)
    }
  }
}
