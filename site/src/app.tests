import test_tabs {
  BoundingBox, BrowserTab, TestColor, becomes_true, css, open_blank_tab, open_tab, wait,
}
import ./camera
import ./ground
import ./playing { frame }
import ./world { Temper, World }
import ./viewing {
  color_of, is_bark, is_fruit, is_leaf, is_white_goat, open_world, paint, patch, pixel_of,
  store_sky, tally, watch,
}

with test_tabs

// How many places on a line across the high sky aren't the blue of dusk.
fn marks_in_the_sky(tab: BrowserTab) -> Int {
  List
    .filled_by(150, k => tab.color_at(css("canvas"), 300.0 + F64(k) * 2.0, 110.0))
    .count(color => color.r > 90)
}

test "without WebGPU, the page says that it needs it" {
  expect open_tab("/").is_visible("This page needs WebGPU.")
}

test "the evening has a blue sky, a low sun and red ground" {
  set_time_limit(20m)
  tab = open_world()
  (sky, sun, earth) =
    (color_of(tab, 80.0, 100.0), color_of(tab, -84.0, 30.0), color_of(tab, 0.0, -16.0))
  expect sky.b > sky.r + 20 and sky.b < 130
  expect sun.r > 240 and sun.g > 210
  expect earth.r > 120 and earth.r > 2 * earth.g
}

test "a dark trunk stands under a green crown, and casts a shadow away from the sun" {
  set_time_limit(20m)
  tab = open_world()
  expect patch(tab, 3.0, 10.0, 9.0).count(is_bark) >= 10
  expect patch(tab, -30.0, 52.0, 12.0).count(is_leaf) >= 10
  expect patch(tab, 30.0, 52.0, 12.0).count(is_leaf) >= 10
  expect patch(tab, 75.0, 52.0, 12.0).count(is_leaf) == 0

  (shaded, sunny) = (patch(tab, 45.0, -16.0, 3.0), patch(tab, -20.0, -16.0, 3.0))
  expect shaded.sum(color => color.r) < sunny.sum(color => color.r) * 9 / 10
}

test "roots spread from the trunk toward the viewer, and end in the earth" {
  set_time_limit(20m)
  tab = open_world()
  rows =
    [-4.0, -8.0].map(y => List.filled_by(60, k => is_bark(color_of(tab, F64(k) / 3.0 - 15.0, y))))
  crossings = List.filled_by(59, k => rows[0][k + 1] and not rows[0][k]).count(is_edge => is_edge)
  expect crossings >= 2 and rows[0].count(is_wood => is_wood) >= 12
  expect not rows[1].has(true)
}

test "goats bead the crown, and stream along the trails in white, brown and black" {
  set_time_limit(20m)
  tab = open_world()
  on_trail = List.filled_by(100, k => {
    x = F32(k) / 2 - 100
    color_of(tab, x, ground.trail_y(6, x) + 0.4)
  })

  expect on_trail.count(is_white_goat) >= 5
  expect on_trail.count(color => 85 < color.g < 120 and color.b < 65) >= 3
  expect on_trail.count(color => color.r < 70) >= 3
  expect patch(tab, 2.0, 68.0, 8.0).count(is_white_goat) >= 3
  expect patch(tab, 0.0, -16.0, 8.0).count(is_white_goat) == 0
}

test "a pinch zooms in on what's between the fingers, and the wheel zooms out again" {
  set_time_limit(20m)
  tab = open_world()
  expect color_of(tab, -84.0, 42.0).g < 200

  (column, row) = pixel_of(-84.0, 28.0)
  tab.finger_down(css("canvas"), column, row - 15.0, finger: 1)
  tab.finger_down(css("canvas"), column, row + 15.0, finger: 2)
  tab.finger_move(css("canvas"), column, row - 120.0, finger: 1)
  tab.finger_move(css("canvas"), column, row + 120.0, finger: 2)
  tab.cancel_touch()
  watch(tab, 100ms)
  expect color_of(tab, -84.0, 42.0).g > 210

  for _ in 0..12 { tab.scroll_by(css("canvas"), 0.0, 100.0) }
  watch(tab, 100ms)
  expect color_of(tab, -84.0, 42.0).g < 200
}

test "the brush has an outline, and turns the fruit gold along its stroke alone" {
  set_time_limit(20m)
  tab = open_world()
  expect patch(tab, 30.0, 52.0, 11.0).count(is_fruit) == 0

  paint(tab, (30.0, 30.0), (30.0, 85.0))
  watch(tab, 500ms)
  along_the_stroke =
    patch(tab, 30.0, 45.0, 11.0) + patch(tab, 30.0, 52.0, 11.0) + patch(tab, 30.0, 59.0, 11.0)
  expect along_the_stroke.count(is_fruit) >= 8
  expect patch(tab, -30.0, 52.0, 11.0).count(is_fruit) == 0
  expect color_of(tab, 30.0, 97.3).r > color_of(tab, 30.0, 99.0).r + 60
}

test "a star hangs over the highest twig" {
  set_time_limit(20m)
  tab = open_world()
  var twin = World(1)
  for _ in 0..4 { twin.step(Temper {}, frame) }
  top = twin.ambition.beacon
  expect top.y.is_near(twin.wood.height(twin.wood.highest_of(twin.tree.twigs)), 1)
  expect patch(tab, top.x, top.y + 5, 1.5).count(color => color.r > 240 and color.g > 220) >= 10
}

test "brushing one side tips the tree, and the goats fly, land and leave a plume" {
  set_time_limit(20m)
  tab = open_world()
  expect tab.is_visible("Brush one side of the crown to ripen its fruit.")
  expect tab.texts(css(".tally dt")) == ["in the tree", "on the ground", "in the air", "plumes"]
  expect tally(tab)[..3].sum() == 20_000 and tally(tab)[3] == 0

  paint(tab, (34.0, 62.0), (44.0, 32.0))
  expect becomes_true(30s, () => tab.has_text(css(".remark"), "The crown touches the earth"))
  watch(tab, 300ms)
  on_the_earth = List.filled_by(600, k => color_of(tab, 30.0 + F64(k) / 24.0, F64(k % 4)))
  expect on_the_earth.count(is_fruit) >= 3
  expect patch(tab, -35.0, 40.0, 8.0).count(is_leaf) == 0
  expect marks_in_the_sky(tab) <= 2

  wait(2.6s)
  expect tally(tab)[2] > 12_000 and tally(tab)[..3].sum() == 20_000

  // By now every goat is down, so what's left in the sky is thread.
  watch(tab, 9s)
  expect tally(tab)[1] > 5000 and tally(tab)[2] < 500 and tally(tab)[3] == 1
  expect marks_in_the_sky(tab) > 50

  tab.lose_gpu(1s)
  watch(tab, 5s)
  expect marks_in_the_sky(tab) > 50
}

test "with the wood set stiff, the same stroke doesn't tip the tree, and the page says why" {
  set_time_limit(20m)
  tab = open_world()
  tab.type("Spring of the wood", "0")
  paint(tab, (34.0, 62.0), (44.0, 32.0))
  wait(1s)
  expect tab.is_visible("They're coming, but this wood needs more spring to tip.")

  wait(25s)
  expect tally(tab)[3] == 0
}

test "when holding on comes to nothing, the page suggests more spring or fruit farther out" {
  set_time_limit(20m)
  tab = open_world()
  tab.type("Spring of the wood", "36")
  wait(15s)
  tab.press_in(css("canvas"), "right")
  wait(14.5s)
  expect tab.texts(css(".remark")) == ["They've smelled the fruit. Hold on."]

  wait(1.5s)
  expect tab.texts(css(".remark")) == ["It isn't tipping. Try more spring, or fruit farther out."]
}

test "stubborn goats crowd one bough until they tumble off it, and fickle ones don't" {
  set_time_limit(20m)
  stubbornness = each("0", "100")
  tab = open_world()
  tab.type("Stubbornness", stubbornness)
  wait(12s)
  expect (tally(tab)[2] > 200) == (stubbornness == "100")
}

test "another seed grows another tree, and the first seed grows the first again" {
  set_time_limit(20m)
  tab = open_world()
  var crowns = List<List<Bool>>()
  for seed in ["7", "8", "7"] {
    tab.type("Seed", seed)
    tab.press("enter")
    watch(tab, 130ms)
    crowns.push(patch(tab, -20.0, 52.0, 30.0).map(is_leaf))
  }

  expect crowns[0] != crowns[1] and crowns[0] == crowns[2]

  tab.click("New tree")
  expect tab.value("Seed") != "7"
}

test "meeting the top goat fills the middle of the window with it, until you stand back" {
  set_time_limit(20m)
  tab = open_world()
  tab.click("Meet the top goat")
  watch(tab, 4s)

  // Its flank is one coat from end to end, and that's white, brown or black.
  flank = [495.0, 520.0, 545.0].map(column => tab.color_at(css("canvas"), column, 302.0))
  expect flank[0] == flank[1] == flank[2]
  expect flank[0].r > 140 or flank[0].b < 50
  expect tab.color_at(css("canvas"), 200.0, 5.0) != flank[0]

  tab.click("Stand back")
  watch(tab, 4s)
  expect color_of(tab, -84.0, 30.0).g > 210
}

test "the left arrow ripens the left side" {
  set_time_limit(20m)
  tab = open_world()
  tab.press_in(css("canvas"), "left")
  watch(tab, 500ms)
  expect (patch(tab, -38.0, 45.0, 11.0) + patch(tab, -36.0, 54.0, 11.0)).count(is_fruit) >= 4
  expect patch(tab, 38.0, 48.0, 11.0).count(is_fruit) == 0
}

test "the brush ripens nothing where it wasn't pressed, however late the next frame is" {
  set_time_limit(20m)
  is_pinch = each(false, true)
  tab = open_world()

  // The world waits for the GPU, so all that follows comes between two of its steps. The crown
  // lies between these two places in the sky.
  tab.lose_gpu(1s)
  wait(100ms)
  (left, right) = (pixel_of(-90.0, 52.0), pixel_of(90.0, 52.0))
  if is_pinch {
    tab.finger_down(css("canvas"), left.0, left.1, finger: 1)
    tab.finger_move(css("canvas"), left.0 - 30.0, left.1, finger: 1)
    tab.finger_down(css("canvas"), right.0, right.1, finger: 2)
  } else {
    paint(tab, (-90.0, 52.0), (-90.0, 52.0))
    tab.point_at(css("canvas"), right.0, right.1)
  }

  before = tally(tab)
  wait(4s)
  expect tally(tab) != before
  expect tab.texts(css(".remark")) == ["Brush one side of the crown to ripen its fruit."]
}

test "keys alone zoom, pan and ripen a chosen place" {
  set_time_limit(20m)
  tab = open_world()
  tab.focus(css("canvas"))

  // The window is now 104 meters by 65, and an arrow moves it by a tenth. These lead to the sun.
  tab.press("+")
  for _ in 0..8 { tab.press("shift+left") }
  for _ in 0..2 { tab.press("down") }
  tab.press("enter")
  watch(tab, 300ms)
  expect tab.color_at(css("canvas"), 504.0, 280.0).g > 210
  expect tab.is_visible("Brush one side of the crown to ripen its fruit.")

  // And these lead to the left of the crown.
  for _ in 0..5 { tab.press("shift+right") }
  for _ in 0..4 { tab.press("up") }
  tab.press("enter")
  watch(tab, 500ms)
  expect patch(tab, 0.0, 39.0, 16.0).count(is_fruit) >= 3
  expect tab.is_visible("A few are tempted. Ripen more, to tempt them all.")
}

// The controls have to leave the foot of the tree in sight, which is as low as the crown comes.
fn expect_clear_picture(tab: BrowserTab, width: Int, height: Int) {
  tab.resize(width, height)
  aspect = F32(width) / F32(height)
  controls = tab.bounding_box(css("footer"))
  for shot in [camera.tree_shot(aspect), camera.sky_shot(aspect)] {
    expect controls.y > (0.5 + shot.center.y / shot.height) * F64(height)
  }
}

test "on a phone that's held sideways, the controls don't hide where the crown touches down" {
  set_time_limit(20m)
  expect_clear_picture(open_world(), 800, 360)
}

test "on phones, tablets and laptops, either way up, the words and controls keep out of the way" {
  set_time_limit(20m)
  tab = open_world()

  // Some of these have lost a strip to the browser's own bars.
  screens = [(568, 320), (667, 375), (750, 310), (844, 390), (932, 430), (1024, 768), (1366, 600)]
  for (long, short) in screens {
    for (width, height) in [(long, short), (max(short, 360), long)] {
      expect_clear_picture(tab, width, height)
      for control in tab.bounding_boxes(css("footer input, footer button")) {
        expect 0 <= control.x and control.x + control.width <= F64(width)
      }

      // The middle of a plume is 100 meters up.
      shot = camera.sky_shot(F32(width) / F32(height))
      row = (0.5 - (100 - shot.center.y) / shot.height) * F64(height)
      plume = BoundingBox { x: F64(width) / 2.0, y: row, width: 1.0, height: 1.0 }
      figures = tab.bounding_box(css(".tally"))
      expect not figures.overlaps(plume) and not figures.overlaps(tab.bounding_box(css("header")))
    }
  }
}

test "on a touch screen, every control is in reach, and none covers another or the tree" {
  set_time_limit(20m)
  tab = open_blank_tab()
  tab.add_gpu()
  tab.add_touch_screen()
  tab.set_frame_rate(4)
  tab.set_gpu_drawing(false)
  tab.visit("/")
  for (long, short) in [(568, 320), (568, 360), (750, 310), (780, 360), (844, 390), (1024, 600)] {
    for (width, height) in [(long, short), (short, long)] {
      expect_clear_picture(tab, width, height)
      expect not tab.overflows_horizontally(css("footer, footer label"))

      controls = tab.bounding_boxes(css("footer label, footer button"))
      expect controls.size == 9
      for k, control in controls {
        expect 0 <= control.x and control.x + control.width <= F64(width)
        expect control.width >= 32 and control.height >= 32
        expect not controls[..k].any(other => other.overlaps(control))
      }
    }
  }
}

test "on a phone, Pause, Back and Go on leave the tree in view and stay where they are" {
  set_time_limit(20m)
  tab = open_blank_tab()
  tab.add_gpu()
  tab.add_touch_screen()
  tab.set_frame_rate(30)
  tab.set_gpu_drawing(false)
  tab.visit("/")
  for (width, height) in [(390, 800), (800, 360), (360, 640), (568, 320), (1280, 800)] {
    tab.resize(width, height)
    wait(600ms)
    boxes = tab.bounding_boxes(css("footer, footer button"))
    for button in ["Pause", "Back", "Go on"] {
      before = tally(tab)
      tab.tap(button)
      wait(300ms)
      if button == "Back" { expect tally(tab) != before }
      expect tab.bounding_boxes(css("footer, footer button")) == boxes
      expect_clear_picture(tab, width, height)
    }
  }
}

fn open_upright(width: Int, height: Int, plumes: u32) -> BrowserTab {
  tab = open_blank_tab()
  tab.add_gpu()
  tab.add_touch_screen()
  tab.resize(width, height)
  tab.set_frame_rate(10)
  tab.set_gpu_drawing(false)
  tab.visit("/")
  store_sky(tab, 1, plumes)
  tab.reload()
  wait(300ms)
  tab
}

// The colors along the middle of one row of the canvas, across this share of its width.
fn row_of(tab: BrowserTab, row: F64, share: F64) -> List<TestColor> {
  width = tab.bounding_box(css("canvas")).width
  List.filled_by(
    40,
    k => tab.color_at(css("canvas"), width * (0.5 + share * F64(k - 20) / 40.0), row),
  )
}

// This goes by the picture. The crown starts below the words, and there's bare earth in front of
// the roots before the controls begin, which is lower than the crown ever comes.
fn expect_whole_tree(tab: BrowserTab) {
  tab.set_gpu_drawing(true)
  wait(100ms)
  tab.set_gpu_drawing(false)
  words = tab.bounding_boxes(css("header, .tally, .troubles p")).map(box => box.y + box.height)
  (top, bottom) = (words.max() else panic("there's a title"), tab.bounding_box(css("footer")).y)
  rows = List.filled_by(((bottom - top) / 2.0).to_int_clamped(), k => bottom - 1.0 - F64(k) * 2.0)
  expect rows.any(
    row => row_of(tab, row, 0.1).all(color => color.r > 115 and color.r > 2 * color.g)
  )
  expect rows.any(row => row_of(tab, row, 0.5).count(is_leaf) > 5)
  expect not row_of(tab, top, 0.6).any(is_leaf) and not row_of(tab, top - 5.0, 0.6).any(is_leaf)
}

test "on a short upright phone, the whole tree shows between the words and the controls" {
  set_time_limit(20m)
  (width, height) = each((360, 512), (320, 454))
  tab = open_upright(width, height, each(0, 1))
  expect_whole_tree(tab)

  pause = tab.bounding_box("Pause")
  tab.tap("Pause")
  wait(300ms)
  expect tab.bounding_box("Go on") == pause
}

// A tall window, and then the shortest or the squarest for each of the layouts.
test "in upright windows of every shape, the whole tree shows, and every control is in reach" {
  set_time_limit(20m)
  tab = open_upright(390, 800, each(0, 1))
  for (width, height) in [(390, 800), (320, 700), (350, 454), (453, 454), (640, 641), (900, 901)] {
    tab.resize(width, height)
    wait(3s)
    expect_whole_tree(tab)
    for control in tab.bounding_boxes(css("footer input, footer button")) {
      expect 0 <= control.x and control.x + control.width <= F64(width)
      expect control.y + control.height <= F64(height)
    }
  }
}
