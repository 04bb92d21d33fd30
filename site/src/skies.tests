import test_tabs { BrowserTab, TestColor, css, wait }
import ./viewing {
  enter_seed, high_sky, key_of, open_under, open_undrawn, plume_count, reload, start_whip,
  store_sky, tally, tip, watch,
}

with test_tabs

fn troubles_of(tab: BrowserTab) -> List<Text> { tab.texts(css(".troubles p")) }

fn added_to(bare: [TestColor], colors: [TestColor]) -> List<Int> {
  var levels = List<Int>()
  for k, color in colors {
    levels.extend([color.r - bare[k].r, color.g - bare[k].g, color.b - bare[k].b])
  }

  levels
}

test "two plumes are back from the first frame after a reload, and the count goes on" {
  set_time_limit(20m)
  tab = open_under(0)
  for _ in 0..2 { tip(tab) }
  watch(tab, 8s)
  before = high_sky(tab)
  tab.type("Spring of the wood", "70")
  tab.reload()
  watch(tab, 34ms)
  expect tab.value("Seed") == "1" and tab.value("Spring of the wood") == "70"
  expect plume_count(tab) == 2 and tally(tab)[..3].sum() == 20_000
  expect tab.is_visible("Brush one side of the crown to ripen its fruit.")

  after = high_sky(tab)

  tip(tab)
  reload(tab)
  expect plume_count(tab) == 3

  // A plume with no threads gives the bare sky from the same camera. Each color that the threads
  // added to that is still there, and they add no other. It has dimmed by up to about half, or
  // grown a little where the first plume now shows through the second.
  tab.store_file(key_of(2, 1), kept.encode(2, Plume { strands: [] }))
  enter_seed(tab, 2)
  watch(tab, 34ms)
  bare = high_sky(tab)
  (was, now) = (added_to(bare, before), added_to(bare, after))
  expect now.count(level => level > 20) > 40
  for k, level in was { expect level * 2 / 5 - 2 <= now[k] <= level * 6 / 5 + 2 }
}

test "a tipping that's left in the middle of its whip is dropped whole" {
  set_time_limit(20m)
  tab = open_under(1)
  start_whip(tab)
  wait(300ms)
  expect plume_count(tab) == 2 and tally(tab)[2] > 1000

  enter_seed(tab, 2)
  wait(3s)
  expect plume_count(tab) == 0
  enter_seed(tab, 1)
  expect plume_count(tab) == 1 and troubles_of(tab).is_empty()
}

test "when two tabs tip one seed at the same moment, both plumes are kept" {
  set_time_limit(20m)
  (first, second) = (open_under(1), open_undrawn())
  for tab in [first, second] { tab.reload() }
  wait(100ms)
  second.press_in(css("canvas"), "right")
  tip(first)
  expect plume_count(first) == 2 and plume_count(second) == 2

  for tab in [first, second] {
    reload(tab)
    expect plume_count(tab) == 3
  }
}

test "when storage is full, the page says so, play goes on and the older plume stays" {
  set_time_limit(20m)
  tab = open_under(1)
  tab.set_storage_full(true)
  tip(tab)
  expect plume_count(tab) == 2
  expect troubles_of(tab)
    == ["A new plume of seed 1 couldn't be kept. The browser's storage may be full."]

  before = tally(tab)
  wait(1s)
  expect tally(tab) != before

  reload(tab)
  expect plume_count(tab) == 1 and troubles_of(tab).is_empty()
}

test "a sky that can't be read opens clear, harms no other, and can gather new plumes" {
  set_time_limit(20m)
  tab = open_undrawn()
  store_sky(tab, 12, 2)
  tab.store_file(key_of(1, 1), "scribble")
  reload(tab)
  expect plume_count(tab) == 0
  expect troubles_of(tab) == ["Seed 1's kept sky couldn't be read, so it opened clear."]

  tip(tab)
  enter_seed(tab, 12)
  expect plume_count(tab) == 2 and troubles_of(tab).is_empty()

  enter_seed(tab, 1)
  expect plume_count(tab) == 1 and troubles_of(tab) == ["1 kept plume couldn't be read."]
  expect tab.stored_file(key_of(1, 1))?.text() == "scribble"
}

// The most that any pixel is redder than the sky both above and below it, down the left edge of an
// upright phone. A thread stands out so, and the edge of a cloud doesn't.
fn sharpest_line(tab: BrowserTab) -> Int {
  ridges = [2.0, 4.0, 6.0].flat_map(column => {
    reds = List.filled_by(120, k => tab.color_at(css("canvas"), column, 270.0 + F64(k)).r)
    List.filled_by(116, k => reds[k + 2] - max(reds[k], reds[k + 4]))
  })

  ridges.max() else 0
}

test "on an upright phone, a pinch brings a new plume in from the side, and a kept one too" {
  set_time_limit(20m)
  tab = open_under(0)
  tab.resize(390, 800)
  tip(tab)
  wait(4s)
  for _ in 0..2 {
    watch(tab, 1s)
    expect sharpest_line(tab) > 15
    for (finger, from) in [(1, 200.0), (2, 600.0)] {
      tab.finger_down(css("canvas"), 195.0, from, finger: finger)
    }

    tab.finger_move(css("canvas"), 195.0, 550.0, finger: 1)
    tab.cancel_touch()
    watch(tab, 100ms)
    expect sharpest_line(tab) < 6
    reload(tab)
  }
}

test "a sky of 200 plumes opens with its count, and that's never shown under the next seed" {
  set_time_limit(20m)
  tab = open_under(200)
  expect plume_count(tab) == 200 and not tab.is_visible("Opening this seed's sky…")

  // With no GPU, the next seed's first frame is late.
  tab.lose_gpu(1s)
  enter_seed(tab, 2)
  expect tally(tab).is_empty() and tab.is_visible("Opening this seed's sky…")
  wait(3s)
  expect plume_count(tab) == 0
}
