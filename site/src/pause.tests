import test_tabs { BrowserTab, TestColor, css, wait }
import ./viewing {
  enter_seed, high_sky, open_undrawn, paint, patch, plume_count, reload, start_whip, tally, watch,
}

with test_tabs

// The sky, the crown and the trails, with no brush over them.
fn look_at(tab: BrowserTab) -> List<TestColor> {
  tab.hover(css("footer"))
  watch(tab, 0s)
  high_sky(tab) + patch(tab, 0.0, 40.0, 50.0) + patch(tab, 30.0, 0.0, 20.0)
}

test "a pause with the goats in the air holds everything for two minutes, and they land after it" {
  set_time_limit(20m)
  tab = open_undrawn()
  wait(100ms)
  start_whip(tab)
  wait(2s)
  tab.click("Pause")
  (counts, remark) = (tally(tab), tab.texts(css(".remark")))
  expect counts[2] > 12_000

  // The camera would go on gliding back, unless it's taken in hand.
  tab.scroll_by(css("canvas"), 0.0, 10.0)
  picture = look_at(tab)
  paint(tab, (-40.0, 50.0), (40.0, 50.0))
  for key in ["left", "enter"] { tab.press_in(css("canvas"), key) }
  tab.set_frame_rate(1)
  wait(2m)
  tab.set_frame_rate(30)
  wait(1s)
  expect tally(tab) == counts and tab.texts(css(".remark")) == remark
  expect look_at(tab) == picture

  tab.click("Go on")
  wait(7s)
  expect tally(tab)[2] < 500 and tally(tab)[..3].sum() == 20_000
  expect tab.is_visible("All on their feet, and none the wiser.")
  reload(tab)
  expect plume_count(tab) == 1
}

// The counts after the same 18 frames of the first whip, with a pause before each third or not.
fn counts_in_whip(tab: BrowserTab, has_pauses: Bool) -> List<Int> {
  reload(tab)
  start_whip(tab)
  for _ in 0..6 {
    if has_pauses {
      tab.press_in("Pause", "enter")
      tab.type("Spring of the wood", "0")
      tab.press_in(css("canvas"), "left")
      wait(400ms)
      tab.type("Spring of the wood", "50")
      tab.press_in("Go on", "space")
    }

    wait(120ms)
  }

  tab.click("Pause")
  tally(tab)
}

test "pauses in a whip, with the keys pressed and a slider moved and put back, change nothing" {
  set_time_limit(20m)
  tab = open_undrawn()

  // Then every frame is 40 ms long, and a wait is a whole number of them.
  tab.set_frame_rate(25)
  plain = counts_in_whip(tab, false)
  expect plain[2] > 5000 and plain[3] == 1
  expect counts_in_whip(tab, true) == plain
}

test "a slider waits for Go on, the camera doesn't, and another tree ends a pause" {
  set_time_limit(20m)
  tab = open_undrawn()
  wait(100ms)
  tab.press_in(css("canvas"), "right")
  wait(500ms)
  tab.tap("Pause")
  tab.type("Spring of the wood", "0")
  far = look_at(tab)
  tab.click("Meet the top goat")
  wait(1s)
  expect look_at(tab) != far
  expect tab.is_visible("They've smelled the fruit. Hold on.")

  tab.tap("Go on")
  wait(300ms)
  expect tab.is_visible("They're coming, but this wood needs more spring to tip.")

  tab.click("Pause")
  enter_seed(tab, 2)
  before = tally(tab)
  wait(500ms)
  expect tab.is_visible("Pause") and tally(tab) != before
}
