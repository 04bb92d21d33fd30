// Back, and the replay of a finished tipping, as they're seen on the page.
import test_tabs { BrowserTab, css, wait }
import ./viewing {
  enter_seed, forget, is_fruit, open_under, open_undrawn, paint, patch, plume_count, press_back,
  reload, start_whip, tally, tip, watch,
}
import ./world { World }

with test_tabs

fn opening_counts(seed: u32) -> List<Int> {
  census = World(seed).herd.census()
  [census.in_tree, census.on_ground, census.in_air, 0]
}

// At this rate every frame moves the world on by its longest step, which is 34 ms.
fn open_steady() -> BrowserTab {
  tab = open_undrawn()
  tab.set_frame_rate(25)
  tab.reload()
  tab
}

fn play_for(seconds: F64) { wait(40ms * (seconds / 0.034).to_int_clamped()) }

// Plays on and then pauses, and returns the counts of each frame, the latest first. They're read
// from the page, since a world that's played outside the browser rounds differently and soon
// drifts.
fn note_frames(tab: BrowserTab, frames: Int) -> List<List<Int>> {
  var counts = List<List<Int>>()
  tab.click("Pause")
  for _ in 0..frames {
    tab.press("enter")
    wait(40ms)
    tab.press("enter")
    counts.push(tally(tab))
  }

  counts.reversed()
}

fn seconds_back(tab: BrowserTab, counts: [List<Int>]) -> F64 {
  F64(counts.find(tally(tab)) else panic("that never happened")) * 0.034
}

// Returns how many presses it took.
fn go_right_back(tab: BrowserTab) -> Int {
  var presses = 0
  while tab.is_enabled("Back") {
    tab.click("Back")
    presses += 1
  }

  wait(100ms)
  presses
}

test "two presses of Back show the world up to a second earlier, and leave it paused" {
  set_time_limit(20m)
  tab = open_steady()
  play_for(6.8)
  counts = note_frames(tab, 35)
  press_back(tab, 2)
  (earlier, gone_back) = (tally(tab), seconds_back(tab, counts))
  expect 0.5 <= gone_back <= 1.05
  expect earlier[1] > counts[0][1] and earlier[..3].sum() == 20_000

  wait(1s)
  expect tab.is_visible("Go on") and tally(tab) == earlier

  tab.click("Go on")
  wait(400ms)
  tab.click("Pause")
  expect (gone_back - seconds_back(tab, counts)).is_near(0.34, 0.001)
}

test "Back is greyed out in play, and again after ten presses and five seconds" {
  set_time_limit(20m)
  tab = open_steady()
  play_for(14.9)
  expect tab.is_disabled("Back")
  counts = note_frames(tab, 150)
  expect go_right_back(tab) == 10 and tab.is_disabled("Back")
  expect 4.5 <= seconds_back(tab, counts) <= 5.0
}

test "Back goes as far as a new seed's opening, and never to the tree before" {
  set_time_limit(20m)
  tab = open_steady()
  play_for(10.0)
  enter_seed(tab, 2)
  play_for(1.9)
  tab.click("Pause")
  expect go_right_back(tab) == 4
  expect tally(tab) == opening_counts(2)

  // With no GPU, the next tree's first frame is late.
  tab.click("Go on")
  play_for(2.0)
  tab.lose_gpu(1s)
  enter_seed(tab, 3)
  tab.click("Pause")
  expect tab.is_disabled("Back")
  wait(3s)
  expect tab.is_disabled("Back") and tally(tab) == opening_counts(3)
}

fn ripe_places(tab: BrowserTab) -> Int {
  watch(tab, 50ms)
  [40.0, 48.0, 56.0].sum(y => patch(tab, 38.0, y, 14.0).count(is_fruit))
}

test "Back undoes a stroke, and the fruit stays green when the world goes on" {
  set_time_limit(20m)
  tab = open_undrawn()
  wait(10s)
  tab.press_in(css("canvas"), "right")
  wait(1s)
  tab.click("Pause")
  expect ripe_places(tab) >= 4

  press_back(tab, 4)
  expect ripe_places(tab) == 0
  tab.click("Go on")
  wait(5s)
  expect ripe_places(tab) == 0
  expect tab.is_visible("Brush one side of the crown to ripen its fruit.")
}

test "between two frames, a stroke before Back is undone and one after Go on is kept" {
  set_time_limit(20m)
  tab = open_undrawn()
  wait(1s)
  tab.press_in(css("canvas"), "right")
  paint(tab, (34.0, 62.0), (44.0, 32.0))
  for button in ["Pause", "Back", "Go on"] { tab.click(button) }
  wait(600ms)
  expect tab.is_visible("Brush one side of the crown to ripen its fruit.")

  for button in ["Pause", "Back", "Go on"] { tab.click(button) }
  tab.press_in(css("canvas"), "right")
  wait(600ms)
  expect tab.is_visible("They've smelled the fruit. Hold on.")
}

// The followed goat's flank, which is one coat from end to end.
fn flank(tab: BrowserTab) -> List<Int> {
  watch(tab, 0s)
  [505.0, 520.0, 535.0].map(column => tab.color_at(css("canvas"), column, 302.0).r)
}

test "Back keeps the camera on the same goat, and leaves the sliders" {
  set_time_limit(20m)
  tab = open_undrawn()
  wait(8s)
  tab.click("Meet the top goat")
  wait(2s)
  tab.type("Stubbornness", "70")
  tab.click("Pause")
  wait(3s)
  (coat, counts) = (flank(tab), tally(tab))
  press_back(tab, 2)
  expect tally(tab) != counts
  expect flank(tab) == coat and coat[0] == coat[1] == coat[2]
  expect tab.color_at(css("canvas"), 200.0, 5.0).r != coat[0]
  expect tab.is_visible("Stand back") and tab.value("Stubbornness") == "70"
}

// Where the sun is on one line down the window, which only the camera can change.
fn sun_rows(tab: BrowserTab) -> List<Bool> {
  watch(tab, 0s)
  List.filled_by(40, k => tab.color_at(css("canvas"), 200.0, 200.0 + F64(k) * 6.0).g > 235)
}

test "the camera that stood back for a first tipping stays there when Back undoes it" {
  set_time_limit(20m)
  tab = open_undrawn()
  wait(100ms)
  near = sun_rows(tab)
  start_whip(tab)
  tab.click("Pause")
  tab.set_frame_rate(10)
  wait(6s)
  far = sun_rows(tab)
  expect far.has(true) and far != near and tally(tab)[3] == 1

  _ = go_right_back(tab)
  wait(2s)
  expect sun_rows(tab) == far and tally(tab)[3] == 0
}

test "the keyboard can go right back, and then on" {
  set_time_limit(20m)
  tab = open_undrawn()
  wait(800ms)
  tab.press_in("Pause", "enter")
  tab.press("shift+tab")
  for key in ["enter", "space", "enter"] {
    tab.press(key)
    wait(100ms)
  }

  expect tab.is_disabled("Back") and tally(tab) == opening_counts(1)
  tab.press("tab")
  expect tab.is_focused("Go on")
}

const replay_words = "Replaying that tipping. The sliders and brush wait."

// A tipping is just over, and Back has gone as far before it as it can.
fn open_before_a_finished_tipping() -> BrowserTab {
  tab = open_undrawn()
  wait(8s)
  start_whip(tab)
  wait(1.4s)
  tab.click("Pause")
  expect not tab.is_visible(replay_words)
  _ = go_right_back(tab)
  tab
}

test "the page says that a finished tipping is replayed, and the spring and the brush wait for it" {
  set_time_limit(20m)
  spring = each("30", "40", "80")
  tab = open_before_a_finished_tipping()
  expect tab.is_visible(replay_words) and tally(tab)[2] < 2000
  tab.type("Spring of the wood", spring)
  tab.click("Go on")
  wait(4s)
  tab.press_in(css("canvas"), "left")
  expect tab.is_visible(replay_words)
  wait(1s)
  expect tally(tab)[2] > 12_000

  wait(7s)
  expect tab.is_visible("All on their feet, and none the wiser.")
  expect tally(tab)[3] == 1 and tab.value("Spring of the wood") == spring

  tab.press_in(css("canvas"), "left")
  wait(500ms)
  expect tab.is_visible("They're coming, but this wood needs more spring to tip.")
    == (spring == "30")
  reload(tab)
  expect tally(tab)[3] == 1
}

test "after a replay, a second tipping that Back undoes happens again and is kept" {
  set_time_limit(20m)
  tab = open_before_a_finished_tipping()
  tab.type("Spring of the wood", "0")
  tab.click("Go on")
  wait(8s)
  tab.type("Spring of the wood", "50")
  start_whip(tab)
  tab.click("Pause")
  _ = go_right_back(tab)
  expect tally(tab)[3] == 1 and not tab.is_visible(replay_words)

  tab.click("Go on")
  wait(7s)
  expect tally(tab)[2] > 10_000 and tally(tab)[3] == 2
  reload(tab)
  expect tally(tab)[3] == 2
}

test "Back to before a kept plume neither loses nor doubles it, whatever comes next" {
  set_time_limit(20m)
  spring = each("50", "0")
  tab = open_under(0)
  tip(tab)
  tab.click("Pause")
  press_back(tab, 9)
  expect tally(tab)[2] < 2000 and plume_count(tab) == 1

  // The tipping has happened, so even stiff wood throws the goats again.
  tab.type("Spring of the wood", spring)
  tab.click("Go on")
  wait(5s)
  expect tally(tab)[2] > 10_000 and plume_count(tab) == 1
  reload(tab)
  expect plume_count(tab) == 1
}

test "Back from the middle of a replay returns to the same moment, and its plume is kept once" {
  set_time_limit(20m)
  tab = open_before_a_finished_tipping()
  counts = tally(tab)
  tab.click("Go on")
  wait(2s)
  tab.click("Pause")
  expect tab.is_visible(replay_words) and tally(tab) != counts
  _ = go_right_back(tab)
  expect tally(tab) == counts

  tab.click("Go on")
  wait(8s)
  expect plume_count(tab) == 1
  reload(tab)
  expect plume_count(tab) == 1
}

test "another seed ends a replay, and takes the spring that was waiting" {
  set_time_limit(20m)
  tab = open_before_a_finished_tipping()
  tab.type("Spring of the wood", "0")
  tab.click("Go on")
  wait(1s)
  enter_seed(tab, 2)
  expect plume_count(tab) == 0 and tab.is_visible("Brush one side of the crown to ripen its fruit.")

  tab.press_in(css("canvas"), "right")
  wait(1s)
  expect tab.is_visible("They're coming, but this wood needs more spring to tip.")

  enter_seed(tab, 1)
  expect plume_count(tab) == 1 and not tab.is_visible(replay_words)
}

test "forgetting the sky on show ends its replay, and the plume doesn't come back" {
  set_time_limit(20m)
  tab = open_before_a_finished_tipping()
  tab.click("Go on")
  wait(1s)
  tab.click("Skies")
  forget(tab, 1, "Forget")
  expect plume_count(tab) == 0 and not tab.is_visible(replay_words)

  wait(8s)
  expect plume_count(tab) == 0
  reload(tab)
  expect plume_count(tab) == 0
}

fn wait_frames(count: Int) { wait(1s * count / 30) }

test "Back undoes a crown that was lifted too gently, and then it tips and keeps one plume" {
  set_time_limit(20m)
  tab = open_undrawn()
  wait_frames(240)
  tab.press_in(css("canvas"), "left")
  wait_frames(235)
  for turn in 0..11 {
    tab.type("Spring of the wood", if turn % 2 == 0 { "20" } else { "100" })
    wait_frames(5)
  }

  tab.type("Spring of the wood", "50")
  wait_frames(30)
  tab.click("Pause")
  expect plume_count(tab) == 0 and tab.is_visible("Brush one side of the crown to ripen its fruit.")

  _ = go_right_back(tab)
  expect tab.is_visible("They've smelled the fruit. Hold on.")
  tab.click("Go on")
  wait(10s)
  reload(tab)
  expect plume_count(tab) == 1
}
