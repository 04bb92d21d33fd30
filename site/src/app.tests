// The page from end to end. Each part's own tests are beside it, and back.tests and pause.tests
// have those of Back and Pause.
import test_tabs { BrowserTab, becomes_true, css, open_tab, wait }
import ./viewing { color_of, is_fruit, is_leaf, open_world, paint, patch, tally, watch }

with test_tabs

// How many places on a line across the high sky aren't the blue of dusk.
fn marks_in_the_sky(tab: BrowserTab) -> Int {
  List
    .filled_by(150, k => tab.color_at(css("canvas"), 300.0 + F64(k) * 2.0, 110.0))
    .count(color => color.r > 90)
}

test "without WebGPU, the page says that it needs it" {
  expect open_tab("/").is_visible("This page needs WebGPU.")
}

test "brushing one side tips the tree, and the goats fly, land and leave a plume" {
  set_time_limit(20m)
  tab = open_world()
  expect tab.is_visible("Brush one side of the crown to ripen its fruit.")
  expect tab.texts(css(".tally dt")) == ["in the tree", "on the ground", "in the air", "plumes"]
  expect tally(tab)[..3].sum() == 20_000 and tally(tab)[3] == 0

  paint(tab, (34.0, 62.0), (44.0, 32.0))
  expect becomes_true(30s, () => tab.has_text(css(".remark"), "The crown touches the earth"))
  watch(tab, 300ms)
  on_the_earth = List.filled_by(600, k => color_of(tab, 30.0 + F64(k) / 24.0, F64(k % 4)))
  expect on_the_earth.count(is_fruit) >= 3
  expect patch(tab, -35.0, 40.0, 8.0).count(is_leaf) == 0
  expect marks_in_the_sky(tab) <= 2

  wait(2.6s)
  expect tally(tab)[2] > 12_000 and tally(tab)[..3].sum() == 20_000

  // By now every goat is down, so what's left in the sky is thread.
  watch(tab, 9s)
  expect tally(tab)[1] > 5000 and tally(tab)[2] < 500 and tally(tab)[3] == 1
  expect marks_in_the_sky(tab) > 50

  tab.lose_gpu(1s)
  watch(tab, 5s)
  expect marks_in_the_sky(tab) > 50
}

test "with the wood set stiff, the same stroke doesn't tip the tree, and the page says why" {
  set_time_limit(20m)
  tab = open_world()
  tab.type("Spring of the wood", "0")
  paint(tab, (34.0, 62.0), (44.0, 32.0))
  wait(1s)
  expect tab.is_visible("They're coming, but this wood needs more spring to tip.")

  wait(25s)
  expect tally(tab)[3] == 0
}

test "when holding on comes to nothing, the page suggests more spring or fruit farther out" {
  set_time_limit(20m)
  tab = open_world()
  tab.type("Spring of the wood", "36")
  wait(15s)
  tab.press_in(css("canvas"), "right")
  wait(14.5s)
  expect tab.texts(css(".remark")) == ["They've smelled the fruit. Hold on."]

  wait(1.5s)
  expect tab.texts(css(".remark")) == ["It isn't tipping. Try more spring, or fruit farther out."]
}

test "stubborn goats crowd one bough until they tumble off it, and fickle ones don't" {
  set_time_limit(20m)
  stubbornness = each("0", "100")
  tab = open_world()
  tab.type("Stubbornness", stubbornness)
  wait(12s)
  expect (tally(tab)[2] > 200) == (stubbornness == "100")
}

test "another seed grows another tree, and the first seed grows the first again" {
  set_time_limit(20m)
  tab = open_world()
  var crowns = List<List<Bool>>()
  for seed in ["7", "8", "7"] {
    tab.type("Seed", seed)
    tab.press("enter")
    watch(tab, 130ms)
    crowns.push(patch(tab, -20.0, 52.0, 30.0).map(is_leaf))
  }

  expect crowns[0] != crowns[1] and crowns[0] == crowns[2]

  tab.click("New tree")
  expect tab.value("Seed") != "7"
}

test "meeting the top goat fills the middle of the window with it, until you stand back" {
  set_time_limit(20m)
  tab = open_world()
  tab.click("Meet the top goat")
  watch(tab, 4s)

  // Its flank is one coat from end to end, and that's white, brown or black.
  flank = [495.0, 520.0, 545.0].map(column => tab.color_at(css("canvas"), column, 302.0))
  expect flank[0] == flank[1] == flank[2]
  expect flank[0].r > 140 or flank[0].b < 50
  expect tab.color_at(css("canvas"), 200.0, 5.0) != flank[0]

  tab.click("Stand back")
  watch(tab, 4s)
  expect color_of(tab, -84.0, 30.0).g > 210
}
