import test_tabs { BrowserTab, wait }
import ./viewing { enter_seed, open_undrawn, reload }

with test_tabs

fn shown(tab: BrowserTab) -> List<Text> {
  [tab.value("Seed"), tab.value("Stubbornness"), tab.value("Spring of the wood")]
}

test "a reload returns to its own tab's seed and sliders, and a new tab takes the latest" {
  set_time_limit(20m)
  first = open_undrawn()
  expect shown(first) == ["1", "50", "50"]
  first.type("Stubbornness", "20")
  first.type("Spring of the wood", "70")
  enter_seed(first, 4_294_967_295)

  second = open_undrawn()
  expect shown(second) == ["4294967295", "20", "70"]
  enter_seed(second, 8)
  expect shown(first) == ["4294967295", "20", "70"]

  for tab in [first, second] { reload(tab) }
  expect shown(first) == ["4294967295", "20", "70"] and shown(second) == ["8", "20", "70"]
}

test "settings that can't be read give way to the first ones" {
  set_time_limit(20m)
  tab = open_undrawn()
  for text in ["scribble", `{"seed":7,"spring":900}`] {
    for area in [test_tabs.TabStorageArea.session, :local] { tab.store(area, key, text) }
    reload(tab)
    expect shown(tab) == ["1", "50", "50"]
  }
}
