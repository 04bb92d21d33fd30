import test_tabs { BrowserTab, css, role, wait }
import ./kept
import ./viewing {
  enter_seed, forget, key_of, open_under, plume_count, reload, sample_plume, start_whip, store_sky,
  tip,
}

with test_tabs

const how_to_begin = "No plumes yet. To make one, brush one side of the crown until the tree tips."

fn lines(tab: BrowserTab) -> List<Text> { tab.texts(css(".skies li .plain")) }

test "the list has the seeds that were tipped, the latest first, and choosing one opens it" {
  set_time_limit(20m)
  tab = open_under(2)
  enter_seed(tab, 2)
  expect plume_count(tab) == 0
  tip(tab)
  enter_seed(tab, 3)
  tab.click("Pause")
  tab.tap("Skies")
  expect lines(tab) == ["Seed 2 1 plume", "Seed 1 2 plumes"]

  tab.tap("Seed 1 2 plumes")
  wait(100ms)
  expect tab.value("Seed") == "1" and plume_count(tab) == 2
  expect tab.is_visible("Pause") and not tab.is_visible(role(:dialog))

  // A tipping that ends while the list is open shows in it.
  start_whip(tab)
  tab.click("Skies")
  expect lines(tab) == ["Seed 2 1 plume", "Seed 1 2 plumes"]
  wait(2s)
  expect lines(tab) == ["Seed 1 3 plumes", "Seed 2 1 plume"]
}

test "after the clock is put back, a new plume is listed ahead of a sky that this tab has opened" {
  set_time_limit(20m)
  tab = open_under(0)
  next_century = kept.Label { seed: 2, ended: Moment.from_seconds(5_000_000_000) }
  tab.store_file(next_century.key("sample"), kept.encode(2, sample_plume(1)))
  for seed in [u32(2), 1] { enter_seed(tab, seed) }
  tip(tab)
  tab.click("Skies")
  expect lines(tab) == ["Seed 1 1 plume", "Seed 2 1 plume"]
}

test "Forget asks first, and then clears that sky alone, for good" {
  set_time_limit(20m)
  tab = open_under(2)
  store_sky(tab, 12, 3)
  others = [u32(1), 2, 3].map(number => tab.stored_file(key_of(12, number)))
  tab.click("Skies")
  forget(tab, 1, "Keep it")
  expect plume_count(tab) == 2 and lines(tab) == ["Seed 12 3 plumes", "Seed 1 2 plumes"]

  forget(tab, 1, "Forget")
  expect plume_count(tab) == 0 and lines(tab) == ["Seed 12 3 plumes"]

  reload(tab)
  expect tab.value("Seed") == "1" and plume_count(tab) == 0
  expect [u32(1), 2, 3].map(number => tab.stored_file(key_of(12, number))) == others
  enter_seed(tab, 12)
  expect plume_count(tab) == 3
}

test "forgetting the sky on show in the middle of a whip keeps nothing of that whip" {
  set_time_limit(20m)
  tab = open_under(1)
  start_whip(tab)
  tab.click("Skies")
  forget(tab, 1, "Forget")
  wait(2s)
  expect plume_count(tab) == 0 and tab.is_visible(how_to_begin)
}

test "keys alone forget another sky when storage is full, and leave this one as it was" {
  set_time_limit(20m)
  tab = open_under(1)
  store_sky(tab, 2, 2)
  tab.set_storage_full(true)
  tab.click("Pause")
  tab.press_in("Skies", "enter")
  for key in ["tab", "tab"] { tab.press(key) }
  expect tab.is_focused("Forget seed 2")

  tab.press("enter")
  tab.press("escape")
  expect lines(tab).size == 2 and tab.is_focused("Forget seed 2")

  for key in ["enter", "tab", "enter"] { tab.press(key) }
  expect lines(tab) == ["Seed 1 1 plume"]
  tab.press("escape")
  expect tab.is_focused("Skies") and tab.is_visible("Go on") and plume_count(tab) == 1
}

test "a sky that can't be read is listed as that, and can be forgotten" {
  set_time_limit(20m)
  tab = open_under(0)
  tab.store_file(key_of(1, 1), "scribble")
  reload(tab)
  tab.click("Skies")
  expect lines(tab) == ["Seed 1 0 plumes, and 1 that can't be read"]

  forget(tab, 1, "Forget")
  expect tab.is_visible(how_to_begin) and tab.count(css(".troubles p")) == 0
}
