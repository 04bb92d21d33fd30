// The seed and the sliders, which a reload returns to.
import json { Json }
import page

pub type Percent = Int where 0 <= it <= 100

pub data Settings { seed: u32 = 1, stubbornness: Percent = 50, spring: Percent = 50 }
Settings is Json { is_saved = true }

const key = "settings"

// A tab goes back to its own, and a new tab takes the last that any tab had. `storage.slot` would
// keep all tabs in step, so that opening a seed in one would end another's tipping.
pub fn recall() -> Settings { stored_in(:session) else stored_in(:local) else Settings {} }

fn stored_in(area: page.StorageArea) -> Settings? {
  json.try_decode<Settings>(try Storage.get(area, key))
}

// If the browser refuses, a reload only goes back to earlier settings.
pub fn remember(settings: Settings) {
  for area in [page.StorageArea.session, :local] {
    _ = Storage.set(area, key, json.encode(settings))
  }
}
