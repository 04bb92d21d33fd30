// The skies that the browser keeps. Nothing else reads or writes its files.
import page
import ./kept { Label, Listing }
import ./plumes { Plume }

// What has gone wrong since this sky was opened.
pub var troubles = Set<Text>()

pub var has_forget_failed = false

// This goes up whenever the list of skies may have changed.
pub var revision = 0

// The keys of the files that this tab has failed to read.
var damaged = Set<Text>()

// When the newest plume that this tab knows of ended.
var latest = Moment.epoch()

// A seed's plumes, oldest first. One that can't be read is left out, and its file is left alone.
pub fn open(seed: u32) -> List<Plume> {
  @troubles = Set()
  await until not forget.running
  files = await Storage.files(kept.folder_of(seed)) else {
    @troubles.add(unreadable(seed))
    return []
  }

  // Each is thinned as it's read, or a sky of thousands would fill the memory.
  var found = List<Plume>(), age: u32 = 0
  for (key, file) in reverse files {
    label = Label.of(key) else continue
    @latest = max(@latest, label.ended)
    plume = await read_plume(seed, file) else {
      @damaged.add(key)
      continue
    }

    @damaged.swap_remove(key)
    found.push(plume.thinned(age))
    if not plume.strands.is_empty() { age += 1 }
  }

  missing = files.size - found.size
  if missing > 0 and found.is_empty() {
    @troubles.add(unreadable(seed))
  } else if missing > 0 {
    @troubles.add("{missing.with_noun("kept plume", "kept plumes")} couldn't be read.")
  }

  @revision += 1
  found.reversed()
}

fn unreadable(seed: u32) -> Text {
  "Seed {seed}'s kept sky couldn't be read, so it opened clear."
}

fn read_plume(seed: u32, file: File) -> Plume? {
  kept.decode(seed, try await Files.read_bytes(file))
}

pub action keep(seed: u32, plume: Plume) {
  overlap if running

  claim before Storage.set_file(_, contents) { contents is not none }

  // Even if the clock has been put back, a new plume sorts after each that this tab has read or
  // kept. One of a seed that it hasn't opened may still seem newer.
  @latest = max(Clock.now(), @latest + 1ms)
  key = Label { seed, ended: @latest }.key(page.uuid())
  file = Files.from_bytes("plume", "application/octet-stream", kept.encode(seed, plume))
  if not await Storage.set_file(key, file) {
    @troubles.add("A new plume of seed {seed} couldn't be kept. The browser's storage may be full.")
  }

  @revision += 1
}

// Only the keys are read, so a damaged plume is counted until its sky has been opened. It's none
// if the browser won't say what it has.
pub fn list() -> List<Listing>? {
  files = try await Storage.files(kept.all_skies)
  kept.listings(files.map(((key, _)) => key), @damaged)
}

pub action forget(seed: u32) {
  queue if running

  @has_forget_failed = false
  @has_forget_failed = not await remove_files(kept.folder_of(seed))
  @revision += 1
}

// A tab that closes partway leaves part of the sky. They're all asked for at once, which only makes
// that less likely.
fn remove_files(folder: Text) -> Bool {
  files = await Storage.files(folder) else return false
  not (await all_of(files, ((key, _)) => await Storage.set_file(key, none))).has(false)
}
