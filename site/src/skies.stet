// The skies that the browser keeps. Nothing else reads or writes its files.
import page
import ./kept { Label }
import ./plumes { Plume }

// What has gone wrong since this sky was opened.
pub var troubles = Set<Text>()

// When the newest plume that this tab knows of ended.
var latest = Moment.epoch()

// A seed's plumes, oldest first. One that can't be read is left out, and its file is left alone.
pub fn open(seed: u32) -> List<Plume> {
  @troubles = Set()
  files = await Storage.files(kept.folder_of(seed)) else {
    @troubles.add(unreadable(seed))
    return []
  }

  // Each is thinned as it's read, or a sky of thousands would fill the memory.
  var found = List<Plume>(), age: u32 = 0
  for (key, file) in reverse files {
    label = Label.of(key) else continue
    @latest = max(@latest, label.ended)
    plume = await read_plume(seed, file) else continue
    found.push(plume.thinned(age))
    if not plume.strands.is_empty() { age += 1 }
  }

  missing = files.size - found.size
  if missing > 0 and found.is_empty() {
    @troubles.add(unreadable(seed))
  } else if missing > 0 {
    @troubles.add("{missing.with_noun("kept plume", "kept plumes")} couldn't be read.")
  }

  found.reversed()
}

fn unreadable(seed: u32) -> Text {
  "Seed {seed}'s kept sky couldn't be read, so it opened clear."
}

fn read_plume(seed: u32, file: File) -> Plume? {
  kept.decode(seed, try await Files.read_bytes(file))
}

pub action keep(seed: u32, plume: Plume) {
  overlap if running

  // A new plume is the newest even if the clock has been put back.
  @latest = max(Clock.now(), @latest + 1ms)
  key = Label { seed, ended: @latest }.key(page.uuid())
  file = Files.from_bytes("plume", "application/octet-stream", kept.encode(seed, plume))
  if not await Storage.set_file(key, file) {
    @troubles.add("Seed {seed}'s new plume couldn't be kept. The browser's storage may be full.")
  }
}
