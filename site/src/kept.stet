// How skies are kept. Each plume is a file of its own, which is written once and never changed. So
// two tabs can't overwrite each other's, and a save that fails harms nothing older.
import bytes { Bytes }
import ./plumes { Plume, Strand }

data PlumeFile is Bytes { seed: u32, plume: Plume }

pub fn encode(seed: u32, plume: Plume) -> List<u8> {
  claim if plume.strands.all(is_plausible) { identical(decode(seed, result), some(plume)) }
  claim every other: u32 { other == seed or decode(other, result) is none }

  bytes.encode(PlumeFile { seed, plume })
}

// It's none if the file is damaged, or belongs to another seed.
pub fn decode(seed: u32, contents: [u8]) -> Plume? {
  file = try bytes.try_decode<PlumeFile>(contents)
  if file.seed == seed and file.plume.strands.all(is_plausible) { file.plume } else { none }
}

// No goat is thrown anywhere near this far or this fast, and a NaN fails these tests too.
fn is_plausible(strand: Strand) -> Bool {
  strand.arc.from.length() < 1000
    and strand.arc.velocity.length() < 2000
    and 0 < strand.seconds < 31
    and 0 <= strand.nerve <= 1
}

// What a file's key says: whose plume it is, and when its tipping ended.
pub data Label { seed: u32, ended: Moment }

pub const all_skies = "sky/"

pub fn folder_of(seed: u32) -> Text { "{all_skies}{seed}/" }

// One seed's keys sort from oldest to newest. `unique` tells apart two that ended together.
pub fn Label.key(self, unique: Str) -> Text { "{folder_of(@seed)}{@ended.sort_key()}/{unique}" }

pub fn Label.of(key: Str) -> Label? {
  [_, seed, ended, _] = key.split('/').list() else return none
  Label { seed: try u32.of(try seed.to_int()), ended: try Moment.from_sort_key(ended) }
}

// One line of the list of skies. `count` leaves out the plumes that are `unreadable`.
pub data Listing { key seed: u32, count: Size = 0, unreadable: Size = 0, ended: Moment }

// The seeds that these keys belong to, the most recently tipped first.
pub fn listings(keys: [Text], damaged: Set<Text>) -> List<Listing> {
  var by_seed = Map<u32, Listing>()
  for key in keys {
    Label { seed, ended } = Label.of(key) else continue
    edit listing = by_seed.get_or_insert(seed, Listing { seed, ended })
    listing.ended = max(listing.ended, ended)
    if damaged.has(key) { listing.unreadable += 1 } else { listing.count += 1 }
  }

  by_seed.values().sorted_by(listing => listing.ended).reversed()
}
