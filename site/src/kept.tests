import shading { vec2 }
import ./flight { Arc }

const usual = Strand {
  arc: Arc { from: vec2(40.1, 30.7), velocity: vec2(-50.3, 60.9) },
  seconds: 7.3,
  nerve: 0.3,
  palette: 2,
  rank: 9,
}

test "a plume reads back under its own seed, and no other" (seed: u32, other: u32, size: u8) {
  plume = Plume { strands: List.filled_by(size, rank => Strand { ..usual, rank: u32(rank) }) }
  expect decode(seed, encode(seed, plume)) == plume
  expect (decode(other, encode(seed, plume)) is none) == (other != seed)
}

test "a file that's cut short, or has a thread that no goat could leave, isn't read" {
  whole = encode(1, Plume { strands: [usual, usual] })
  for size in 0..whole.size { expect decode(1, whole[..size]) is none }

  for bad in [F32.nan(), F32.infinity(), -1e9] {
    for strand in [
      Strand { ..usual, seconds: bad },
      Strand { ..usual, nerve: bad },
      Strand { ..usual, arc: Arc { ..usual.arc, from: vec2(bad, 0) } },
      Strand { ..usual, arc: Arc { ..usual.arc, velocity: vec2(0, bad) } },
    ] {
      expect decode(1, encode(1, Plume { strands: [usual, strand] })) is none
    }
  }
}

test "a key gives back its label, is in its own seed's folder alone, and sorts by time" (
  a: Label,
  b: Label,
) {
  expect Label.of(a.key("x")) == a
  expect a.key("x").starts_with(folder_of(b.seed)) == (a.seed == b.seed)
  if a.ended < b.ended { expect a.key("z") < Label { ..b, seed: a.seed }.key("a") }
}

expect not Label { seed: 12, ended: Moment.epoch() }.key("x").starts_with(folder_of(1))

test "the list has each seed once, with its own count, the most recently tipped first" (
  tippings: List<(u8, Bool)>,
) {
  var keys = List<Text>(), damaged = Set<Text>(), model = List<Listing>()
  for second, (drawn, is_damaged) in tippings {
    (seed, ended) = (u32(drawn % 4) * 5, Moment.from_seconds(second))
    key = Label { seed, ended }.key("x")
    keys.push(key)
    if is_damaged { damaged.add(key) }

    // A tipping moves its seed to the top.
    var line = model.first_where(other => other.seed == seed) else Listing { seed, ended }
    line.ended = ended
    if is_damaged { line.unreadable += 1 } else { line.count += 1 }
    model.retain(other => other.seed != seed)
    model.insert(0, line)
  }

  expect listings(keys.sorted(), damaged) == model
}
