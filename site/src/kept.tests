import shading { vec2 }
import ./flight { Arc }

const usual = Strand {
  arc: Arc { from: vec2(40.1, 30.7), velocity: vec2(-50.3, 60.9) },
  seconds: 7.3,
  nerve: 0.3,
  palette: 2,
  rank: 9,
}

test "a plume reads back under its own seed, and no other" (seed: u32, other: u32, size: u8) {
  plume = Plume { strands: List.filled_by(size, rank => Strand { ..usual, rank: u32(rank) }) }
  expect decode(seed, encode(seed, plume)) == plume
  expect (decode(other, encode(seed, plume)) is none) == (other != seed)
}

test "a file that's cut short, or has a thread that no goat could leave, isn't read" {
  whole = encode(1, Plume { strands: [usual, usual] })
  for size in 0..whole.size { expect decode(1, whole[..size]) is none }

  for bad in [F32.nan(), F32.infinity(), -1e9] {
    for strand in [
      Strand { ..usual, seconds: bad },
      Strand { ..usual, nerve: bad },
      Strand { ..usual, arc: Arc { ..usual.arc, from: vec2(bad, 0) } },
      Strand { ..usual, arc: Arc { ..usual.arc, velocity: vec2(0, bad) } },
    ] {
      expect decode(1, encode(1, Plume { strands: [usual, strand] })) is none
    }
  }
}

test "a key gives back its label, is in its own seed's folder alone, and sorts by time" (
  a: Label,
  b: Label,
) {
  expect Label.of(a.key("x")) == a
  expect a.key("x").starts_with(folder_of(b.seed)) == (a.seed == b.seed)
  if a.ended < b.ended { expect a.key("z") < Label { ..b, seed: a.seed }.key("a") }
}

expect not Label { seed: 12, ended: Moment.epoch() }.key("x").starts_with(folder_of(1))
