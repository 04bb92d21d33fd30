import shading { vec2 }

// Records one goat's flight.
fn trace_flight(edit plumes: Plumes, plume: u32, id: GoatId, thrown: Flight, now: F32) {
  if Thread.of(plume, id, thrown, now) is some(thread) { plumes.add([thread]) }
}

fn after_tippings(count: u32) -> List<Thread> {
  thrown = Flight.new(0, Arc { from: vec2(40, 30), velocity: vec2(-50, 60) }, 0)
  var plumes = Plumes()
  for plume in 1..=count {
    for id in 0..head_count { trace_flight(edit plumes, plume, id, thrown, 0) }
    plumes.finish()
  }

  plumes.threads
}

test "each tipping adds a plume" {
  expect after_tippings(1).size == 488
  expect after_tippings(2).size == 2 * 488
}

test "after a hundred tippings every plume is still there, and the sky isn't clogged" {
  threads = after_tippings(100)
  for plume in 1..=100 { expect threads.count(thread => thread.plume == plume) >= 12 }
  expect threads.size < 4000
}

test "a thin plume stays in the sky, even if all its threads are among the first to be thinned" {
  thrown = Flight.new(0, Arc { from: vec2(40, 30), velocity: vec2(-50, 60) }, 0)
  var plumes = Plumes()
  for plume in 1..=u32(40) {
    for id in 17_000..head_count { trace_flight(edit plumes, plume, id, thrown, 0) }
    plumes.finish()
  }

  for plume in 1..40 {
    expect plumes.threads.count(thread => thread.plume == plume) >= 12
  }

  expect plumes.threads.count(thread => thread.plume == 1) == 12
}

// Traces one tipping, in which every `gap`th of the goats that leave threads is thrown, last first.
fn tip(edit plumes: Plumes, number: u32, gap: u8) {
  for rank in reverse 0..488 {
    if gap == 0 or (rank + number) % gap != 0 { continue }
    arc = Arc { from: vec2(F32(number), 30), velocity: vec2(F32(rank) / -5, 60) }
    trace_flight(edit plumes, number, rank * 41, Flight.new(rank * 41, arc, 0), F32(number))
  }

  plumes.finish()
}

fn as_seen(plumes: Plumes) -> List<(u32, Strand)> {
  plumes.threads
    .sorted_by(thread => (thread.plume, thread.strand.rank))
    .map(thread => (thread.plume, thread.strand))
}

fn expect_as_if_never_left(gaps: [u8]) {
  var stayed = Plumes(), kept = List<Plume>()
  for index, gap in gaps {
    number = u32(index + 1)
    var returned = Plumes.of(kept)
    expect as_seen(returned) == as_seen(stayed)
    expect returned.threads.all(thread => thread.thrown_at + thread.strand.seconds < 0)

    tip(edit stayed, number, gap)
    tip(edit returned, number, gap)
    expect as_seen(returned) == as_seen(stayed)
    kept.push(returned.plume(number))
  }

  // Thinning them beforehand, as they're read, comes to the same.
  thinned =
    List.filled_by(kept.size, k => kept[k].thinned(u32(gaps[k + 1..].count(gap => gap > 0))))
  expect as_seen(Plumes.of(thinned)) == as_seen(stayed)
}

type Gaps = List<u8> where it.size <= 10

test "leaving after any tipping changes no thread, and no thinning" (gaps: Gaps) {
  set_time_limit(2m)
  expect_as_if_never_left(gaps)
}

test "a kept sky is thinned as usual through 30 full plumes, and through one that's empty" {
  set_time_limit(2m)
  expect_as_if_never_left(List.filled_by(30, k => u8(if k == 5 { 0 } else { 1 })))
}

test "two tabs' second plumes are two plumes, and each keeps its colors" {
  var here = Plumes(), there = Plumes()
  tip(edit here, 1, 2)
  tip(edit here, 2, 4)
  tip(edit there, 1, 2)
  tip(edit there, 2, 8)
  both = Plumes.of([here.plume(1), here.plume(2), there.plume(2)])
  expect both.plume(3).strands.size == 61 and both.plume(2).strands.size == 122
  expect both.threads.all(thread => thread.strand.palette == min(thread.plume, 2))
}
