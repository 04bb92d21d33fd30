import shading { vec2 }

fn after_tippings(count: u32) -> List<Thread> {
  thrown = Flight.new(0, Arc { from: vec2(40, 30), velocity: vec2(-50, 60) }, 0)
  var plumes = Plumes()
  for plume in 1..=count {
    for id in 0..head_count { plumes.trace(plume, id, thrown, 0) }
  }

  plumes.threads
}

test "each tipping adds a plume" {
  expect after_tippings(1).size == 488
  expect after_tippings(2).size == 2 * 488
}

test "after a hundred tippings every plume is still there, and the sky isn't clogged" {
  threads = after_tippings(100)
  for plume in 1..=100 { expect threads.count(thread => thread.plume == plume) >= 12 }
  expect threads.size < 4000
}

test "a thin plume stays in the sky, even if all its threads are among the first to be thinned" {
  thrown = Flight.new(0, Arc { from: vec2(40, 30), velocity: vec2(-50, 60) }, 0)
  var plumes = Plumes()
  for plume in 1..=u32(40) {
    for id in 17_000..head_count { plumes.trace(plume, id, thrown, 0) }
  }

  for plume in 1..40 {
    expect plumes.threads.count(thread => thread.plume == plume) >= 12
  }

  expect plumes.threads.count(thread => thread.plume == 1) == 12
}
