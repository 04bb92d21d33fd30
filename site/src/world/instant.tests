import ../playing { frame, left, play_to, quick_frame, right, world_at }

test "from any part of a tipping that isn't over, the world goes back whole, and plays on the same" {
  set_time_limit(4m)
  var world = world_at(each(:brink, :touchdown, :whip))
  for _ in 0..6 { world.step(Temper {}, frame) }
  (earlier, instant) = (copy world, world.record())

  play_to(edit world, :whip)
  for _ in 0..8 { world.step(Temper {}, frame) }
  later = copy world
  expect later.tipping.phase == :whipping
    and later.plumes.threads.size > earlier.plumes.threads.size

  world.brush_edge(left)
  world.return_to(instant)
  expect world.plumes.threads == earlier.plumes.threads
  expect world == World { ..earlier, plumes: world.plumes }

  while world.seconds < later.seconds { world.step(Temper {}, frame) }
  expect world == later
}

test "a finished tipping that's played again, at another pace, leaves its plume as it was" {
  set_time_limit(4m)
  var world = world_at(each(:brink, :touchdown, :whip))
  for _ in 0..6 { world.step(Temper {}, frame) }
  instant = world.record()
  play_to(edit world, :over)
  threads = copy world.plumes.threads

  world.return_to(instant)
  expect world.tipping.finished == 0 and threads.size > 300
  while world.tipping.finished == 0 {
    expect world.plume_count() == 1 and world.plumes.finished == 1
    world.step(Temper {}, quick_frame)
    expect world.plumes.threads == threads and world.seconds < instant.seconds + 5.0
  }

  expect play_to(edit world, :over, holding: right)[0].strands.size > 200
  expect world.plume_count() == 2
}
