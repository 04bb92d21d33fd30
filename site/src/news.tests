import shading { vec2 }
import ./fruit { Stroke }
import ./playing { frame }
import ./plumes { Plume }
import ./world { Temper }

fn remark_after_dab(x: F32, radius: F32, spring: F32) -> Remark {
  var world = World(1), reporter = Reporter()
  world.brush(Stroke { from: vec2(x, 50), to: vec2(x, 50), radius })
  world.step(Temper { spring }, 1000)
  reporter.news_of(world, spring).remark
}

test remark_after_dab {
  90, 20, 0.5  => :how_to_play
  38, 5, 0.5   => :too_little
  0, 20, 0.5   => :too_central
  38, 20, 0.1  => :too_stiff
  -38, 20, 0.5 => :tempted
}

test "however the wood and the herd are set, nobody is told to hold on for over 15 seconds" {
  set_time_limit(5m)
  temper = Temper { stubbornness: each(0.5, 1), spring: each(0.35, 0.38, 0.5) }
  var world = World(1), reporter = Reporter(), steps_held = 0
  for _ in 0..750 {
    world.brush(Stroke { from: vec2(26, 62), to: vec2(26, 40), radius: 13 })
    world.step(temper, frame)
    remark = reporter.news_of(world, temper.spring).remark
    steps_held = if remark == :tempted { steps_held + 1 } else { 0 }
    expect steps_held <= 15 * 30 + 1
  }
}

test "the advice comes after 15 unbroken seconds of holding on" {
  set_time_limit(2m)
  var world = World(1), reporter = Reporter(), remarks = List<Remark>()
  for second in 0..23 {
    // The wood is stiffer than the reporter is told, so it never tips.
    world.brush(Stroke.down_edge(1))
    for _ in 0..30 { world.step(Temper { spring: 0 }, 33_334) }
    remarks.push(reporter.news_of(world, if second == 4 { 0 } else { 0.5 }).remark)
  }

  expect remarks[4] == :too_stiff
  expect remarks[5..20].all(remark => remark == :tempted)
  expect remarks[20..].all(remark => remark == :stalled)
}

test "a fresh herd under kept plumes isn't said to have landed" {
  var reporter = Reporter()
  news = reporter.news_of(World.under(1, [Plume { strands: [] }, Plume { strands: [] }]), 0.5)
  expect news.plumes == 2 and news.census.on_ground > 4000 and news.remark == :how_to_play
}

test "after going back to before a break in holding on, the advice is still only 15 seconds off" {
  set_time_limit(2m)
  var world = World(1), reporter = Reporter()
  world.brush(Stroke.down_edge(1))
  world.step(Temper { spring: 0 }, 33_334)
  instant = world.record()
  for _ in 0..90 { world.step(Temper { spring: 0 }, 33_334) }
  expect reporter.news_of(world, 0.5).remark == :tempted

  world.return_to(instant)
  for _ in 0..15 {
    expect reporter.news_of(world, 0.5).remark == :tempted
    world.brush(Stroke.down_edge(1))
    for _ in 0..30 { world.step(Temper { spring: 0 }, 33_334) }
  }

  expect reporter.news_of(world, 0.5).remark == :stalled
}
