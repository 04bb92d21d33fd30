import shading { vec2 }
import ./fruit { Stroke }
import ./world { Temper }

fn remark_after_dab(x: F32, radius: F32, spring: F32) -> Remark {
  var world = World(1)
  world.brush(Stroke { from: vec2(x, 50), to: vec2(x, 50), radius })
  world.step(Temper { spring }, 1000)
  of(world, spring).remark
}

test remark_after_dab {
  90, 20, 0.5  => :how_to_play
  38, 5, 0.5   => :too_little
  0, 20, 0.5   => :too_central
  38, 20, 0.1  => :too_stiff
  -38, 20, 0.5 => :tempted
}

test "however the wood and the herd are set, nobody is told to hold on for over 15 seconds" {
  set_time_limit(5m)
  temper = Temper { stubbornness: each(0.5, 1), spring: each(0.35, 0.38, 0.5) }
  var world = World(1), steps_held = 0
  for _ in 0..750 {
    world.brush(Stroke { from: vec2(26, 62), to: vec2(26, 40), radius: 13 })
    world.step(temper, 33_333)
    steps_held = if of(world, temper.spring).remark == :tempted { steps_held + 1 } else { 0 }
    expect steps_held <= 15 * 30 + 1
  }
}
