import shading { vec2 }
import ./fruit { Stroke }
import ./world { Temper }

fn remark_after_dab(x: F32, radius: F32, spring: F32) -> Remark {
  var world = World(1)
  world.brush(Stroke { from: vec2(x, 50), to: vec2(x, 50), radius })
  world.step(Temper { spring }, 1000)
  of(world, spring).remark
}

test remark_after_dab {
  90, 20, 0.5  => :how_to_play
  38, 5, 0.5   => :too_little
  0, 20, 0.5   => :too_central
  38, 20, 0.1  => :too_stiff
  -38, 20, 0.5 => :tempted
}
