// Each tipping adds one plume, and a crown that's lifted too gently adds none.
import shading { vec2 }
import ../fruit { Stroke }
import ../kept
import ../playing {
  close_up_frame, crown_height, frame, left, play_for, play_to, quick_frame, right, world_at,
}
import ../plumes { Plume }
import ../timing { Step }
import ../tipping
import ../viewing
import ../world { Temper, World }
import ./weighing { is_held_down }

// Keeps the outer edge of one side ripe, wherever it has got to.
fn ripen_low_edge(edit world: World, side: F32) {
  outer = world.tree.twigs.filter(twig => world.wood.poses[twig].tip.x * side > 25)
  lowest = world.wood.poses[world.wood.lowest_of(outer)].tip
  world.brush(Stroke { from: lowest, to: lowest + vec2(0, 15), radius: 13 })
}

test "with the brush always on the low side, each touchdown ends in a whip and adds one plume" {
  set_time_limit(10m)

  // The second tree's lowest bough lifts well before its trunk does, and the third barely tips.
  (seed, side, temper) = each(
    (u32(1), right, Temper { stubbornness: 1, spring: 1 }),
    (u32(998_500), left, Temper { stubbornness: 1, spring: 1 }),
    (u32(684_790), left, Temper { stubbornness: 0.45, spring: 0.37 }),
  )
  var world = World(seed)
  for plume in 1..=3 {
    for (phase, most_seconds) in [
      (tipping.Phase.resting, 40.0),
      (:whipping, 10.0),
      (:standing, 2.0),
    ] {
      deadline = world.seconds + most_seconds
      while world.tipping.phase != phase {
        ripen_low_edge(edit world, side)
        world.step(temper, frame)
        expect world.seconds < deadline
      }

      expect is_held_down(world, spring: temper.spring) == (phase == :resting)
    }

    expect world.plume_count() == plume
    expect world.plumes.threads.count(thread => thread.plume == plume) > 100
  }
}

// Plays through the world's first tipping, and returns how many threads its plume has. `pace` is
// told the seconds since the whip began, which are negative until it does.
fn play_paced(edit world: World, pace: fn(F64) -> (Temper, Step)) -> Int {
  deadline = world.seconds + 20.0
  var whipped_at: F64? = none
  while whipped_at is none or world.tipping.phase != :standing {
    if world.tipping.phase == :whipping and whipped_at is none { whipped_at = world.seconds }
    (temper, step) = pace(world.seconds - (whipped_at else deadline))
    world.step(temper, step)
    expect world.seconds < deadline
  }

  expect world.tipping.finished == 1 and world.plume_count() == 1
  expect crown_height(world.wood, world.tree) > 15
  expect world.plumes.threads.all(thread => thread.plume == 1)

  // No real plume may be taken for a damaged one.
  plume = world.plumes.plume(1)
  expect kept.decode(1, kept.encode(1, plume)) == plume
  world.plumes.threads.size
}

test "a touchdown adds one full plume at the page's own steps, from afar and close up" {
  set_time_limit(10m)

  // These are for 60 and 144 frames a second, and then for 60 and 240 when it's zoomed right in.
  step = each(quick_frame, 6_944, close_up_frame, 833)
  var world = world_at(:brink)
  expect play_paced(edit world, _ => (Temper {}, step)) > 250

  play_for(edit world, 3s)
  expect world.tipping.finished == 1 and world.tipping.phase == :standing
}

test "a whip that's cut short by more spring is finished later, and adds one plume" {
  set_time_limit(10m)
  (step, at_first) = (each(frame, quick_frame, close_up_frame), each(F32(0.1), F32(0.5)))
  var world = world_at(:touchdown)
  expect play_paced(edit world, since_whip => {
    (Temper { spring: if since_whip < 0.0 { at_first } else { 1 } }, step)
  }) > 100

  play_for(edit world, 3s, temper: Temper { spring: 1 })
  expect world.tipping.finished == 1 and world.tipping.phase == :standing
}

// The sliders and the frame rate stay so for some steps.
data Setting { stubbornness: u8, spring: u8, step: Step, steps: u8 }

test "however the sliders and the steps change, a touchdown ends in a whip and adds one plume" (
  seed: u32,
  is_left: Bool,
  settings: [Setting; 6],
) {
  set_time_limit(10m)
  var world = World(seed)
  play_to(edit world, :brink, holding: if is_left { left } else { right }, temper: Temper {
    spring: 0.7,
  })

  while world.tipping.phase == :standing { world.step(Temper { spring: 1 }, quick_frame) }

  // The settings go round and round, with an ordinary step after each so that time is sure to pass.
  var paces = List<(Temper, Step)>(), steps_taken = 0
  for setting in settings {
    temper = Temper {
      stubbornness: F32(setting.stubbornness % 11) / 10,
      spring: 1 - F32(setting.spring % 11) / 10,
    }

    for _ in 0..=setting.steps % 12 {
      paces.extend([(temper, setting.step), (temper, quick_frame)])
    }
  }

  expect play_paced(edit world, _ => {
    steps_taken += 1
    paces[steps_taken % paces.size]
  }) > 20
}

// Plays for ten seconds. `spring` is told the count of frames and the phase.
fn expect_no_thin_plume(take world: World, spring: fn(Int, tipping.Phase) -> F32) -> World {
  for count in 0..300 {
    world.step(Temper { spring: spring(count, world.tipping.phase) }, frame)
    for number in 1..=world.plume_count() { expect world.plumes.plume(number).strands.size >= 12 }
  }

  expect world.tipping.phase == :standing and crown_height(world.wood, world.tree) > 15
  world
}

test "waggling the spring at a touchdown leaves no plume of under a dozen threads" {
  set_time_limit(10m)
  var world = World(1)
  play_for(edit world, 8s)
  world.brush_edge(left)
  for since_arrow in 0..=240 {
    if since_arrow >= 230 {
      _ = expect_no_thin_plume(world, (count, _) => {
        if count >= 55 { 0.5 } else if count / 5 % 2 == 0 { 0.2 } else { 1 }
      })
    }

    world.step(Temper {}, frame)
  }
}

table fighting_spring(phase: tipping.Phase) -> F32 {
  :resting  => 0.2
  :whipping => 1
  :standing => 0.5
}

test "a spring that fights every whip leaves no plume of under a dozen threads" {
  set_time_limit(10m)
  var world = world_at(:touchdown, seed: each(1, 3, 5), side: left)
  _ = expect_no_thin_plume(world, (_, phase) => fighting_spring(phase))
}

test "a crown that's lifted too gently counts nothing and thins nothing, and can tip again" {
  set_time_limit(10m)
  var world = World.under(3, [viewing.sample_plume(1), viewing.sample_plume(2)])
  play_for(edit world, 8s)
  world.brush_edge(left)
  play_to(edit world, :touchdown)
  sky = copy world.plumes
  world = expect_no_thin_plume(world, (_, phase) => fighting_spring(phase))
  expect world.plume_count() == 2 and world.plumes.finished == 2 and world.plumes == sky

  third = play_to(edit world, :over, holding: right)[0]
  expect third.strands.size > 200 and third.strands.all(strand => strand.palette == 3)
  expect world.plume_count() == 3
}

// The way that a plume leans, in radians from the right.
fn aim_of(plume: Plume) -> F32 {
  up = plume.strands.sum(strand => strand.arc.velocity.y)
  up.atan2(plume.strands.sum(strand => strand.arc.velocity.x))
}

test "under two kept plumes, a fresh herd makes a third with a third plume's colors and aim" {
  set_time_limit(5m)
  var stayed = World(1)
  var first_two = List<Plume>()
  for _ in 0..2 {
    first_two.append(play_to(edit stayed, :over, holding: right))
  }

  var returned = World.under(1, first_two)
  expect returned.plume_count() == 2 and returned.tipping.finished == 2
  expect returned.herd == World(1).herd and returned.wood == World(1).wood

  usual = play_to(edit stayed, :over, holding: right)[0]
  third = play_to(edit returned, :over, holding: right)[0]
  expect stayed.plume_count() == 3 and returned.plume_count() == 3
  expect third.strands.size > 200 and third.strands.all(strand => strand.palette == 3)
  expect aim_of(third).is_near(aim_of(usual), 0.05)
  expect first_two.all(earlier => not aim_of(third).is_near(aim_of(earlier), 0.08))
  for number in 1..=u32(2) {
    expect returned.plumes.plume(number) == stayed.plumes.plume(number)
  }
}
