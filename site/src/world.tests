import ./kept
import ./playing {
  close_up_frame, crown_height, frame, left, play_for, play_to, quick_frame, right, world_at,
}
import ./viewing

test "left alone, the herd chases the top from bough to bough, until the sun tips the tree" {
  set_time_limit(2m)
  var world = World(1), changes = 0
  for _ in 0..900 {
    top = world.tree.limbs[world.ambition.summit].bough
    world.step(Temper {}, frame)
    if world.tree.limbs[world.ambition.summit].bough != top { changes += 1 }
  }

  expect changes >= 4
  expect world.herd.census().in_tree > 17_000
  expect world.plume_count() == 0

  play_for(edit world, 20s)
  expect world.plume_count() == 1
}

test "ripe fruit draws most of the herd out along its side" {
  set_time_limit(2m)
  side = each(left, right)
  var world = World(1)
  world.brush_edge(side)
  play_for(edit world, 5s)
  expect world.herd.goats.count(goat => world.wood.poses[goat.goal.limb].tip.x * side > 15) > 15_000
}

test "a laden crown touches down, the nearest step off, and the rest are thrown and come back" {
  set_time_limit(4m)
  (seed, side) = each((u32(1), right), (u32(2), left))
  var world = world_at(:touchdown, seed: seed, side: side)
  touch = world.wood.poses[world.wood.lowest_of(world.tree.twigs)].tip
  expect 0 <= touch.y < 0.1 and touch.x * side > 20

  lowest = List
    .filled_by(herd.head_count, id => id)
    .filter(id => world.herd.goats[id].place is :perched(_, _) and world.stance_of(id).feet.y < 5)
  play_to(edit world, :whip)
  expect lowest.size > 20 and lowest.all(id => world.herd.goats[id].limb() is none)
  expect world.herd.census().in_tree > 9000

  play_for(edit world, 1s)
  expect world.herd.goats.count(
    goat => goat.place is :flying(flight) and flight.arc.velocity.x * side < 0
  ) > 8000
  expect world.fruit.ripe.is_empty()
  expect world.plumes.threads.size > 300
  for thread in world.plumes.threads[..20] {
    expect world.herd.goats.any(
      goat => goat.place is :flying(flight) and flight.arc == thread.strand.arc
    )
  }

  play_for(edit world, 25s)
  expect world.plume_count() == 1
  expect world.herd.census().in_tree > 17_000
  expect world.wood.height(world.wood.lowest_of(world.tree.twigs)) > 15
}

fn loads_of(world: World) -> List<Int> {
  var loads = List.filled(world.tree.limbs.size, 0)
  for goat in world.herd.goats {
    if goat.place is :climbing(limb, _) | :perched(limb, _) { loads[limb] += goat.weight }
  }

  loads
}

// What the wood would come to if these loads stayed on it.
fn wood_after(world: World, loads: [Int], time: Duration, spring: F32 = 0.5) -> Wood {
  var wood = world.wood
  for _ in 0..time.ms() / 25 { wood.bear(world.tree, loads, spring, 0.025) }
  wood
}

fn is_held_down(world: World, spring: F32 = 0.5) -> Bool {
  wood_after(world, loads_of(world), 10s, spring: spring).touches_earth()
}

test "while the crown is down, a limb that has lost its goats goes on moving" {
  set_time_limit(2m)
  var world = world_at(:touchdown), emptied = 0
  laden = loads_of(world)
  for _ in 0..15 { world.step(Temper {}, frame) }
  before = copy world.wood
  for _ in 0..3 { world.step(Temper {}, frame) }
  expect world.tipping.phase == :resting

  loads = loads_of(world)
  for index, limb in world.tree.limbs {
    is_emptied = laden[index..limb.end].sum() > 0 and loads[index..limb.end].sum() == 0
    if is_emptied and before.poses[index..limb.end].all(pose => pose.tip.y > 0.5) {
      expect world.wood.poses[index].bend != before.poses[index].bend
      emptied += 1
    }
  }

  expect emptied > 10
}

test "the tree doesn't rise under a load that would hold it down, and it throws 8,000 goats" {
  set_time_limit(5m)
  var world = world_at(:touchdown, seed: each(1, 2, 3, 42), side: each(left, right))
  expect world.seconds < 8.0 + 20.0 and is_held_down(world)

  play_to(edit world, :whip)
  expect not is_held_down(world)

  aboard = ids_aboard(world)
  play_for(edit world, 1s)
  expect crown_height(world.wood, world.tree) > 25
  expect aboard.count(
    id => world.herd.goats[id].place is :flying(flight) and flight.arc.at(2).y > 60
  ) >= 8000

  play_for(edit world, 5s)
  expect world.tipping.phase == :standing and world.plume_count() == 1
  expect world.plumes.threads.size > 200 and world.plumes.threads.all(thread => thread.plume == 1)
}

fn ids_aboard(world: World) -> List<GoatId> {
  List
    .filled_by(herd.head_count, id => GoatId(id))
    .filter(id => world.herd.goats[id].limb() is not none)
}

test "each goat that steps off is nearer to the earth than all that stay" {
  set_time_limit(2m)
  down = world_at(:touchdown)
  var world = copy down
  for _ in 0..20 {
    aboard = ids_aboard(world)
    world.tipping.advance(world.tree, world.wood, 0.1)
    outlook = Outlook { tree: down.tree, wood: down.wood, fruit: down.fruit }
    _ = shed_goats(edit world.herd, world.tipping, outlook, 0, edit world.dice)
    gone = aboard.filter(id => world.herd.goats[id].limb() is none)
    highest = gone.map(id => down.stance_of(id).feet.y).max() else panic("none stepped off")
    expect ids_aboard(world).all(id => down.stance_of(id).feet.y > highest)
  }
}

test "if every goat stays where it is, the crown stays down" {
  set_time_limit(2m)
  world = world_at(:touchdown)
  loads = loads_of(world)
  var wood = copy world.wood
  for _ in 0..400 {
    wood.bear(world.tree, loads, 0.5, 0.025)
    expect 0 <= crown_height(wood, world.tree) < 0.1
  }
}

test "if every goat leaves, the crown rises at once and settles into the shape that it grew in" {
  set_time_limit(2m)
  world = world_at(:touchdown)
  no_loads = List.filled(world.tree.limbs.size, 0)
  expect crown_height(wood_after(world, no_loads, 25ms), world.tree)
    > crown_height(world.wood, world.tree)
  expect crown_height(wood_after(world, no_loads, 250ms), world.tree) > 5

  grown = Wood(world.tree)
  for limb, pose in wood_after(world, no_loads, 20s).poses {
    expect (pose.tip - grown.poses[limb].tip).length() < 0.01
  }
}

test "a bough that's emptied while the crown is down straightens without waiting for the whip" {
  set_time_limit(2m)
  world = world_at(:touchdown)
  laden = loads_of(world)
  clear = world.tree.boughs.filter(twigs => twigs.all(twig => world.wood.height(twig) > 5))
  expect clear.size > 3

  for bough in clear {
    var loads = copy laden
    for twig in bough { loads[twig] = 0 }
    emptied = wood_after(world, loads, 200ms)
    expect crown_height(emptied, world.tree) < 3
    expect bough.sum(twig => emptied.poses[twig].bend.abs())
      < bough.sum(twig => world.wood.poses[twig].bend.abs()) * 0.7
  }
}

test "goats that are still on the low side slow the whip" {
  set_time_limit(2m)
  var world = world_at(:whip)
  laden = wood_after(world, loads_of(world), 250ms)
  empty = wood_after(world, List.filled(world.tree.limbs.size, 0), 250ms)
  expect crown_height(world.wood, world.tree) < crown_height(laden, world.tree)
  expect crown_height(laden, world.tree) < crown_height(empty, world.tree) - 2
}

// Keeps the outer edge of one side ripe, wherever it has got to.
fn ripen_low_edge(edit world: World, side: F32) {
  outer = world.tree.twigs.filter(twig => world.wood.poses[twig].tip.x * side > 25)
  lowest = world.wood.poses[world.wood.lowest_of(outer)].tip
  world.brush(Stroke { from: lowest, to: lowest + vec2(0, 15), radius: 13 })
}

test "with the brush always on the low side, each touchdown ends in a whip and adds one plume" {
  set_time_limit(10m)

  // The second tree's lowest bough lifts well before its trunk does, and the third barely tips.
  (seed, side, temper) = each(
    (u32(1), right, Temper { stubbornness: 1, spring: 1 }),
    (u32(998_500), left, Temper { stubbornness: 1, spring: 1 }),
    (u32(684_790), left, Temper { stubbornness: 0.45, spring: 0.37 }),
  )
  var world = World(seed)
  for plume in 1..=3 {
    for (phase, most_seconds) in [
      (tipping.Phase.resting, 40.0),
      (:whipping, 10.0),
      (:standing, 2.0),
    ] {
      deadline = world.seconds + most_seconds
      while world.tipping.phase != phase {
        ripen_low_edge(edit world, side)
        world.step(temper, frame)
        expect world.seconds < deadline
      }

      expect is_held_down(world, spring: temper.spring) == (phase == :resting)
    }

    expect world.plume_count() == plume
    expect world.plumes.threads.count(thread => thread.plume == plume) > 100
  }
}

test "the same fruit doesn't tip stiff wood" {
  set_time_limit(2m)
  var world = World(1)
  world.brush_edge(right)
  play_for(edit world, 30s, temper: Temper { spring: 0 })
  expect world.plume_count() == 0
}

test "in the roughest play, the wood answers only to its goats and stays out of the earth" {
  set_time_limit(10m)
  (seed, stubbornness) = each((u32(0), F32(0)), (u32.max_value(), F32(1)))
  var world = World(seed)
  for step in 0..1500 {
    // The brush never rests, even in the middle of a tipping.
    side = if step < 900 { right } else { left }
    world.brush(Stroke { from: vec2(side * 45, 0), to: vec2(side * 45, 70), radius: 20 })
    var expected = copy world.wood
    world.step(Temper { stubbornness, spring: 1 }, flight.longest_step)
    expect world.wood.poses.all(pose => 0 <= pose.tip.y < 100 and pose.tip.x.abs() < 100)
    if step % 10 == 0 or world.tipping.phase != :standing {
      expected.bear(world.tree, loads_of(world), 1, flight.to_seconds(flight.longest_step))
      expect world.wood == expected
    }
  }

  expect world.plume_count() >= 2
}

test "through four tippings, every goat that leaves the tree comes down on its own trail" {
  set_time_limit(10m)
  var world = World(1), flights = 0
  while world.plume_count() < 4 or world.tipping.phase != :standing {
    world.brush(Stroke.down_edge(if world.plume_count() % 2 == 0 { right } else { left }))
    world.step(Temper {}, frame)
    expect world.seconds < 120.0
    for id, goat in world.herd.goats {
      if goat.place is :flying(thrown) and thrown.left == thrown.duration {
        // This is well within the range that the claim about a landing covers.
        expect thrown.arc.from.length() < 150 and thrown.arc.velocity.length() < 250

        trotter = Goat { ..goat, place: :trotting(thrown.landing()) }
        feet = stance.of(id, trotter, world.tree, world.wood).feet
        expect (Flight { ..thrown, left: 0 }.place() - feet).length() < 0.01
        flights += 1
      }
    }
  }

  expect flights > 50_000
}

// Plays through the world's first tipping, and returns how many threads its plume has. `pace` is
// told the seconds since the whip began, which are negative until it does.
fn play_paced(edit world: World, pace: fn(F64) -> (Temper, Step)) -> Int {
  deadline = world.seconds + 20.0
  var whipped_at: F64? = none
  while whipped_at is none or world.tipping.phase != :standing {
    if world.tipping.phase == :whipping and whipped_at is none { whipped_at = world.seconds }
    (temper, step) = pace(world.seconds - (whipped_at else deadline))
    world.step(temper, step)
    expect world.seconds < deadline
  }

  expect world.tipping.finished == 1 and world.plume_count() == 1
  expect crown_height(world.wood, world.tree) > 15
  expect world.plumes.threads.all(thread => thread.plume == 1)

  // No real plume may be taken for a damaged one.
  plume = world.plumes.plume(1)
  expect kept.decode(1, kept.encode(1, plume)) == plume
  world.plumes.threads.size
}

test "a touchdown adds one full plume at the page's own steps, from afar and close up" {
  set_time_limit(10m)

  // These are for 60 and 144 frames a second, and then for 60 and 240 when it's zoomed right in.
  step = each(quick_frame, 6_944, close_up_frame, 833)
  var world = world_at(:brink)
  expect play_paced(edit world, _ => (Temper {}, step)) > 250

  play_for(edit world, 3s)
  expect world.tipping.finished == 1 and world.tipping.phase == :standing
}

test "a whip that's cut short by more spring is finished later, and adds one plume" {
  set_time_limit(10m)
  (step, at_first) = (each(frame, quick_frame, close_up_frame), each(F32(0.1), F32(0.5)))
  var world = world_at(:touchdown)
  expect play_paced(edit world, since_whip => {
    (Temper { spring: if since_whip < 0.0 { at_first } else { 1 } }, step)
  }) > 100

  play_for(edit world, 3s, temper: Temper { spring: 1 })
  expect world.tipping.finished == 1 and world.tipping.phase == :standing
}

// The sliders and the frame rate stay so for some steps.
data Setting { stubbornness: u8, spring: u8, step: Step, steps: u8 }

test "however the sliders and the steps change, a touchdown ends in a whip and adds one plume" (
  seed: u32,
  is_left: Bool,
  settings: [Setting; 6],
) {
  set_time_limit(10m)
  var world = World(seed)
  play_to(edit world, :brink, holding: if is_left { left } else { right }, temper: Temper {
    spring: 0.7,
  })

  while world.tipping.phase == :standing { world.step(Temper { spring: 1 }, quick_frame) }

  // The settings go round and round, with an ordinary step after each so that time is sure to pass.
  var paces = List<(Temper, Step)>(), steps_taken = 0
  for setting in settings {
    temper = Temper {
      stubbornness: F32(setting.stubbornness % 11) / 10,
      spring: 1 - F32(setting.spring % 11) / 10,
    }

    for _ in 0..=setting.steps % 12 {
      paces.extend([(temper, setting.step), (temper, quick_frame)])
    }
  }

  expect play_paced(edit world, _ => {
    steps_taken += 1
    paces[steps_taken % paces.size]
  }) > 20
}

test "in play, a perched goat is at its goal, on the wood or on just one other goat" {
  set_time_limit(5m)
  var world = World(3), tallest = 0
  for step in 0..600 {
    if step >= 300 { world.brush(Stroke.down_edge(right)) }
    world.step(Temper { stubbornness: 1, spring: 0.8 }, frame)
    if step % 10 != 0 and world.tipping.phase == :standing { continue }

    var towers = Map<Perch, List<Int>>()
    for goat in world.herd.goats {
      if goat.place is :perched(limb, level) {
        expect limb == goat.goal.limb
        towers.get_or_insert(goat.goal, []).push(level)
      }
    }

    for _, levels in towers {
      expect levels.sorted() == List.filled_by(levels.size, level => Int(level))
      tallest = max(tallest, levels.size)
    }
  }

  expect tallest == 4 and world.plume_count() >= 1
}

// Lets the sun make its next sweep, while nothing else moves.
fn wait_for_sun(edit world: World) {
  no_loads = List.filled(world.tree.limbs.size, 0)
  while world.sunbeam.stroke() is none { world.sunbeam.advance(0.1) }
  while world.sunbeam.stroke() is not none { world.tend_fruit(no_loads, 0.03) }
}

fn ripe_twigs(world: World) -> List<Size> {
  world.tree.twigs.filter(twig => world.fruit.clusters[twig].crop > 0)
}

test "the left arrow and the sun ripen the left of a crown that leans to the right" {
  set_time_limit(2m)
  var world = world_at(:brink)
  world.fruit.shake_off()
  if each(true, false) { world.brush_edge(left) } else { wait_for_sun(edit world) }
  expect ripe_twigs(world).size > 250
}

test "however a tree is bent, an arrow or the sun ripens the twigs that grew at that edge" (
  seed: u32,
  bough: u8,
  kilograms: u8,
) {
  set_time_limit(5m)
  upright = World(seed)
  var bent = copy upright, loads = List.filled(upright.tree.limbs.size, 0)
  for twig in upright.tree.boughs[Int(bough) % upright.tree.boughs.size] {
    loads[twig] = 4000 - Int(kilograms) * 15
  }

  bent.wood = wood_after(upright, loads, 1s, spring: 1)

  // The sun takes the left first, and then the right.
  for turn, side in [left, right, left, right] {
    bent.fruit.shake_off()
    if turn < 2 { wait_for_sun(edit bent) } else { bent.brush_edge(side) }
    ripe = Set.of(ripe_twigs(bent))
    expect ripe.size > 250
    for twig in upright.tree.twigs {
      at = upright.wood.poses[twig].tip
      if at.x * side < 20 { expect not ripe.has(twig) }
      if 35 < at.x * side < 45 and 35 < at.y < 60 { expect ripe.has(twig) }
    }
  }
}

test "through a tipping, no goat is seen to vanish and reappear, and each lands on its feet" {
  set_time_limit(5m)
  var world = world_at(:brink, seed: 2, side: left), landings = 0
  watched = List.filled_by(herd.head_count / 13, k => GoatId(k * 13))
  for _ in 0..1000 {
    before = watched.map(id => (world.herd.goats[id].place, world.stance_of(id)))
    world.step(Temper {}, 10_000)
    for k, (place, was) in before {
      id = watched[k]

      // That's 0.6 meters in a close-up's frame.
      expect (world.stance_of(id).feet - was.feet).length() < 1.8
      if place is :flying(_) and world.herd.goats[id].place is :trotting(_) {
        expect was.forward == vec2(was.facing, 0)
        landings += 1
      }
    }
  }

  expect landings > 1000
}

// The way that a plume leans, in radians from the right.
fn aim_of(plume: Plume) -> F32 {
  up = plume.strands.sum(strand => strand.arc.velocity.y)
  up.atan2(plume.strands.sum(strand => strand.arc.velocity.x))
}

test "under two kept plumes, a fresh herd makes a third with a third plume's colors and aim" {
  set_time_limit(5m)
  var stayed = World(1)
  var first_two = List<Plume>()
  for _ in 0..2 {
    first_two.append(play_to(edit stayed, :over, holding: right))
  }

  var returned = World.under(1, first_two)
  expect returned.plume_count() == 2 and returned.tipping.finished == 2
  expect returned.herd == World(1).herd and returned.wood == World(1).wood

  usual = play_to(edit stayed, :over, holding: right)[0]
  third = play_to(edit returned, :over, holding: right)[0]
  expect stayed.plume_count() == 3 and returned.plume_count() == 3
  expect third.strands.size > 200 and third.strands.all(strand => strand.palette == 3)
  expect aim_of(third).is_near(aim_of(usual), 0.05)
  expect first_two.all(earlier => not aim_of(third).is_near(aim_of(earlier), 0.08))
  for number in 1..=u32(2) {
    expect returned.plumes.plume(number) == stayed.plumes.plume(number)
  }
}

test "from any part of a tipping that isn't over, the world goes back whole, and plays on the same" {
  set_time_limit(4m)
  var world = world_at(each(:brink, :touchdown, :whip))
  for _ in 0..6 { world.step(Temper {}, frame) }
  (earlier, instant) = (copy world, world.record())

  play_to(edit world, :whip)
  for _ in 0..8 { world.step(Temper {}, frame) }
  later = copy world
  expect later.tipping.phase == :whipping
    and later.plumes.threads.size > earlier.plumes.threads.size

  world.brush_edge(left)
  world.return_to(instant)
  expect world.plumes.threads == earlier.plumes.threads
  expect world == World { ..earlier, plumes: world.plumes }

  while world.seconds < later.seconds { world.step(Temper {}, frame) }
  expect world == later
}

test "a finished tipping that's played again, at another pace, leaves its plume as it was" {
  set_time_limit(4m)
  var world = world_at(each(:brink, :touchdown, :whip))
  for _ in 0..6 { world.step(Temper {}, frame) }
  instant = world.record()
  play_to(edit world, :over)
  threads = copy world.plumes.threads

  world.return_to(instant)
  expect world.tipping.finished == 0 and threads.size > 300
  while world.tipping.finished == 0 {
    expect world.plume_count() == 1 and world.plumes.finished == 1
    world.step(Temper {}, quick_frame)
    expect world.plumes.threads == threads and world.seconds < instant.seconds + 5.0
  }

  expect play_to(edit world, :over, holding: right)[0].strands.size > 200
  expect world.plume_count() == 2
}

// Plays for ten seconds. `spring` is told the count of frames and the phase.
fn expect_no_thin_plume(take world: World, spring: fn(Int, tipping.Phase) -> F32) -> World {
  for count in 0..300 {
    world.step(Temper { spring: spring(count, world.tipping.phase) }, frame)
    for number in 1..=world.plume_count() { expect world.plumes.plume(number).strands.size >= 12 }
  }

  expect world.tipping.phase == :standing and crown_height(world.wood, world.tree) > 15
  world
}

test "waggling the spring at a touchdown leaves no plume of under a dozen threads" {
  set_time_limit(10m)
  var world = World(1)
  play_for(edit world, 8s)
  world.brush_edge(left)
  for since_arrow in 0..=240 {
    if since_arrow >= 230 {
      _ = expect_no_thin_plume(world, (count, _) => {
        if count >= 55 { 0.5 } else if count / 5 % 2 == 0 { 0.2 } else { 1 }
      })
    }

    world.step(Temper {}, frame)
  }
}

table fighting_spring(phase: tipping.Phase) -> F32 {
  :resting  => 0.2
  :whipping => 1
  :standing => 0.5
}

test "a spring that fights every whip leaves no plume of under a dozen threads" {
  set_time_limit(10m)
  var world = world_at(:touchdown, seed: each(1, 3, 5), side: left)
  _ = expect_no_thin_plume(world, (_, phase) => fighting_spring(phase))
}

test "a crown that's lifted too gently counts nothing and thins nothing, and can tip again" {
  set_time_limit(10m)
  var world = World.under(3, [viewing.sample_plume(1), viewing.sample_plume(2)])
  play_for(edit world, 8s)
  world.brush_edge(left)
  play_to(edit world, :touchdown)
  sky = copy world.plumes
  world = expect_no_thin_plume(world, (_, phase) => fighting_spring(phase))
  expect world.plume_count() == 2 and world.plumes.finished == 2 and world.plumes == sky

  third = play_to(edit world, :over, holding: right)[0]
  expect third.strands.size > 200 and third.strands.all(strand => strand.palette == 3)
  expect world.plume_count() == 3
}

// Takes one of a close-up's steps, and returns the farthest that any of these goats moved.
fn longest_move(edit world: World, watched: [GoatId], temper: Temper = Temper {}) -> F32 {
  before = watched.map(id => world.stance_of(id).feet)
  world.step(temper, close_up_frame)
  var longest: F32 = 0
  for k, id in watched {
    longest = max(longest, (world.stance_of(id).feet - before[k]).length())
  }

  longest
}

test "close up, no goat moves over 0.6 meters in a frame, in 30 seconds with a tipping" {
  set_time_limit(20m)
  var world = World(1)
  play_for(edit world, 15s)
  world.brush_edge(right)
  watched = List.filled_by(200, k => GoatId(k * 100))
  for _ in 0..9000 { expect longest_move(edit world, watched) <= 0.6 }
  expect world.plumes.finished == 1
}

// Between the looks it plays in long steps, so that they fall on every part of a tipping.
test "on any tree and with any sliders, no goat of the whole herd jumps in a close-up" (
  seed: u32,
  is_left: Bool,
  stubbornness: u8,
  spring: u8,
) {
  set_time_limit(20m)
  temper = Temper { stubbornness: F32(stubbornness % 11) / 10, spring: 1 - F32(spring % 6) / 10 }
  var world = World(seed)
  everyone = List.filled_by(head_count, id => GoatId(id))
  while world.plumes.finished == 0 and world.seconds < 20.0 {
    world.brush_edge(if is_left { left } else { right })
    for _ in 0..if world.tipping.phase == :standing { 10 } else { 2 } { world.step(temper, frame) }
    expect longest_move(edit world, everyone, temper: temper) <= 0.6
  }
}
