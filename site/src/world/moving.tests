// Goats land, stand on each other, and are never seen to jump.
import shading { vec2 }
import ../flight { Flight }
import ../fruit { Stroke }
import ../goat { Goat, Perch }
import ../herd { GoatId, head_count }
import ../playing { close_up_frame, frame, left, play_for, right, world_at }
import ../stance
import ../world { Temper, World }

test "through four tippings, every goat that leaves the tree comes down on its own trail" {
  set_time_limit(10m)
  var world = World(1), flights = 0
  while world.plume_count() < 4 or world.tipping.phase != :standing {
    world.brush(Stroke.down_edge(if world.plume_count() % 2 == 0 { right } else { left }))
    world.step(Temper {}, frame)
    expect world.seconds < 120.0
    for id, goat in world.herd.goats {
      if goat.place is :flying(thrown) and thrown.left == thrown.duration {
        // This is well within the range that the claim about a landing covers.
        expect thrown.arc.from.length() < 150 and thrown.arc.velocity.length() < 250

        trotter = Goat { ..goat, place: :trotting(thrown.landing()) }
        feet = stance.of(id, trotter, world.tree, world.wood).feet
        expect (Flight { ..thrown, left: 0 }.place() - feet).length() < 0.01
        flights += 1
      }
    }
  }

  expect flights > 50_000
}

test "in play, a perched goat is at its goal, on the wood or on just one other goat" {
  set_time_limit(5m)
  var world = World(3), tallest = 0
  for step in 0..600 {
    if step >= 300 { world.brush(Stroke.down_edge(right)) }
    world.step(Temper { stubbornness: 1, spring: 0.8 }, frame)
    if step % 10 != 0 and world.tipping.phase == :standing { continue }

    var towers = Map<Perch, List<Int>>()
    for goat in world.herd.goats {
      if goat.place is :perched(limb, level) {
        expect limb == goat.goal.limb
        towers.get_or_insert(goat.goal, []).push(level)
      }
    }

    for _, levels in towers {
      expect levels.sorted() == List.filled_by(levels.size, level => Int(level))
      tallest = max(tallest, levels.size)
    }
  }

  expect tallest == 4 and world.plume_count() >= 1
}

test "through a tipping, no goat is seen to vanish and reappear, and each lands on its feet" {
  set_time_limit(5m)
  var world = world_at(:brink, seed: 2, side: left), landings = 0
  watched = List.filled_by(herd.head_count / 13, k => GoatId(k * 13))
  for _ in 0..1000 {
    before = watched.map(id => (world.herd.goats[id].place, world.stance_of(id)))
    world.step(Temper {}, 10_000)
    for k, (place, was) in before {
      id = watched[k]

      // That's 0.6 meters in a close-up's frame.
      expect (world.stance_of(id).feet - was.feet).length() < 1.8
      if place is :flying(_) and world.herd.goats[id].place is :trotting(_) {
        expect was.forward == vec2(was.facing, 0)
        landings += 1
      }
    }
  }

  expect landings > 1000
}

// Takes one of a close-up's steps, and returns the farthest that any of these goats moved.
fn longest_move(edit world: World, watched: [GoatId], temper: Temper = Temper {}) -> F32 {
  before = watched.map(id => world.stance_of(id).feet)
  world.step(temper, close_up_frame)
  var longest: F32 = 0
  for k, id in watched {
    longest = max(longest, (world.stance_of(id).feet - before[k]).length())
  }

  longest
}

test "close up, no goat moves over 0.6 meters in a frame, in 30 seconds with a tipping" {
  set_time_limit(20m)
  var world = World(1)
  play_for(edit world, 15s)
  world.brush_edge(right)
  watched = List.filled_by(200, k => GoatId(k * 100))
  for _ in 0..9000 { expect longest_move(edit world, watched) <= 0.6 }
  expect world.plumes.finished == 1
}

// Between the looks it plays in long steps, so that they fall on every part of a tipping.
test "on any tree and with any sliders, no goat of the whole herd jumps in a close-up" (
  seed: u32,
  is_left: Bool,
  stubbornness: u8,
  spring: u8,
) {
  set_time_limit(20m)
  temper = Temper { stubbornness: F32(stubbornness % 11) / 10, spring: 1 - F32(spring % 6) / 10 }
  var world = World(seed)
  everyone = List.filled_by(head_count, id => GoatId(id))
  while world.plumes.finished == 0 and world.seconds < 20.0 {
    world.brush_edge(if is_left { left } else { right })
    for _ in 0..if world.tipping.phase == :standing { 10 } else { 2 } { world.step(temper, frame) }
    expect longest_move(edit world, everyone, temper: temper) <= 0.6
  }
}
