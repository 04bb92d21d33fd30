import shading { vec2 }
import ./growth

fn goat_at(place: Place, goal: Size) -> Goat {
  Goat { place, goal: Perch { limb: goal, spot: 1 }, weight: 40, pace: 10 }
}

// Returns the seconds that it took, and checks that the goat only steps between limbs that meet.
fn walk_to_goal(edit goat: Goat, tree: Tree) -> Int {
  for steps in 0..6000 {
    if goat.has_arrived() { return steps / 100 }
    before = goat.limb()
    goat.place = goat.next_place(tree, 10_000)
    if before is some(from) and goat.limb() is some(to) {
      (below_from, below_to) = (tree.limbs[from].parent, tree.limbs[to].parent)
      expect below_from == below_to or below_to == from or below_from == to
    }
  }

  panic("the goat never arrived")
}

test "a goat finds its way from any twig to any other, limb by limb" (
  seed: u8,
  from: u16,
  to: u16,
) {
  tree = growth.grow(seed)
  (start, goal) = (tree.twigs[Int(from) % tree.twigs.size], tree.twigs[Int(to) % tree.twigs.size])
  var goat = goat_at(:climbing(start, 0.5), goal)
  expect walk_to_goal(edit goat, tree) < 20
  expect goat.limb() == goal
}

test "a thrown goat lands, trots back and climbs to its goal" {
  tree = growth.grow(1)
  arc = flight.Arc { from: vec2(30, 40), velocity: vec2(-110, 70) }
  var goat = goat_at(:flying(Flight.new(3, arc, 300)), tree.twigs[500])
  expect 15 < walk_to_goal(edit goat, tree) < 30
}
