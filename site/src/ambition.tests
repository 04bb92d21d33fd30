import ./goat { Goat }
import ./growth

fn herd_bound_for(twig: Size) -> Herd {
  Herd(List.filled_by(head_count, _ => Goat {
    place: :trotting(0),
    goal: Perch { limb: twig, spot: 0 },
    weight: 40,
    pace: 10,
  }))
}

// How many goats turn toward the top bough in a second, when all were bound for the lowest.
fn turned_in_a_second(stubbornness: F32) -> Int {
  tree = growth.grow(1)
  wood = Wood(tree)
  var ambition = Ambition(tree, wood, Dice(1)), herd = herd_bound_for(wood.lowest_of(tree.twigs))
  fruit = Fruit(tree)
  for _ in 0..50 {
    ambition.stir(edit herd, Outlook { tree, wood, fruit }, stubbornness, 0.02)
  }

  herd.goats.count(goat => tree.limbs[goat.goal.limb].bough == tree.limbs[ambition.summit].bough)
}

test "a fickle herd turns toward the top at once, and a stubborn one hardly does" {
  expect turned_in_a_second(0) > 11_000
  expect 1200 < turned_in_a_second(1) < 2500
}

test "when the top sinks, a stubborn herd denies it and a fickle one picks another" {
  tree = growth.grow(1)
  var wood = Wood(tree), loads = List.filled(tree.limbs.size, 0)
  var ambition = Ambition(tree, wood, Dice(1))
  first = tree.bough_of(ambition.summit)
  for twig in first { loads[twig] = 900 }
  for _ in 0..100 { wood.bear(tree, loads, 0.5, 0.03) }

  ambition.find_top(tree, wood, 1, 2)
  expect first.has(ambition.summit)

  ambition.find_top(tree, wood, 0, 0.01)
  expect not first.has(ambition.summit)
  expect ambition.summit == wood.highest_of(tree.twigs)
}

// Three shapes of one tree, each with another bough on top.
fn three_tops(tree: Tree) -> List<Wood> {
  var wood = Wood(tree), loads = List.filled(tree.limbs.size, 0), shapes = List<Wood>()
  for _ in 0..3 {
    shapes.push(wood)
    for twig in tree.bough_of(wood.highest_of(tree.twigs)) { loads[twig] = 700 }
    for _ in 0..100 { wood.bear(tree, loads, 0.5, 0.03) }
  }

  expect Set.of(shapes.map(shape => tree.limbs[shape.highest_of(tree.twigs)].bough)).size == 3
  shapes
}

test "a stubborn herd stands by a bough that sinks the moment that it's chosen" {
  tree = growth.grow(1)
  shapes = three_tops(tree)
  var ambition = Ambition(tree, shapes[0], Dice(1))
  ambition.find_top(tree, shapes[1], 1, 13)
  chosen = tree.bough_of(shapes[1].highest_of(tree.twigs))
  expect chosen.has(ambition.summit)

  ambition.find_top(tree, shapes[2], 1, 0.02)
  expect chosen.has(ambition.summit)
}

test "however the top moves, the herd leaves a bough just when it has denied it for long enough" (
  tops: List<u8>,
) {
  set_time_limit(2m)
  tree = growth.grow(1)
  shapes = three_tops(tree)

  // The herd looks every five seconds, and `patience` is how many looks it takes to give up.
  for (stubbornness, patience) in [(F32(0), 1), (0.75, 2), (1, 3)] {
    var ambition = Ambition(tree, shapes[0], Dice(1)), chosen = 0, looks_denied = 0
    for choice in tops {
      top = Int(choice) % 3
      ambition.find_top(tree, shapes[top], stubbornness, 5)
      looks_denied = if top == chosen { 0 } else { looks_denied + 1 }
      if looks_denied == patience { (chosen, looks_denied) = (top, 0) }
      expect tree.bough_of(shapes[chosen].highest_of(tree.twigs)).has(ambition.summit)
    }
  }
}
