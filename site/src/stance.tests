import ./goat { Perch, Place }
import ./growth

fn stance_at(place: Place, goal: Size, tree: Tree) -> Stance {
  height = if place is :perched(_, level) { goat.height_at(level) } else { 0 }
  of(
    5,
    Goat { place, goal: Perch { limb: goal, spot: 2 }, weight: 40, pace: 10, height },
    tree,
    Wood(tree),
  )
}

test "a goat in the tree is shown on the limb that bears its weight" (choice: u16) {
  tree = growth.grow(1)
  twig = tree.twigs[Int(choice) % tree.twigs.size]
  tip = Wood(tree).poses[twig].tip
  expect (stance_at(:climbing(twig, 1), twig, tree).feet - tip).length() < 0.6
  expect (stance_at(:perched(twig, 0), twig, tree).feet - tip).length() < 0.6
}

test "a goat in a tower stands on the back of the one below" {
  tree = growth.grow(1)
  rise = stance_at(:perched(99, 2), 99, tree).feet - stance_at(:perched(99, 1), 99, tree).feet
  expect (rise - vec2(0, back_height)).length() < 0.001
}

test "a goat faces the way that it's going" {
  tree = growth.grow(1)
  expect stance_at(:trotting(40_000_000), 0, tree).forward.x == -1
  expect stance_at(:trotting(-40_000_000), 0, tree).forward.x == 1
  expect stance_at(:climbing(3, 0.5), 99, tree).forward.y > 0.5
  expect stance_at(:climbing(3, 0.5), 0, tree).forward.y < -0.5
}
