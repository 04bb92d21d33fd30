import shading { vec2 }
import ./growth

const down_the_right = Stroke { from: vec2(35, 65), to: vec2(35, 35), radius: 8 }

test "a stroke ripens every twig along it, and no others" {
  tree = growth.grow(1)
  wood = Wood(tree)
  var fruit = Fruit(tree)
  expect fruit.temptation() == 0

  fruit.ripen(down_the_right, tree, wood)
  fruit.graze(List.filled(tree.limbs.size, 0), 0.01)
  expect fruit.temptation() > 0.5
  for twig in tree.twigs {
    at = wood.poses[twig].tip
    if at.y < 27 or not (27 < at.x < 43) { expect not fruit.ripe.has(twig) }
    if 35 < at.y < 65 and 27 < at.x < 43 { expect fruit.ripe.has(twig) }
  }
}

test "goats strip the twig that they stand on, and the rest drops in time" {
  tree = growth.grow(1)
  var fruit = Fruit(tree), loads = List.filled(tree.limbs.size, 0)
  fruit.ripen(down_the_right, tree, Wood(tree))
  fruit.graze(loads, 0.01)
  at_first = fruit.ripe
  loads[at_first[0]] = 500
  for _ in 0..250 { fruit.graze(loads, 0.1) }
  expect fruit.ripe == at_first[1..]

  for _ in 0..360 { fruit.graze(loads, 0.1) }
  expect fruit.ripe.is_empty()
}
