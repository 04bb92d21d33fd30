import ./growth

const hop = Flight {
  arc: flight.Arc { from: vec2(9, 9), velocity: vec2(0, 0) },
  duration: 9,
  left: 9,
  spin: 0,
}

// The first goats are in these places, and the rest are 50 meters away.
fn herd_with(places: [Place]) -> Herd {
  Herd(List.filled_by(head_count, id => Goat {
    place: places.get(id) else :trotting(50_000_000),
    goal: Perch { limb: 2, spot: 0 },
    weight: 30 + id % 21,
    pace: 10,
  }))
}

test "only goats in the tree weigh on it, each on its own limb" {
  var herd = herd_with([:climbing(0, 0.5), :perched(2, 0), :perched(2, 1), :flying(hop)])
  expect herd.loads(4) == [30, 0, 31 + 32, 0]
  expect herd.census() == Census { in_tree: 3, on_ground: 19_996, in_air: 1 }

  herd.launch(1, hop)
  expect herd.loads(4) == [30, 0, 32, 0]
}

test "a perched goat stays put until it's sent somewhere" {
  tree = growth.grow(1)
  var herd = herd_with([:perched(2, 0), :perched(2, 1)])
  herd.send(1, Perch { limb: 4, spot: 2 })
  for _ in 0..20 { herd.walk(tree, 30_000) }
  expect herd.goats[0].place == :perched(2, 0)
  expect herd.goats[1].has_arrived() and herd.goats[1].limb() == 4
  expect herd.goats[2].place == :trotting(44_000_000)
}

test "a packed herd unpacks as itself, wherever its goats are" {
  arc = Arc { from: vec2(1.5, 2.5), velocity: vec2(-3.5, 4.5) }
  var herd =
    herd_with([:climbing(5, 0.25), :perched(6, 3), :trotting(-9_000_000_000), :perched(1, 0)])
  herd.launch(3, Flight.new(3, arc, -700))
  herd.send(0, Perch { limb: 9, spot: 1 })
  herd.goats[1].height = 1_234_567
  expect herd.pack().unpack() == herd
}

test "a goat scrambles up its tower, and is down again before it walks off" {
  tree = growth.grow(1)
  var herd = herd_with([:perched(2, 3)]), heights = List<Int>()
  for step in 0..14 {
    if step == 7 { herd.send(0, Perch { limb: 4, spot: 2 }) }
    herd.walk(tree, 30_000)
    heights.push(herd.goats[0].height / 10_000)
    if 7 <= step < 13 {
      expect herd.goats[0].place == :climbing(2, Perch { limb: 2, spot: 0 }.along())
    }
  }

  expect heights == [30, 60, 90, 120, 150, 180, 180, 150, 120, 90, 60, 30, 0, 0]
  expect herd.goats[0].place is :climbing(2, along) and along > 0.3
}
