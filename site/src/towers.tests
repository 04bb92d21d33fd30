import ./goat { Goat, Place }
import ./growth

const perch = Perch { limb: 1, spot: 2 }

fn five_arrivals() -> Herd {
  Herd(List.filled_by(herd.head_count, id => Goat {
    place: if id < 5 { :climbing(1, perch.along()) } else { :trotting(9) },
    goal: perch,
    weight: 40,
    pace: 10,
  }))
}

fn first_places(herd: Herd) -> List<Place> { herd.goats[..4].map(goat => goat.place) }

test "goats stand on each other's backs, until the tower is full" {
  var herd = five_arrivals()
  expect stack(edit herd, growth.grow(1)) == [4]
  expect first_places(herd) == [:perched(1, 0), :perched(1, 1), :perched(1, 2), :perched(1, 3)]
}

test "no goat is left standing on air when the one under it leaves" {
  var herd = five_arrivals()
  _ = stack(edit herd, growth.grow(1))
  herd.send(0, Perch { limb: 0, spot: 0 })
  herd.send(4, Perch { limb: 0, spot: 0 })
  expect stack(edit herd, growth.grow(1)) == []
  expect first_places(herd)[1..] == [:perched(1, 0), :perched(1, 1), :perched(1, 2)]
}
