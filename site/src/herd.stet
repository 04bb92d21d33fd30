// The herd. Other modules can only change it through these methods, so its rules hold whatever they
// do.
import shading { vec2 }
import ./flight { Arc, Flight }
import ./goat { Goat, Level, Perch, Place }
import ./timing { Step }
import ./tree { Tree }

part herd/packed

pub const head_count = 20_000

pub type GoatId = Int where 0 <= it < head_count

// The herd never gains or loses a goat.
pub type Herd { pub readonly goats: List<Goat> }
  claim @goats.size == 20_000
  // Every goat that's in the air is bound for its own trail.
  claim every id, goat in @goats {
    if goat.place is :flying(flight) { flight.ends_on_trail_of(id) }
  }

pub fn Herd.new(take goats: List<Goat>) -> Herd {
  proved require goats.size == head_count
  proved require every goat in goats { goat.place is not :flying(_) }

  claim identical(result.goats, goats)

  Herd { goats }
}

pub spec fn Herd.fits(self, tree: Tree) -> Bool {
  every goat in @goats { goat.fits(tree) }
}

// Moves every goat on by one step.
pub fn Herd.walk(edit self, tree: Tree, step: Step) {
  proved require @fits(tree)
  claim @fits(tree)
  claim every id, before in old @goats {
    identical(@goats[id], Goat {
      ..before,
      place: before.next_place(tree, step),
      height: before.next_height(step),
    })
  }

  for edit goat in @goats {
    (goat.place, goat.height) = (goat.next_place(tree, step), goat.next_height(step))
  }
}

// Gives a goat a new goal. If it was perched, it starts down to its limb.
pub fn Herd.send(edit self, id: GoatId, goal: Perch) {
  claim only_disturbs_climber(old @goats, @goats, id)
  claim @goats[id].goal == goal and @goats[id].limb() == (old @goats)[id].limb()

  edit goat = @goats[id]
  if goat.place is :perched(limb, _) { goat.place = :climbing(limb, goat.goal.along()) }
  goat.goal = goal
}

// Has a goat that's in the tree stand still, on top of `level` others.
pub fn Herd.perch(edit self, id: GoatId, level: Level) {
  claim only_disturbs_climber(old @goats, @goats, id)
  claim @goats[id].limb() == (old @goats)[id].limb()

  if @goats[id].limb() is some(limb) { @goats[id].place = :perched(limb, level) }
}

// Puts a goat that's in the tree into the air.
pub fn Herd.launch(edit self, id: GoatId, flight: Flight) {
  proved require flight.ends_on_trail_of(id)
  claim only_disturbs_climber(old @goats, @goats, id)
  claim @goats[id].limb() is none

  if @goats[id].limb() is not none { @goats[id].place = :flying(flight) }
}

// Nothing but walking moves a goat that's in the air or on the ground, so nothing can keep it from
// getting back. No goat's weight or pace ever changes.
spec fn only_disturbs_climber(before: [Goat], after: [Goat], climber: Int) -> Bool {
  before.size == after.size and every id, goat in before {
    after[id].weight == goat.weight
      and after[id].pace == goat.pace
      and (identical(after[id].place, goat.place) or (id == climber and goat.limb() is not none))
  }
}

// Whether all who were in the air or on the ground are just where they were, and each other is in
// the tree or has only just left it.
pub spec fn Herd.only_climbers_differ_from(self, before: Herd) -> Bool {
  every id, goat in before.goats {
    now = @goats[id].place
    if goat.limb() is none { identical(now, goat.place) } else { now.is_in_tree_or_leaving() }
  }
}

pub data Census { in_tree: Size = 0, on_ground: Size = 0, in_air: Size = 0 }

pub fn Herd.census(self) -> Census {
  claim result.in_tree + result.on_ground + result.in_air == 20_000
  claim result.on_ground == @goats.count(goat => goat.place is :trotting(_))
  claim result.in_air == @goats.count(goat => goat.place is :flying(_))

  var census = Census {}
  for counted, goat in @goats {
    invariant census.in_tree + census.on_ground + census.in_air == counted

    match goat.place {
      :climbing(_, _) | :perched(_, _) => census.in_tree += 1
      :trotting(_) => census.on_ground += 1
      :flying(_) => census.in_air += 1
    }
  }

  census
}

// The kilograms that stand on each limb. This is all that the wood is told about the goats.
pub fn Herd.loads(self, limb_count: Size) -> List<Int> {
  proved require every goat in @goats {
    if goat.limb() is some(limb) { limb < limb_count }
  }

  claim never panics
  claim result.size == limb_count and result.sum() <= 50 * head_count
  claim every load in result { load >= 0 }
  claim every limb in 0..limb_count {
    result[limb] == @goats.sum(goat => if goat.limb() == limb { goat.weight } else { 0 })
  }

  var loads = List.filled(limb_count, 0)
  for counted, goat in @goats {
    invariant loads.sum() <= 50 * counted

    if goat.limb() is some(limb) { loads[limb] += goat.weight }
  }

  loads
}
