// One goat: where it is, and how it gets about.
import ./flight { Flight }
import ./ground
import ./timing { Step }
import ./tree { Tree }

// `x` is in micrometers from the trunk, and `along` runs from 0 at a limb's base to 1 at its tip. A
// perched goat has `level` others under its hooves.
pub type Place =
  | trotting(x: Int)
  | climbing(limb: Size, along: F32)
  | perched(limb: Size, level: Level)
  | flying(Flight)

// A goat that's leaving has the whole of a flight ahead of it.
pub spec fn Place.is_in_tree_or_leaving(self) -> Bool {
  match self {
    :climbing(_, _) | :perched(_, _) => true
    :flying(flight) => flight.left == flight.duration >= 100_000
    :trotting(_) => false
  }
}

pub const tallest_tower = 4
pub type Level = Int where 0 <= it < tallest_tower

// A tower is climbed like a ladder. The first rung is the top of the twig, and each other is a
// goat's back. These are in micrometers.
pub const rung = 450_000
pub type Height = Int where 0 <= it <= tallest_tower * rung

pub fn height_at(level: Level) -> Height { (level + 1) * rung }

pub const spots_on_a_limb = 3
pub type Spot = Int where 0 <= it < spots_on_a_limb

// A spot on a limb, with room for one tower of goats.
pub data Perch { limb: Size, spot: Spot }

pub fn Perch.along(self) -> F32 { (F32(@spot) + 0.7) / F32(spots_on_a_limb) }

pub type Kilograms = Int where 30 <= it <= 50

// In meters a second.
pub type Pace = Int where 9 <= it <= 15

// `height` is how far up a tower it has got.
pub data Goat { place: Place, goal: Perch, weight: Kilograms, pace: Pace, height: Height = 0 }

// The limb that bears this goat, whether it stands on the wood or on other goats.
pub fn Goat.limb(self) -> Size? {
  // The claims about loads go by this, so it has to count every goat in the tree and no other.
  claim if @place is :climbing(limb, _) | :perched(limb, _) {
    result == limb
  } else {
    result is none
  }

  match @place {
    :climbing(limb, _) | :perched(limb, _) => limb
    :trotting(_) | :flying(_) => none
  }
}

// Whether this tree has the limb that it's on and the one that it's bound for.
pub spec fn Goat.fits(self, tree: Tree) -> Bool {
  @goal.limb < tree.limbs.size and if @limb() is some(limb) { limb < tree.limbs.size }
}

pub fn Goat.has_arrived(self) -> Bool {
  @place is :climbing(limb, along) and limb == @goal.limb and along == @goal.along()
}

// How far it goes in one step, in micrometers, since meters a second are micrometers a microsecond.
fn Goat.stride(self, step: Step) -> Int { @pace * step }

// Where the goat is after one more step.
pub fn Goat.next_place(self, tree: Tree, step: Step) -> Place {
  proved require @fits(tree)
  claim terminates
  claim never panics
  claim Goat { ..self, place: result }.fits(tree)

  // A goat in the tree stays in it, unless it's thrown.
  claim if @limb() is not none { result is :climbing(_, _) | :perched(_, _) }

  // It's down from its tower before it walks off, so it's never weighed on a limb that it isn't on.
  claim if @limb() is not none and @height > 0 { identical(result, @place) }

  // A flight runs down with the clock, and ends where its arc does with the goat's feet under it.
  claim if @place is :flying(flight) {
    if flight.left > step {
      result is :flying(next) and identical(next, Flight { ..flight, left: flight.left - step })
    } else {
      result is :trotting(x) and x == flight.landing() and flight.tilt() == 0
    }
  }

  // A goat on the ground gets nearer to the tree at every step, until it's on the trunk.
  claim if @place is :trotting(x) {
    if x.abs() > @pace * step {
      result is :trotting(next) and next.abs() == x.abs() - @pace * step and (next > 0) == (x > 0)
    } else {
      result is :climbing(0, _)
    }
  }

  stride = @stride(step)
  match @place {
    :trotting(x) => trot(x, stride)
    :climbing(_, _) if @height > 0 => @place
    :climbing(limb, along) => climb(tree, limb, along, @goal, ground.to_meters(stride))
    :perched(_, _) => @place
    :flying(flight) if flight.left > step => :flying(Flight { ..flight, left: flight.left - step })
    :flying(flight) => :trotting(flight.landing())
  }
}

// How far up a tower the goat is after one more step.
pub fn Goat.next_height(self, step: Step) -> Height {
  claim never panics

  // In the tree it scrambles up or down at its own pace, until it's where it belongs.
  spec wanted = if @place is :perched(_, level) { (level + 1) * 450_000 } else { 0 }
  claim if @limb() is none {
    result == 0
  } else {
    (result - @height).abs() <= @pace * step
      and (result - wanted).abs() == max((@height - wanted).abs() - @pace * step, 0)
  }

  stride = @stride(step)
  match @place {
    :perched(_, level) => height_at(level).clamp(@height - stride, @height + stride)
    :climbing(_, _) => max(@height - stride, 0)
    :trotting(_) | :flying(_) => 0
  }
}

fn trot(x: Int, stride: Int) -> Place {
  if x > stride { return :trotting(x - stride) }
  if x < -stride { return :trotting(x + stride) }
  :climbing(0, 0)
}

// Goes down the tree until the goal is somewhere above, and then up to it.
fn climb(tree: Tree, take limb: Size, take along: F32, goal: Perch, take meters: F32) -> Place {
  loop {
    // Limbs are numbered upward, and a goat that has turned upward never turns back.
    decreases if tree.carries(limb, goal.limb) { goal.limb - limb } else { goal.limb + limb + 1 }

    length = tree.limbs[limb].length
    exit = exit_from(tree, limb, goal)
    to_exit = (exit - along).abs() * length
    if meters < to_exit {
      return :climbing(limb, along + (meters / length).copysign(exit - along))
    }

    if limb == goal.limb { return :climbing(limb, exit) }

    meters -= to_exit
    (limb, along) = if tree.carries(limb, goal.limb) {
      (tree.toward(limb, goal.limb), 0)
    } else {
      (tree.limbs[limb].parent else panic("the trunk carries every goal"), 1)
    }
  }
}

// How far along this limb a goat has to go on its way to the goal.
pub fn exit_from(tree: Tree, limb: Size, goal: Perch) -> F32 {
  if limb == goal.limb { goal.along() } else if tree.carries(limb, goal.limb) { 1 } else { 0 }
}
