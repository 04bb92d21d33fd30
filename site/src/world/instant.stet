// Recording the world at one instant, and going back to it.
part of world

// All that changes as the world plays, except for the sky. `original` is the world that was
// recorded, which only proofs can see.
pub type Instant {
  pub readonly seconds: F64,
  herd: PackedHerd,
  wood: PackedWood,
  fruit: Fruit,
  ambition: Ambition,
  tipping: Tipping,
  sunbeam: Sunbeam,
  dice: Dice,
  pub readonly original: ProofOnly<World>,
}
  claim identical(@seconds, @original.seconds)
  claim identical(@herd.original, @original.herd) and identical(@wood.original, @original.wood)
  claim identical(@fruit, @original.fruit) and identical(@ambition, @original.ambition)
  claim identical(@tipping, @original.tipping) and identical(@sunbeam, @original.sunbeam)
  claim identical(@dice, @original.dice)

pub spec fn World.shares_tree_with(self, other: World) -> Bool {
  identical(@tree, other.tree)
    and identical(@unbent, other.unbent)
    and @inherited == other.inherited
}

// Whether this is that world at that very moment, apart from its plumes.
pub spec fn World.repeats(self, other: World) -> Bool {
  @shares_tree_with(other)
    and identical(@seconds, other.seconds)
    and identical(@herd, other.herd)
    and identical(@wood, other.wood)
    and identical(@fruit, other.fruit)
    and identical(@ambition, other.ambition)
    and identical(@tipping, other.tipping)
    and identical(@sunbeam, other.sunbeam)
    and identical(@dice, other.dice)
}

pub fn World.stepped(self, temper: Temper, step: Step) -> World {
  var world = self
  world.step(temper, step)
  world
}

// The plumes have no say in what happens next, so a moment that's repeated plays on as it first
// did.
pub proof fn steps_alike(again: World, first: World, temper: Temper, step: Step) {
  require again.repeats(first)
  claim if again.stepped(temper, step) returns a and first.stepped(temper, step) returns b {
    a.repeats(b)
  }
}

pub fn World.record(self) -> Instant {
  claim never panics
  claim identical(result.original, self)

  Instant {
    seconds: @seconds,
    herd: @herd.pack(),
    wood: @wood.pack(),
    fruit: @fruit,
    ambition: @ambition,
    tipping: @tipping,
    sunbeam: @sunbeam,
    dice: @dice,
    original: proof_only(self),
  }
}

// A finished plume may already be in the browser's storage, so it stays as it is, and its tipping
// is played again without drawing another.
pub fn World.return_to(edit self, instant: Instant) {
  proved require @shares_tree_with(instant.original)
  proved require instant.original.plumes.finished <= @plumes.finished
  claim never panics
  claim @repeats(instant.original)
  claim @plumes.finished == old @plumes.finished
  claim identical(@plumes.finished_threads(), old @plumes.finished_threads())

  is_over = instant.tipping.finished < @plumes.finished
  @plumes.replace_unfinished(if is_over { [] } else { instant.tipping.plume() })
  (@herd, @wood) = (instant.herd.unpack(), instant.wood.unpack())
  (@seconds, @fruit, @ambition) = (instant.seconds, instant.fruit, instant.ambition)
  (@tipping, @sunbeam, @dice) = (instant.tipping, instant.sunbeam, instant.dice)
}
