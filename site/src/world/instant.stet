// Recording the world at one instant, and going back to it.
part of world

// All that changes as the world plays, except for the finished plumes, which Back leaves alone.
// `threads` are those of a tipping that was under way.
pub type Instant {
  pub readonly seconds: F64,
  herd: PackedHerd,
  wood: PackedWood,
  fruit: Fruit,
  ambition: Ambition,
  tipping: Tipping,
  sunbeam: Sunbeam,
  dice: Dice,
  threads: List<Thread>,
}

pub fn World.record(self) -> Instant {
  finished = @finished_plumes()
  Instant {
    seconds: @seconds,
    herd: @herd.pack(),
    wood: @wood.pack(),
    fruit: @fruit,
    ambition: @ambition,
    tipping: @tipping,
    sunbeam: @sunbeam,
    dice: @dice,
    threads: @plumes.threads.filter(thread => thread.plume > finished),
  }
}

// A finished plume may already be in the browser's storage, so it stays as it is, and its tipping
// is played again without drawing another.
pub fn World.return_to(edit self, instant: Instant) {
  @settled = @finished_plumes()
  @plumes.replace_after(@settled, instant.threads)
  (@herd, @wood) = (instant.herd.unpack(), instant.wood.unpack())
  (@seconds, @fruit, @ambition) = (instant.seconds, instant.fruit, instant.ambition)
  (@tipping, @sunbeam, @dice) = (instant.tipping, instant.sunbeam, instant.dice)
}

// Stops waiting for the tippings that were gone back before, so that the next draws a new plume.
// It does nothing unless the tree is standing.
pub fn World.catch_up(edit self) {
  if @tipping.phase == :standing and @tipping.count < @settled {
    @tipping = Tipping(count: @settled)
  }
}
