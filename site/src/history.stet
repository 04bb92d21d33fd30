// A world, and the last few seconds that Back can return it to.
import ./flight { Step }
import ./fruit { Stroke }
import ./plumes { Plume }
import ./tipping
import ./world { Instant, Temper, World }

// In seconds of the world's time.
const gap = 0.5
const span = 5.0

// `instants` are oldest first, and `furthest` is the latest that the world's clock has ever read.
// `happened` has the world as it opened and as each step left it, which only proofs can see.
pub type History {
  pub readonly world: World,
  instants: List<Instant>,
  furthest: F64,
  happened: ProofOnly<List<World>>,
}
  claim every instant in @instants {
    identical(instant.original.tree, @world.tree)
      and instant.original.finished_plumes() <= @world.finished_plumes()
      and any world in @happened { identical(world, instant.original) }
  }
  claim every instant in @instants { instant.seconds >= @furthest - 5.0 }
  claim not (@world.seconds > @furthest)

pub fn History.new(take world: World) -> History {
  require world.seconds >= 0.0
  claim identical(result.world, world) and identical(result.happened, [world])

  History {
    instants: [world.record()],
    furthest: world.seconds,
    happened: proof_only([world]),
    world,
  }
}

pub fn History.brush(edit self, stroke: Stroke) {
  claim never panics
  claim identical(self, History { ..old self, world: @world })

  @world.brush(stroke)
}

pub fn History.brush_edge(edit self, side: F32) {
  claim never panics
  claim identical(self, History { ..old self, world: @world })

  @world.brush_edge(side)
}

// Returns the plume that this step has finished, if there's one, for the browser to keep.
pub fn History.step(edit self, temper: Temper, step: Step) -> Plume? {
  claim terminates
  claim never panics except [tipping.run_out_of_numbers]
  claim identical(@happened, old @happened + [@world])

  // For someone who has never gone back, this is just a step of the world.
  claim if old @world.settled == 0 { identical(@world, stepped(old @world, temper, step)) }

  // Each plume is given out once, as the count of finished ones goes up to it.
  claim @world.finished_plumes()
    == old @world.finished_plumes() + (if result is none { 0 } else { 1 })
  claim if result is some(plume) {
    identical(plume, @world.plumes.plume(@world.finished_plumes()))
  }

  finished = @world.finished_plumes()
  @world.step(temper, step)
  if @world.seconds >= @furthest {
    @furthest = @world.seconds
    @world.catch_up()
  }

  @happened = proof_only(@happened + [@world])

  // It's recorded as it will be drawn, before the next frame's strokes.
  is_due = if @instants.last() is some(last) { @world.seconds >= last.seconds + gap } else { true }
  if is_due { @instants.push(@world.record()) }
  oldest = @furthest - span
  @instants.retain(instant => instant.seconds >= oldest)

  if @world.finished_plumes() == finished { return none }
  @world.plumes.plume(@world.finished_plumes())
}

fn stepped(before: World, temper: Temper, step: Step) -> World {
  var world = before
  world.step(temper, step)
  world
}

// How many times in a row it can go back.
pub fn History.steps_back(self) -> Size {
  @instants.count(instant => instant.seconds < @world.seconds)
}

// Returns to the latest instant before this one, if there is one, and forgets all since.
pub fn History.back(edit self) {
  claim never panics
  claim identical(@happened, old @happened) and identical(@furthest, old @furthest)

  // It shows an earlier moment that really happened, and one that's within the last five seconds.
  spec can_go = old @steps_back() > 0
  claim can_go or identical(self, old self)
  claim if can_go {
    any world in @happened { @world.repeats(world) }
  }

  claim if can_go { @furthest - 5.0 <= @world.seconds < old @world.seconds }

  // No finished plume is lost or changed, or is left to be finished a second time.
  spec finished = old @world.finished_plumes()
  claim @world.finished_plumes() == finished
  claim identical(@world.plumes.up_to(finished), (old @world).plumes.up_to(finished))

  index = @instants.find_last_where(instant => instant.seconds < @world.seconds) else return
  @world.return_to(@instants[index])
  @instants.truncate(index + 1)
}
