// A world, and the last few seconds that Back can return it to. A tipping that's over has happened,
// so from any moment before its end, the world is given just what it was given the first time.
import ./flight { Step }
import ./fruit { Stroke }
import ./plumes { Plume }
import ./tipping
import ./world { Instant, Temper, World }

// In seconds of the world's time.
const gap = 0.5
const span = 5.0

// One thing that was done to the world, or a `mark` that Back can return to.
type Cue = stroke(Stroke) | edge(side: F32) | step(Temper, Step) | mark(Instant)

fn Cue.act_on(self, edit world: World) {
  match self {
    :stroke(stroke) => world.brush(stroke)
    :edge(side) => world.brush_edge(side)
    :step(temper, step) => world.step(temper, step)
    :mark(_) => {}
  }
}

fn Cue.is_mark_before(self, seconds: F64) -> Bool {
  self is :mark(instant) and instant.seconds < seconds
}

// `script` is oldest first, and the world has `played` that many of its cues. The rest are those
// that Back has gone past. `furthest` is the latest that the world's clock has ever read.
// `happened` has the world as it opened and as each step left it, which only proofs can see.
pub type History {
  pub readonly world: World,
  script: List<Cue>,
  played: Size,
  furthest: F64,
  happened: ProofOnly<List<World>>,
}
  claim every cue in @script {
    if cue is :mark(instant) {
      identical(instant.original.tree, @world.tree)
        and instant.original.finished_plumes() <= @world.finished_plumes()
        and not (instant.seconds < @furthest - 5.0)
        and any world in @happened { identical(world, instant.original) }
    }
  }
  claim not (@world.seconds > @furthest)

pub fn History.new(take world: World) -> History {
  require world.seconds >= 0.0 and not world.is_replaying()
  claim identical(result.world, world) and identical(result.happened, [world])

  History {
    script: [:mark(world.record())],
    played: 1,
    furthest: world.seconds,
    happened: proof_only([world]),
    world,
  }
}

// Does something new, in place of all that Back has gone past.
fn History.add(edit self, take cue: Cue) {
  cue.act_on(edit @world)
  @script.truncate(@played)
  @script.push(cue)
  @played += 1
}

pub fn History.brush(edit self, stroke: Stroke) {
  claim never panics
  claim if old @world.is_replaying() { identical(self, old self) }

  if not @world.is_replaying() { @add(:stroke(stroke)) }
}

pub fn History.brush_edge(edit self, side: F32) {
  claim never panics
  claim if old @world.is_replaying() { identical(self, old self) }

  if not @world.is_replaying() { @add(:edge(side)) }
}

// Returns the plume that this step has finished, if there's one, for the browser to keep. A replay
// takes its next step as it first did, whatever `temper` and `step` are.
pub fn History.step(edit self, temper: Temper, step: Step) -> Plume? {
  claim terminates
  claim never panics except [tipping.run_out_of_numbers]
  claim identical(@happened, old @happened + [@world])

  // Outside a replay, this is just a step of the world.
  claim old @world.is_replaying() or identical(@world, stepped(old @world, temper, step))

  // Each plume is given out once, as the count of finished ones goes up to it.
  claim @world.finished_plumes()
    == old @world.finished_plumes() + (if result is none { 0 } else { 1 })
  claim if result is some(plume) {
    identical(plume, @world.plumes.plume(@world.finished_plumes()))
  }

  finished = @world.finished_plumes()
  if @world.is_replaying() { @replay_step() } else { @take_step(temper, step) }
  if @world.finished_plumes() == finished { return none }
  @world.plumes.plume(@world.finished_plumes())
}

// The length of the next step, if it's part of a replay.
pub fn History.step_to_replay(self) -> Step? {
  claim result is none or @world.is_replaying()

  if not @world.is_replaying() { return none }
  for cue in @script[@played..] {
    if cue is :step(_, step) { return step }
  }

  none
}

fn History.replay_step(edit self) {
  loop {
    cue = @script[@played]
    cue.act_on(edit @world)
    @played += 1
    if cue is :step(_, _) { break }
  }

  @happened = proof_only(@happened + [@world])
}

fn History.take_step(edit self, temper: Temper, step: Step) {
  @add(:step(temper, step))
  @happened = proof_only(@happened + [@world])
  if @world.seconds > @furthest { @furthest = @world.seconds }

  // It's recorded as it will be drawn, before the next frame's strokes.
  now = @world.seconds
  is_due = not @script.any(cue => cue is :mark(instant) and now < instant.seconds + gap)
  if is_due { @add(:mark(@world.record())) }
  if @script.find_last_where(cue => cue.is_mark_before(@furthest - span)) is some(expired) {
    @script.remove_range(0, expired + 1)
    @played = @script.size
  }
}

fn stepped(before: World, temper: Temper, step: Step) -> World {
  var world = before
  world.step(temper, step)
  world
}

// How many times in a row it can go back.
pub fn History.steps_back(self) -> Size {
  @script[..@played].count(cue => cue.is_mark_before(@world.seconds))
}

// Returns to the latest mark before this moment, if there is one.
pub fn History.back(edit self) {
  claim never panics
  claim identical(@happened, old @happened) and identical(@furthest, old @furthest)

  // It shows an earlier moment that really happened, and one that's within the last five seconds.
  spec can_go = old @steps_back() > 0
  claim can_go or identical(self, old self)
  claim if can_go {
    any world in @happened { @world.repeats(world) }
  }

  claim if can_go { @furthest - 5.0 <= @world.seconds < old @world.seconds }

  // No finished plume is lost or changed, or is left to be finished a second time.
  spec finished = old @world.finished_plumes()
  claim @world.finished_plumes() == finished
  claim identical(@world.plumes.up_to(finished), (old @world).plumes.up_to(finished))

  now = @world.seconds
  index = @script[..@played].find_last_where(cue => cue.is_mark_before(now)) else return
  :mark(instant) = @script[index] else panic("that cue is a mark")
  @world.return_to(instant)
  @played = index + 1
}
