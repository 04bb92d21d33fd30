// A world, and the last few seconds that Back can return it to. A tipping that's over has happened,
// so from any moment before its end, the world is given just what it was given the first time.
import ./fruit { Stroke }
import ./plumes { Plume }
import ./timing { Step }
import ./tipping
import ./world { Instant, Temper, World }

// In seconds of the world's time.
const gap = 0.5
const span = 5.0

// One thing that was done to the world, or a `mark` that Back can return to.
type Cue = stroke(Stroke) | edge(side: F32) | step(Temper, Step) | mark(Instant)

fn Cue.act_on(self, edit world: World) {
  claim terminates
  claim never panics except [tipping.run_out_of_numbers]
  claim world.shares_tree_with(old world)
  claim world.plumes.finished == max(old world.plumes.finished, world.tipping.finished)
  claim if old world.is_replaying() { identical(world.plumes, old world.plumes) }
  claim 0 <= world.tipping.finished - old world.tipping.finished <= 1
  claim if self is not :step(_, _) {
    identical(world.tipping, old world.tipping) and identical(world.seconds, old world.seconds)
  }

  match self {
    :stroke(stroke) => world.brush(stroke)
    :edge(side) => world.brush_edge(side)
    :step(temper, step) => world.step(temper, step)
    :mark(_) => {}
  }
}

fn Cue.after(self, before: World) -> World {
  var world = before
  @act_on(edit world)
  world
}

// Whether doing this to one world gives the other, apart from their plumes.
spec fn Cue.leads(self, from: World, to: World) -> Bool {
  opaque

  @after(from) returns _ and @after(from).repeats(to)
}

proof fn acts_alike(cue: Cue, again: World, first: World) {
  require again.repeats(first)
  claim if cue.after(again) returns a and cue.after(first) returns b { a.repeats(b) }

  if cue is :step(temper, step) { world.steps_alike(again, first, temper, step) }
}

// `script` is oldest first, and the world has `played` that many of its cues. The rest are those
// that Back has gone past. `furthest` is the latest that the world's clock has ever read.
// Only proofs can see `firsts`, which has the world as each cue first left it, and `happened`,
// which has it as it opened and as every step has left it.
pub type History {
  pub readonly world: World,
  script: List<Cue>,
  played: Size,
  furthest: F64,
  firsts: ProofOnly<List<World>>,
  happened: ProofOnly<List<World>>,
}
  claim every cue in @script {
    if cue is :mark(instant) {
      @world.shares_tree_with(instant.original)
        and instant.original.plumes.finished <= @world.plumes.finished
        and any world in @happened { identical(world, instant.original) }
    }
  }
  // The world is always just as it first was at this point of the script, apart from its plumes.
  claim 1 <= @played <= @script.size == @firsts.size and @world.repeats(@firsts[@played - 1])
  claim every k in 1..@script.size { @script[k].leads(@firsts[k - 1], @firsts[k]) }
  claim every k, cue in @script {
    if cue is :mark(instant) { instant.original.repeats(@firsts[k]) }
  }
  // So a replay always gets to the end of the last tipping that's over.
  claim @firsts[@firsts.size - 1].tipping.finished == @world.plumes.finished
  claim every first in @firsts { not (first.seconds > @furthest) }

pub fn History.new(take world: World) -> History {
  require world.seconds >= 0.0 and not world.is_replaying()
  claim identical(result.world, world) and identical(result.happened, [world])

  History {
    script: [:mark(world.record())],
    played: 1,
    furthest: world.seconds,
    firsts: proof_only([world]),
    happened: proof_only([world]),
    world,
  }
}

// Does something new, in place of all that Back has gone past.
fn History.add(edit self, take cue: Cue) {
  proved require not @world.is_replaying()
  proved require if cue is :mark(instant) {
    identical(instant.original, @world) and any world in @happened { identical(world, @world) }
  }

  claim identical(@world, cue.after(old @world)) and not @world.is_replaying()
  claim identical(
    @happened,
    if cue is :step(_, _) { old @happened + [@world] } else { old @happened },
  )

  spec before = @world
  cue.act_on(edit @world)
  prove cue.after(before) returns _
  prove cue.leads(before, @world)
  if @world.seconds > @furthest { @furthest = @world.seconds }
  if cue is :step(_, _) { @happened = proof_only(@happened + [@world]) }
  @firsts = proof_only(@firsts[..@played - 1] + [before, @world])
  @script.truncate(@played)
  @script.push(cue)
  @played = @script.size
}

pub fn History.brush(edit self, stroke: Stroke) {
  claim never panics
  claim identical(@happened, old @happened) and identical(@furthest, old @furthest)
  claim @world.plumes.finished == old @world.plumes.finished
  claim if old @world.is_replaying() { identical(self, old self) }

  if not @world.is_replaying() { @add(:stroke(stroke)) }
}

pub fn History.brush_edge(edit self, side: F32) {
  claim never panics
  claim identical(@happened, old @happened) and identical(@furthest, old @furthest)
  claim @world.plumes.finished == old @world.plumes.finished
  claim if old @world.is_replaying() { identical(self, old self) }

  if not @world.is_replaying() { @add(:edge(side)) }
}

// Takes a new step, and returns the plume that it has finished, if there's one, for the browser to
// keep. The sliders can't reach a replay, since that has to use `replay_step`.
pub fn History.step(edit self, temper: Temper, step: Step) -> Plume? {
  proved require not @world.is_replaying()
  claim terminates
  claim never panics except [tipping.run_out_of_numbers]
  claim identical(@world, (old @world).stepped(temper, step))
  claim identical(@happened, old @happened + [@world])

  // Each plume is given out once, as its tipping ends and the count of finished ones goes up to it.
  claim (result is not none)
    == (old @world.tipping.has_plume() and @world.tipping.phase == :standing)
  claim @world.plumes.finished == old @world.plumes.finished + (if result is none { 0 } else { 1 })
  claim if result is some(plume) {
    identical(plume, @world.plumes.plume(@world.plumes.finished)) and plume.strands.size >= 12
  }

  finished = @world.plumes.finished
  @take_step(temper, step)
  if @world.plumes.finished == finished { return none }
  @world.plumes.plume(@world.plumes.finished)
}

// Whether it has played the same script as far as its next step, and so come to the same moment.
spec fn History.is_one_step_on_from(self, before: History) -> Bool {
  identical(@script, before.script)
    and identical(@firsts, before.firsts)
    and before.played < @played
    and (every k in before.played..@played { (@script[k] is :step(_, _)) == (k == @played - 1) })
    and @world.repeats(before.firsts[@played - 1])
}

// The length of the next step, if it's part of a replay.
pub fn History.step_to_replay(self) -> Step? {
  claim (result is not none) == @world.is_replaying()

  if not @world.is_replaying() { return none }
  for k in @played..@script.size {
    invariant @firsts[k - 1].tipping.finished == @world.tipping.finished

    if @script[k] is :step(_, step) { return step }
  }

  none
}

// Goes on to the moment that first came next, and leaves the sky as it is.
pub fn History.replay_step(edit self) {
  proved require @world.is_replaying()
  claim terminates
  claim never panics except [tipping.run_out_of_numbers]
  claim @is_one_step_on_from(old self) and identical(@happened, old @happened + [@world])
  claim identical(@world.plumes, old @world.plumes)

  while not @replay_cue() { decreases @script.size - @played }

  @happened = proof_only(@happened + [@world])
}

// Returns whether it was a step.
fn History.replay_cue(edit self) -> Bool {
  proved require @world.is_replaying()
  claim terminates
  claim never panics except [tipping.run_out_of_numbers]
  claim identical(self, History { ..old self, world: @world, played: old @played + 1 })
  claim result == (@script[@played - 1] is :step(_, _)) and (result or @world.is_replaying())
  claim identical(@world.plumes, old @world.plumes)
  claim @world.plumes.finished == old @world.plumes.finished

  cue = @script[@played]
  spec before = @world
  cue.act_on(edit @world)
  proof acts_alike(cue, before, @firsts[@played - 1])
  @played += 1
  cue is :step(_, _)
}

fn History.take_step(edit self, temper: Temper, step: Step) {
  proved require not @world.is_replaying()
  claim terminates
  claim never panics except [tipping.run_out_of_numbers]
  claim identical(@world, (old @world).stepped(temper, step))
  claim identical(@happened, old @happened + [@world])

  @add(:step(temper, step))
  @forget_oldest()

  // It's recorded as it will be drawn, before the next frame's strokes.
  now = @world.seconds
  is_due = not @script.any(cue => cue is :mark(instant) and now < instant.seconds + gap)
  if is_due { @add(:mark(@world.record())) }
}

// Drops the marks that Back can no longer reach, and all that came before them.
fn History.forget_oldest(edit self) {
  claim never panics
  claim identical(@world, old @world) and identical(@happened, old @happened)

  oldest = @furthest - span
  expired = @script[..@played - 1].find_last_where(
    cue => cue is :mark(instant) and instant.seconds < oldest
  ) else return
  @script.remove_range(0, expired + 1)
  @firsts = proof_only(@firsts[expired + 1..])
  @played -= expired + 1
}

fn History.can_return_to(self, cue: Cue) -> Bool {
  cue is :mark(instant) and @furthest - span <= instant.seconds < @world.seconds
}

// How many times in a row it can go back.
pub fn History.steps_back(self) -> Size { @script[..@played].count(cue => @can_return_to(cue)) }

// Returns to the latest mark before this moment, if there is one.
pub fn History.back(edit self) {
  claim never panics
  claim identical(@happened, old @happened) and identical(@furthest, old @furthest)

  // It shows an earlier moment that really happened, and one that's within the last five seconds.
  spec can_go = old @steps_back() > 0
  claim can_go or identical(self, old self)
  claim if can_go {
    any world in @happened { @world.repeats(world) }
  }

  claim if can_go { @furthest - 5.0 <= @world.seconds < old @world.seconds }

  // No finished plume is lost or changed, or is left to be finished a second time.
  claim @world.plumes.finished == old @world.plumes.finished
  claim identical(@world.plumes.finished_threads(), old @world.plumes.finished_threads())

  index = @script[..@played].find_last_where(cue => @can_return_to(cue)) else return
  :mark(instant) = @script[index] else panic("that cue is a mark")
  @world.return_to(instant)
  @played = index + 1
}
