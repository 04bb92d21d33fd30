// Helpers for the tests that play a world without the page.
import ./playback { Playback }
import ./plumes { Plume }
import ./timing { Step }
import ./tree { Tree }
import ./wood { Wood }
import ./world { Temper, World }

// The step of one frame at 30 a second, at 60, and at 60 when time has slowed for a close-up.
pub const frame: Step = 33_333
pub const quick_frame: Step = 16_667
pub const close_up_frame: Step = 3_333

pub const left: F32 = -1
pub const right: F32 = 1

// A bare world, or one that has a history.
pub trait Game {
  now(self) -> read World
  press_arrow(edit self, side: F32)

  // Returns the plume that this frame has finished, if there's one.
  play_frame(edit self, temper: Temper) -> Plume?
}

World is Game {
  fn now(self) -> read World { self }

  fn press_arrow(edit self, side: F32) { @brush_edge(side) }

  fn play_frame(edit self, temper: Temper) -> Plume? {
    before = @plumes.finished
    @step(temper, frame)
    if @plumes.finished > before { @plumes.plume(@plumes.finished) } else { none }
  }
}

Playback is Game {
  fn now(self) -> read World { @world() }

  fn press_arrow(edit self, side: F32) { @brush_edge(side) }

  fn play_frame(edit self, temper: Temper) -> Plume? { @advance(temper, frame) }
}

// Returns the plumes that were finished meanwhile, as `play_to` does.
pub fn play_for<G: Game>(
  edit game: G,
  time: Duration,
  temper: Temper = Temper {},
) -> ignorable List<Plume> {
  var finished = List<Plume>()
  for _ in 0..(F64(time.ms()) * 0.03).round().to_int_clamped() {
    if game.play_frame(temper) is some(plume) { finished.push(plume) }
  }

  finished
}

// The moments of a tipping, in order. At the `brink` the crown is within a meter of the earth.
pub type Stage = brink | touchdown | whip | counted | over

// Plays until the next tipping, or the one that's under way, gets to this stage. It's `holding`
// that side's arrow down meanwhile, if there's one.
pub fn play_to<G: Game>(
  edit game: G,
  stage: Stage,
  holding: F32? = none,
  temper: Temper = Temper {},
) -> ignorable List<Plume> {
  (earlier, deadline) = (game.now().tipping.finished, game.now().seconds + 30.0)
  var finished = List<Plume>()
  while not has_reached(game.now(), stage, earlier) {
    if holding is some(side) { game.press_arrow(side) }
    if game.play_frame(temper) is some(plume) { finished.push(plume) }
    expect game.now().seconds < deadline
  }

  finished
}

fn has_reached(world: World, stage: Stage, earlier_tippings: u32) -> Bool {
  match stage {
    :brink => crown_height(world.wood, world.tree) <= 1
    :touchdown => world.tipping.phase == :resting
    :whip => world.tipping.phase == :whipping
    :counted => world.tipping.has_plume()
    :over => world.tipping.finished > earlier_tippings and world.tipping.phase == :standing
  }
}

// The usual tipping, which comes of one arrow after 8 seconds.
pub fn world_at(stage: Stage, seed: u32 = 1, side: F32 = right) -> World {
  var world = World(seed)
  play_for(edit world, 8s)
  world.brush_edge(side)
  play_to(edit world, stage)
  world
}

pub fn crown_height(wood: Wood, tree: Tree) -> F32 { wood.height(wood.lowest_of(tree.twigs)) }
