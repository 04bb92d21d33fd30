// A world, and the last few seconds that Back can return it to.
import ./flight { Step }
import ./fruit { Stroke }
import ./plumes { Plume }
import ./world { Instant, Temper, World }

// In seconds of the world's time.
const gap = 0.5
const span = 5.0

// `instants` are oldest first, and `furthest` is the latest that the world's clock has ever read.
pub type History { pub readonly world: World, instants: List<Instant>, furthest: F64 }

pub fn History.new(take world: World) -> History {
  History { instants: [world.record()], furthest: world.seconds, world }
}

pub fn History.brush(edit self, stroke: Stroke) { @world.brush(stroke) }

pub fn History.brush_edge(edit self, side: F32) { @world.brush_edge(side) }

// Returns the plume that this step has finished, if there's one, for the browser to keep.
pub fn History.step(edit self, temper: Temper, step: Step) -> Plume? {
  finished = @world.finished_plumes()
  @world.step(temper, step)
  if @world.seconds >= @furthest {
    @furthest = @world.seconds
    @world.catch_up()
  }

  // It's recorded as it will be drawn, before the next frame's strokes.
  oldest = @furthest - span
  @instants.retain(instant => instant.seconds >= oldest)
  is_due = if @instants.last() is some(last) { @world.seconds >= last.seconds + gap } else { true }
  if is_due { @instants.push(@world.record()) }

  if @world.finished_plumes() == finished { return none }
  @world.plumes.plume(@world.finished_plumes())
}

// How many times in a row it can go back.
pub fn History.steps_back(self) -> Size {
  @instants.count(instant => instant.seconds < @world.seconds)
}

// Returns to the latest instant before this one, if there is one, and forgets all since.
pub fn History.back(edit self) {
  index = @instants.find_last_where(instant => instant.seconds < @world.seconds) else return
  @world.return_to(@instants[index])
  @instants.truncate(index + 1)
}
