// Plays a history on the page's frames. In play each frame is one step. A replay's steps are
// already settled, and the camera may have closed in or stood back since, so a frame can need
// several of them, or part of one.
import ./fruit { Stroke }
import ./history { History }
import ./plumes { Plume }
import ./sight { Lag, Sight }
import ./timing { Step }
import ./tipping
import ./world { Temper, World }

// Enough to replay a close-up from afar. With no limit, a slow frame would make the next slower.
const most_steps = 6

// There's a `lag` while the last frame ended partway through a replayed step.
pub type Playback { pub readonly history: History, lag: Lag? = none }

pub fn Playback.new(take world: World) -> Playback { Playback { history: History(world) } }

pub fn Playback.world(self) -> read World { @history.world }

pub fn Playback.sight(self) -> Sight { Sight { world: @history.world, lag: @lag } }

pub fn Playback.brush(edit self, stroke: Stroke) { @history.brush(stroke) }

pub fn Playback.brush_edge(edit self, side: F32) { @history.brush_edge(side) }

pub fn Playback.back(edit self) {
  @history.back()
  @lag = none
}

// Moves on by one frame. Returns the plume that has now been finished, if there's one.
pub fn Playback.advance(edit self, temper: Temper, frame: Step) -> Plume? {
  claim terminates
  claim never panics except [tipping.run_out_of_numbers]
  claim @history.world.plumes.finished
    == old @history.world.plumes.finished + (if result is none { 0 } else { 1 })

  if edit @lag is some(lag) and lag.unseen >= frame {
    lag.unseen -= frame
    return none
  }

  // The microseconds of this frame that no step has covered yet.
  var due: Int = frame - (@lag.take()?.unseen else 0)
  for _ in 0..most_steps {
    step = @history.step_to_replay() else return @history.step(temper, due)
    due -= step
    if due < 0 { @lag = Lag(@history.world, step, -due) }
    @history.replay_step()
    if due <= 0 { break }
  }

  none
}
