// One tree's time on the page, from its opening until another replaces it.
import browser
import ./art/picture
import ./hand
import ./inbox { Request }
import ./layout
import ./news { Reporter }
import ./panel
import ./playback { Playback }
import ./requests
import ./skies
import ./snapshot
import ./timing
import ./viewfinder
import ./world { Temper, World }

// `temper` is the sliders as the world last had them, since they wait in a pause.
pub type Visit { seed: u32, playback: Playback, temper: Temper, reporter: Reporter = Reporter() }

pub fn open(seed: u32) -> Visit {
  world = World.under(seed, await skies.open(seed))
  Visit { seed, playback: Playback(world), temper: panel.temper }
}

pub fn Visit.aim_camera(self, canvas: HTMLCanvasElement) {
  viewfinder.reset(@playback.world(), layout.fit(canvas), layout.clearing_of(canvas))
}

pub fn Visit.serve(edit self, request: Request) {
  match request {
    :back => {
      @playback.back()
      panel.show_next_report()
    }
    :save => snapshot.save_picture(@seed, @playback.sight())
    :swipe(swipe) => @playback.brush(hand.stroke_of(swipe))
    :edge(side) => @playback.brush_edge(side)
  }
}

// Plays a frame of this length, and keeps any plume that it finishes.
pub fn Visit.advance(edit self, seconds: F32) {
  @temper = panel.temper
  frame = (seconds * viewfinder.lens.time_scale() * 1e6).to_int_clamped(1, timing.longest_step)
  if @playback.advance(@temper, frame) is some(plume) { skies.keep(@seed, plume) }
}

pub fn Visit.draw(self, canvas: HTMLCanvasElement, seconds: F32) {
  seen = @playback.sight()
  viewfinder.track(seen, layout.fit(canvas), layout.clearing_of(canvas), seconds)
  picture.draw(canvas, seen, viewfinder.lens.view(), hand.brush(), viewfinder.followed_goat())
}

// Tells the words and the controls how things stand. `now` is the frame's time, in milliseconds.
pub fn Visit.report(edit self, now: F64) {
  requests.report(@playback.history.steps_back())
  panel.report(@reporter.news_of(@playback.world(), @temper.spring), now)
}
