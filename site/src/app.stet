// The page: it steps the world and draws it on each frame.
import browser
import gpu
import widgets/dialog
import ./art/picture
import ./flight
import ./hand
import ./layout
import ./news { Reporter }
import ./panel { Controls, Heading }
import ./playback { Playback }
import ./requests
import ./settings
import ./skies
import ./snapshot
import ./viewfinder
import ./world { World }

// A sky is only forgotten after a yes, and nothing else takes anything out of storage.
claim before skies.forget(_) { dialog.confirm returned true }
claim never uses Storage.set except [skies.keep, skies.forget, settings.remember]

// The figures on the page change this often, in milliseconds, so that they can be read.
const report_gap = 250.0

var screen: HTMLCanvasElement? = none
var has_gpu: Bool? = none

// A browser may take its GPU away, as after a long sleep, and then have none for a while.
task find_gpu {
  loop {
    @has_gpu = await gpu.start()
    if @has_gpu == true {
      await gpu.lost()
      @has_gpu = none
    }

    await sleep(2s)
  }
}

task play {
  run while @screen is some(canvas)
  restart on panel.openings

  seed = panel.seed
  var playback = Playback(World.under(seed, await skies.open(seed)))
  var temper = panel.temper, reporter = Reporter(), next_report = 0.0
  var last_frame = await Window.next_frame()
  viewfinder.reset(playback.world(), layout.fit(canvas), layout.clearing_of(canvas))
  loop {
    now = await Window.next_frame()

    // A hidden tab gets no frames, so the gap is limited.
    seconds = F32(min(now - last_frame, 100.0) / 1000.0)
    last_frame = now
    for request in requests.take_ready(@has_gpu == true) {
      match request {
        :back => {
          playback.back()
          next_report = now
        }
        :save => snapshot.save_picture(seed, playback.sight())
        :swipe(swipe) => playback.brush(hand.stroke_of(swipe))
        :edge(side) => playback.brush_edge(side)
      }
    }

    // The world waits while there's no GPU. None of it is kept there, so nothing is lost.
    if @has_gpu != true { continue }

    if not requests.is_paused {
      temper = panel.temper
      step = (seconds * viewfinder.lens.time_scale() * 1e6).to_int_clamped(1, flight.longest_step)
      if playback.advance(temper, step) is some(plume) { skies.keep(seed, plume) }
    }

    seen = playback.sight()
    requests.report(playback.history.steps_back())
    viewfinder.track(seen, layout.fit(canvas), layout.clearing_of(canvas), seconds)
    picture.draw(canvas, seen, viewfinder.lens.view(), hand.brush(), viewfinder.followed_goat())
    panel.report(reporter.news_of(seen.world, temper.spring))
    if now >= next_report {
      panel.show_report()
      next_report = now + report_gap
    }
  }
}

view Page() {
  <main class="dark" class.opening={panel.is_opening and @has_gpu != false}>
    <canvas
      role="img"
      aria-label="Twenty thousand goats climb an enormous argan tree, which bends under them. Drag to ripen fruit, or press the left or right arrow to ripen that side. Plus and minus zoom, Shift and an arrow pan, and Enter ripens the middle."
      tabindex="0"
      on.mount={@screen = element}
      on.pointerdown={hand.press(event)}
      on.pointermove={hand.move(event)}
      on.pointerup={hand.lift(event)}
      on.pointercancel={hand.cancel(event)}
      on.pointerleave={hand.leave()}
      on.contextmenu={event.prevent_default()}
      on.keydown={hand.press_key(event)}
      on.blur={hand.leave()}
      on.wheel={hand.turn_wheel(event)}
    ></canvas>
    <Heading/>
    if @has_gpu == false { <p class="notice">"This page needs WebGPU."</p> } else { <Controls/> }
  </main>
}
