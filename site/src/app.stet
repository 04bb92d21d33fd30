// The page, and the order of each frame.
import browser
import gpu
import widgets/dialog
import ./hand
import ./panel { Controls, Heading }
import ./requests
import ./settings
import ./skies
import ./visit

// A sky is only forgotten after a yes, and nothing else takes anything out of storage.
claim before skies.forget(_) { dialog.confirm returned true }
claim never uses Storage.set except [skies.keep, skies.forget, settings.remember]

var screen: HTMLCanvasElement? = none
var has_gpu: Bool? = none

// A browser may take its GPU away, as after a long sleep, and then have none for a while.
task find_gpu {
  loop {
    @has_gpu = await gpu.start()
    if @has_gpu == true {
      await gpu.lost()
      @has_gpu = none
    }

    await sleep(2s)
  }
}

task play {
  run while @screen is some(canvas)
  restart on panel.openings

  var current = await visit.open(panel.seed)
  var last_frame = await Window.next_frame()
  current.aim_camera(canvas)
  loop {
    now = await Window.next_frame()

    // A hidden tab gets no frames, so the gap is limited.
    seconds = F32(min(now - last_frame, 100.0) / 1000.0)
    last_frame = now
    for request in requests.take_ready(@has_gpu == true) { current.serve(request) }

    // The world waits while there's no GPU. None of it is kept there, so nothing is lost.
    if @has_gpu != true { continue }

    if not requests.is_paused { current.advance(seconds) }
    current.draw(canvas, seconds)
    current.report(now)
  }
}

view Page() {
  <main class="dark" class.opening={panel.is_opening and @has_gpu != false}>
    <canvas
      role="img"
      aria-label="Twenty thousand goats climb an enormous argan tree, which bends under them. Drag to ripen fruit, or press the left or right arrow to ripen that side. Plus and minus zoom, Shift and an arrow pan, and Enter ripens the middle."
      tabindex="0"
      on.mount={@screen = element}
      on.pointerdown={hand.press(event)}
      on.pointermove={hand.move(event)}
      on.pointerup={hand.lift(event)}
      on.pointercancel={hand.cancel(event)}
      on.pointerleave={hand.leave()}
      on.contextmenu={event.prevent_default()}
      on.keydown={hand.press_key(event)}
      on.blur={hand.leave()}
      on.wheel={hand.turn_wheel(event)}
    ></canvas>
    <Heading/>
    if @has_gpu == false { <p class="notice">"This page needs WebGPU."</p> } else { <Controls/> }
  </main>
}
