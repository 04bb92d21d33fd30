// The page: it steps the world and draws it on each frame.
import browser
import gpu
import graphics
import ./art/picture
import ./camera
import ./flight
import ./world { Temper, World }

var screen: HTMLCanvasElement? = none
var has_gpu: Bool? = none

// A browser may take its GPU away, as after a long sleep, and then have none for a while.
task find_gpu {
  loop {
    @has_gpu = await gpu.start()
    if @has_gpu == true {
      await gpu.lost()
      @has_gpu = none
    }

    await sleep(2s)
  }
}

task play {
  run while @has_gpu == true and @screen is some(canvas)

  var world = World(1)
  var last_frame = await Window.next_frame()
  loop {
    now = await Window.next_frame()

    // A hidden tab gets no frames, so the gap is limited.
    world.step(Temper {}, ((now - last_frame) * 1000.0).to_int_clamped(1, flight.longest_step))
    last_frame = now
    graphics.resize_to_display(canvas)
    picture.draw(canvas, world, camera.whole_view(F32(canvas.width) / F32(max(canvas.height, 1))))
  }
}

view Page() {
  <main>
    <canvas
      role="img"
      aria-label="Twenty thousand goats climb an enormous argan tree, which bends under them."
      on.mount={@screen = element}
    ></canvas>
    if @has_gpu == false { <p>"This page needs WebGPU."</p> }
  </main>
}
